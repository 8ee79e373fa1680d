import ../clockwork { Lift }
import ../waving { Hand }
import ./cams { expect_cams }
import ./stage { Stage, even_part, trio }
import ./times { seconds }

test "each arm rises and falls in the wind-up before its own notes, through a stop and a restart" {
  // The last part has chords, so both of its arms move together.
  var chords = even_part(300, 480, 12)
  for i, edit note in chords.notes { note.tick = u32(i / 2 * 960) }

  var stage = Stage.new(trio(12) + [chords]), hand = Hand.new()
  hand.add_phrase(1.0, List.filled(6, 0.5))
  hand.add_phrase(7.0, List.filled(14, 0.4))
  var poses = List<(F64, List<[Lift; 2]>)>()
  while seconds(stage.now) < 13.0 {
    stage.step(hand.reading(seconds(stage.now)))
    poses.push((seconds(stage.now), List.filled_by(4, part => stage.band.pose(part).arms)))
  }

  expect stage.state == :finished
  expect_cams(stage, poses)
}
