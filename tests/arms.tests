import ../clockwork { Lift, full_lift }
import ../waving { Hand }
import ./stage { Stage, even_part, trio }
import ./times { seconds }

// The plain version of the cam, for the share of a stroke that's done. It gives 0 outside a stroke.
fn plain_height(done: F64) -> F64 {
  if done <= 0.0 or done >= 1.0 { return 0.0 }
  if done > 0.75 { return 1.0 - ((done - 0.75) / 0.25).powi(2) }

  risen = done / 0.75
  3.0 * risen.powi(2) - 2.0 * risen.powi(3)
}

// Takes every figure's arms at some times, from a stage that has finished.
pub fn expect_cams(stage: Stage, poses: [(F64, List<[Lift; 2]>)]) {
  for index in 0..stage.parts.size {
    for (time, arms) in poses {
      var heights = [0.0, 0.0]
      for i, landing in stage.landings[index] {
        wind_up = stage.wind_ups[index][i]
        heights[i % 2] += plain_height(1.0 - (landing - time) / wind_up) * F64(full_lift)
      }

      // The band's cam moves in thousandths of a stroke, and falls by up to 8 in each.
      for arm in 0..2 { expect (F64(arms[index][arm]) - heights[arm]).abs() < 9.0 }
    }
  }
}

test "each arm rises and falls in the wind-up before its own notes, through a stop and a restart" {
  // The last part has chords, so both of its arms move together.
  var chords = even_part(300, 480, 12)
  for i, edit note in chords.notes { note.tick = u32(i / 2 * 960) }

  var stage = Stage.new(trio(12) + [chords]), hand = Hand.new()
  hand.add_phrase(1.0, List.filled(6, 0.5))
  hand.add_phrase(7.0, List.filled(14, 0.4))
  var poses = List<(F64, List<[Lift; 2]>)>()
  while seconds(stage.now) < 13.0 {
    stage.step(hand.reading(seconds(stage.now)))
    poses.push((seconds(stage.now), List.filled_by(4, part => stage.band.pose(part).arms)))
  }

  expect stage.state == :finished
  expect_cams(stage, poses)
}
