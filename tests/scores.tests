import ../clockwork { Band, Note, OutOfOrder, Part, Reading }
import ../waving { Hand, Manner }
import ./motions { upright }
import ./stage { Stage, even_part, part_at, soloist, trio }
import ./times { expect_times, seconds, times_from }

test "a part that's out of order is refused" {
  notes: List<Note> = [Note { tick: 480, pitch: 60 }, Note { tick: 0, pitch: 62 }]
  backward = Part { instrument: :bell, wind_up_ms: 100, notes }
  expect Band.new([even_part(100, 480, 2), backward]) fails OutOfOrder { part: 1, note: 1 }
}

test "a refused score says which note is out of order" {
  backward = part_at(100, [0, 480, 240])
  _ = Band.new([even_part(100, 480, 2), backward]) catch e {
    expect "{e}" == "note 2 of part 1 is earlier than the note before it"
    return
  }

  panic("the score was accepted")
}

test "a score with no notes is finished from the start" {
  var stage = Stage.new(if each(false, true) { [] } else { soloist(0) })
  stage.step(upright(1000))
  expect stage.state == :finished
}

test "a rest in the middle is counted through, and one at the start is left out" {
  var part = even_part(100, 480, 2)
  part.notes[0].tick = 8 * 480
  part.notes[1].tick = 14 * 480
  var stage = Stage.new([part]), hand = Hand.new()
  hand.add_phrase(2.0, List.filled(9, 0.5))
  stage.follow(edit hand, 7.0)
  expect stage.worst_error(hand.beats()[2..], first: 8) < 0.025
}

test "a written rest is counted through, unless the baton stops in it" {
  (stops, resumes) = each((false, 10.4), (true, 13.2))
  var stage = Stage.new([part_at(100, [0, 1, 2, 3, 12, 13].map(beat => 480 * beat))])
  var hand = Hand.new()
  hand.add_phrase(2.0, List.filled(if stops { 5 } else { 17 }, 0.6))
  if stops { hand.add_phrase(12.0, List.filled(5, 0.6)) }

  stage.follow(edit hand, 16.0)
  expect_times(stage.landings[0], times_from(3.2, 4, 0.6) + times_from(resumes, 2, 0.6))
}

test "the slowest figure can play the last tick" {
  notes: List<Note> = [Note { tick: 0xffff_ffff, pitch: 127, loudness: 127 }]
  var stage = Stage.new([Part { instrument: :bell, wind_up_ms: 65_535, notes }]), hand = Hand.new()
  hand.add_phrase(2.0, List.filled(3, 0.25))
  stage.follow(edit hand, 70.0)
  expect stage.state == :finished
}

test "a finished band stays finished and silent, however it's conducted" {
  var stage = Stage.new(trio(2)), hand = Hand.new()
  hand.add_phrase(1.0, List.filled(5, 0.5))
  hand.add_phrase(7.0, List.filled(5, 0.4))
  stage.follow(edit hand, 6.0)
  stage.sound.clear()
  while seconds(stage.now) < 10.0 {
    stage.step(hand.reading(seconds(stage.now)))
    expect stage.state == :finished
  }

  expect stage.sound.all(sample => sample == 0)
}

type GapTicks = Int where 0 <= it <= 600
type ShortWindUp = Int where 1 <= it <= 1500
type ShortSpell = Int where 1 <= it <= 30
data Jolt { reading: Reading, readings: ShortSpell }

test "after any shaking, steady beats get every note of any score played once, in order" (
  shapes: [(ShortWindUp, [GapTicks; 6]); 2],
  jolts: List<Jolt>,
) {
  var parts = List<Part>()
  for (wind_up, gaps) in shapes {
    var part = even_part(wind_up, 480, 6), tick = 0
    for i, gap in gaps {
      tick += gap
      part.notes[i].tick = u32(tick)
    }

    parts.push(part)
  }

  var stage = Stage.new(parts), hand = Hand.new(Manner { height: 0.4 })
  for jolt in jolts {
    for _ in 0..jolt.readings { stage.step(jolt.reading, 960) }
  }

  start = seconds(stage.now)
  hand.add_phrase(start + 0.5, List.filled(60, 0.5))
  while stage.state != :finished {
    expect seconds(stage.now) < start + 30.0
    stage.step(hand.reading(seconds(stage.now)), 960)
  }

  expect stage.landings.all(times => times.size == 6)
}
