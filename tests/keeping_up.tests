import ../clockwork { Note, Part }
import ../waving { Hand, Manner }
import ./stage { Stage, even_part, part_at }
import ./times { expect_times, seconds, times_from }

test "a figure keeps up if every second note is a wind-up and one reading later" {
  (period, size, keeps_up) = each((0.52, 960, true), (0.51, 960, false), (0.51, 240, true))
  var stage = Stage.new([even_part(500, 240, 40)]), hand = Hand.new()
  hand.add_phrase(2.0, List.filled(48, period))
  while seconds(stage.now) < 2.0 + 46.0 * period {
    stage.step(hand.reading(seconds(stage.now)), size)
  }

  expect stage.state == :finished
  expect (stage.worst_error(hand.beats()[3..]) < 0.025) == keeps_up
}

test "at a tempo that's too fast for one figure, no note is lost and the band stays together" {
  // Its arms need 0.8 s for each beat. The band waits by whole beats, so each takes up to three.
  var stage = Stage.new([even_part(50, 480, 40), even_part(400, 120, 40)]), hand = Hand.new()
  hand.add_phrase(2.0, List.filled(120, 0.4))
  stage.follow(edit hand, 50.0)

  expect stage.state == :finished
  for beat in 0..40 {
    expect (stage.landings[1][4 * beat] - stage.landings[0][beat]).abs() < 0.8
  }
}

test "the band repeats a beat only for a note that would be more than half a beat late" {
  // Two arms take three rounds to play a chord of five, so its last note is two wind-ups late.
  (wind_up_ms, repeats) = each((230, 0), (270, 1))
  chord = Part {
    instrument: :bell,
    wind_up_ms,
    notes: List.filled(5, Note { tick: 960, pitch: 60 }),
  }

  var stage = Stage.new([even_part(50, 480, 5), chord])
  var hand = Hand.new(Manner { style: :flicking })
  hand.add_phrase(2.0, List.filled(8, 1.0))
  stage.follow(edit hand, 11.0)

  expect stage.state == :finished
  for i, beat in [4, 5, 6, 7 + repeats, 8 + repeats] {
    expect (stage.landings[0][i] - F64(beat)).abs() < 0.025
  }
}

test "the third note of each chord is a wind-up late, and doesn't hold a quick figure up" {
  chords = part_at(400, [0, 2, 4, 6].flat_map(beat => List.filled(3, 480 * beat)))
  var stage = Stage.new([chords, even_part(60, 480, 8)]), hand = Hand.new()
  hand.add_phrase(2.0, List.filled(11, 0.6))
  stage.follow(edit hand, 10.0)
  expect_times(stage.landings[0], times_from(3.2, 4, 1.2).flat_map(due => [due, due, due + 0.4]))
  expect_times(stage.landings[1], times_from(3.2, 8, 0.6))
}
