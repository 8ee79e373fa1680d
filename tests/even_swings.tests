import ./motions { EvenHand, Lift, RoundHand, Sensor, along_line }
import ./stage { Stage, even_part, trio }

fn soloist() -> Stage { Stage.new([even_part(100, 480, 16)]) }

// Steps a band through an upward acceleration, with and without noise.
fn wave(edit stage: Stage, until: F64, acceleration: fn(F64) -> F64) {
  var sensor = Sensor.new(each(0, 40), 0, 1)
  sensor.play(edit stage, until, time => along_line(acceleration(time)))
}

fn times_from(first: F64, count: Size, gap: F64 = 1.0) -> List<F64> {
  List.filled_by(count, i => first + F64(i) * gap)
}

fn expect_times(times: [F64], wanted: [F64]) {
  expect times.size == wanted.size
  for i, time in times { expect (time - wanted[i]).abs() < 0.05 }
}

test "the trio follows an even hand" {
  hand = each(EvenHand {}, EvenHand { height: 0.15, turn: 0.1 })
  var stage = Stage.new(trio(16))
  wave(edit stage, 23.0, time => hand.acceleration(time))
  expect_times(stage.heard, times_from(2.0, 20))
  expect_times(stage.landings[2], times_from(4.0, 16))
}

test "the soloist follows a quicker even hand, with sharper turns" {
  hand = EvenHand { period: 0.75, turn: 0.1 }
  var stage = soloist()
  wave(edit stage, 18.0, time => hand.acceleration(time))
  expect_times(stage.landings[0], times_from(3.5, 16, 0.75))
}

test "the soloist follows a rounder hand" {
  var stage = soloist()
  wave(edit stage, 23.0, time => RoundHand {}.acceleration(time))
  expect_times(stage.landings[0], times_from(4.0, 16))
}

test "an even hand's swings are sized, and set the loudness" {
  var stage = soloist()
  stage.set_full_swing(500)
  wave(edit stage, 23.0, time => EvenHand {}.acceleration(time))
  expect stage.swings.size == 20 and stage.swings[0] is none
  for swing in stage.swings[1..] { expect swing is some(mm) and 198 <= mm <= 302 }
  expect stage.loudnesses[0].size == 16
  for loudness in stage.loudnesses[0] { expect 39 <= loudness <= 60 }
}

test "the band waits when an even hand stops, and goes on when it starts again" {
  (before, after) = (EvenHand { count: 6 }, EvenHand { first: 12.0, count: 16 })
  var stage = soloist()
  wave(edit stage, 29.0, time => before.acceleration(time) + after.acceleration(time))
  expect_times(stage.landings[0], times_from(4.0, 5) + times_from(14.0, 11))
}

test "after an even hand stops, a lift and one even swing are one beat, and release nothing" {
  (before, after) = (EvenHand { count: 6 }, EvenHand { first: 10.0, count: 1 })
  lift = Lift { start: each(8.5, 7.8, 8.0) }
  var stage = soloist()
  wave(edit stage, 14.0, time => {
    before.acceleration(time) + lift.acceleration(time) + after.acceleration(time)
  })

  expect_times(stage.heard, times_from(2.0, 6) + [10.0])
  expect_times(stage.landings[0], times_from(4.0, 5))
}

test "after a lift, an even hand counts a new band in from its first beat" {
  (lift, hand) = (Lift { start: 2.0 }, EvenHand { first: 3.5 })
  var stage = soloist()
  wave(edit stage, 24.0, time => lift.acceleration(time) + hand.acceleration(time))
  expect_times(stage.heard, times_from(3.5, 20))
  expect_times(stage.landings[0], times_from(5.5, 16))
}
