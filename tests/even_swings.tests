import ../core/detector { Detector }
import ../waving { Style }
import ./motions {
  EvenHand, Glide, Move, RoundHand, Sensor, acceleration_of, along_line, exact, thousandths,
  upright,
}
import ./ranges { Degrees, HeightMm, LiftCm, LiftMs, Noise, RestMs, Slant, Tempo, WideMm }
import ./stage { Stage, soloist, span, trio }
import ./times { expect_times, seconds, times_from }

// Steps a band through an upward acceleration, with and without noise.
fn wave(edit stage: Stage, until: F64, acceleration: fn(F64) -> F64) {
  var sensor = Sensor.new(each(0, 40), 0, 1)
  sensor.play(edit stage, until, time => along_line(acceleration(time)))
}

test "the trio follows an even hand" {
  hand = each(EvenHand {}, EvenHand { height: 0.15, turn: 0.1 })
  var stage = Stage.new(trio(16))
  wave(edit stage, 23.0, time => hand.acceleration(time))
  expect_times(stage.heard, times_from(2.0, 20, 1.0))
  expect_times(stage.landings[2], times_from(4.0, 16, 1.0))
}

test "the soloist follows a quicker even hand, with sharper turns" {
  hand = EvenHand { period: 0.75, turn: 0.1 }
  var stage = Stage.new(soloist())
  wave(edit stage, 18.0, time => hand.acceleration(time))
  expect_times(stage.landings[0], times_from(3.5, 16, 0.75))
}

test "the soloist follows a rounder hand" {
  var stage = Stage.new(soloist())
  wave(edit stage, 23.0, time => RoundHand {}.acceleration(time))
  expect_times(stage.landings[0], times_from(4.0, 16, 1.0))
}

test "an even hand's swings are sized, and set the loudness" {
  var stage = Stage.new(soloist())
  stage.set_full_swing(500)
  wave(edit stage, 23.0, time => EvenHand {}.acceleration(time))
  expect stage.swings.size == 20 and stage.swings[0] is none
  for swing in stage.swings[1..] { expect swing is some(mm) and 198 <= mm <= 302 }
  expect stage.loudnesses[0].size == 16
  for loudness in stage.loudnesses[0] { expect 39 <= loudness <= 60 }
}

test "the band waits when an even hand stops, and goes on when it starts again" {
  (before, after) = (EvenHand { count: 6 }, EvenHand { first: 12.0, count: 16 })
  var stage = Stage.new(soloist())
  wave(edit stage, 29.0, time => before.acceleration(time) + after.acceleration(time))
  expect_times(stage.landings[0], times_from(4.0, 5, 1.0) + times_from(14.0, 11, 1.0))
}

test "after an even hand stops, a lift and one even swing are one beat, and release nothing" {
  (before, after) = (EvenHand { count: 6 }, EvenHand { first: 10.0, count: 1 })
  lift = Glide { start: each(8.5, 7.8, 8.0) }
  var stage = Stage.new(soloist())
  wave(edit stage, 14.0, time => {
    before.acceleration(time) + lift.acceleration(time) + after.acceleration(time)
  })

  expect_times(stage.heard, times_from(2.0, 6, 1.0) + [10.0])
  expect_times(stage.landings[0], times_from(4.0, 5, 1.0))
}

test "after a lift, an even hand counts a new band in from its first beat" {
  (lift, hand) = (Glide { start: 2.0 }, EvenHand { first: 3.5 })
  var stage = Stage.new(soloist())
  wave(edit stage, 24.0, time => lift.acceleration(time) + hand.acceleration(time))
  expect_times(stage.heard, times_from(3.5, 20, 1.0))
  expect_times(stage.landings[0], times_from(5.5, 16, 1.0))
}

type Roundness = Int where 0 <= it <= 100

// At a roundness of 0 the turns take 0.1 s, and at 100 they take the whole swing.
data Swing { height: HeightMm, tempo: Tempo, roundness: Roundness }

// The slowest, whose speed is the hardest to tell from noise.
const slowest = Swing { height: 150, tempo: 60, roundness: 0 }

fn Swing.period(self) -> F64 { 60.0 / F64(@tempo) }

// The hand starts down at `start`.
fn Swing.hand(self, start: F64, count: Size) -> EvenHand {
  half = @period() / 2.0
  turn = 0.1 + (half - 0.1) * F64(@roundness) / 100.0
  EvenHand { first: start + half, count, height: F64(@height) / 1000.0, period: @period(), turn }
}

fn expect_followed(stage: Stage, beats: [F64], height: HeightMm) {
  expect_times(stage.heard, beats)
  stage.expect_on_beats(beats)
  for swing in stage.swings[1..] {
    expect swing is some(mm) and (mm - height).abs() <= height * 15 / 100 + 15
  }
}

test "any even hand has every beat reported, sized and played, from the first of its count-in" (
  drawn: Swing,
  noise: Noise,
  turn: Degrees,
  seed: u8,
) {
  swing = each(drawn, Swing { ..drawn, roundness: 0 }, slowest)
  hand = swing.hand(1.0 + F64(seed) / 1000.0, 13)
  var stage = Stage.new(trio(8)), sensor = Sensor.new(noise, turn, seed)
  sensor.play(edit stage, hand.end() + 0.5, time => along_line(hand.acceleration(time)))
  expect_followed(stage, hand.beats(), swing.height)
}

type Sharpness = Int where 10 <= it <= 95

test "any hand between an even one and a smooth one has every beat reported, sized and played" (
  height: HeightMm,
  tempo: Tempo,
  sharpness: Sharpness,
  noise: Noise,
  seed: u8,
) {
  period = 60.0 / F64(tempo)
  hand = RoundHand { height: F64(height) / 1000.0, period, sharpness: F64(sharpness) / 100.0 }
  var stage = Stage.new(trio(8)), sensor = Sensor.new(noise, 0, seed)
  sensor.play(edit stage, 2.0 + 20.0 * period, time => along_line(hand.acceleration(time)))
  expect_followed(stage, hand.beats(), height)
}

type BriskTempo = Int where 80 <= it <= 130

test "along a line up to 45° from upright, an even hand gets every beat played as others do" (
  height: WideMm,
  tempo: BriskTempo,
  roundness: Roundness,
  slant: Slant,
  noise: Noise,
  seed: u8,
) {
  hand = Swing { height, tempo, roundness: each(roundness, 0) }.hand(1.0, 13)
  var stage = Stage.new(trio(8)), sensor = Sensor.new(noise, 0, seed)
  sensor.play(edit stage, hand.end(), time => along_line(hand.acceleration(time), F64(slant)))
  stage.expect_on_beats(hand.beats())
}

test "an even hand that's waving as the band is made has every beat after 1.25 s reported" (
  drawn: Swing,
  phase: Degrees,
  noise: Noise,
  seed: u8,
) {
  swing = each(drawn, slowest)
  hand = swing.hand(-swing.period() * F64(phase) / 360.0, 8)
  var stage = Stage.new([]), sensor = Sensor.new(noise, 0, seed)
  sensor.play(edit stage, hand.end(), time => along_line(hand.acceleration(time)))
  beats = hand.beats().filter(beat => beat > 1.25)
  expect_times(stage.heard.filter(time => time > beats[0] - 0.1), beats)
}

test "an even hand is followed from its first beat after swings of any style, and a lift" (
  style: Style,
  drawn: Swing,
  rests_ms: [RestMs; 2],
  lift_cm: LiftCm,
  lift_ms: LiftMs,
  noise: Noise,
  seed: u8,
) {
  var stage = Stage.new([]), sensor = Sensor.new(noise, 0, seed), before = exact(style)
  before.add_phrase(1.5, [1.0])
  start = 3.0 + F64(rests_ms[0]) / 1000.0
  lift = Glide { start, height: F64(lift_cm) / 100.0, length: F64(lift_ms) / 1000.0 }
  hand = each(drawn, slowest).hand(start + lift.length + F64(rests_ms[1]) / 1000.0, 4)
  sensor.play(edit stage, hand.end(), time => {
    along_line(
      acceleration_of(edit before, time) + lift.acceleration(time) + hand.acceleration(time)
    )
  })

  expect_times(stage.heard, before.beats() + hand.beats())
}

test "once an even hand has stopped, no lift is a beat, and one more swing releases nothing" (
  drawn: Swing,
  rests_ms: [RestMs; 2],
  lift_cm: LiftCm,
  lift_ms: LiftMs,
  noise: Noise,
  seed: u8,
) {
  swing = each(drawn, slowest)
  before = swing.hand(1.0, 4)
  start = before.end() + F64(rests_ms[0]) / 1000.0
  lift = Glide { start, height: F64(lift_cm) / 100.0, length: F64(lift_ms) / 1000.0 }
  after = swing.hand(start + lift.length + F64(rests_ms[1]) / 1000.0, 1)

  var stage = Stage.new(trio(16)), sensor = Sensor.new(noise, 0, seed)
  sensor.play(edit stage, after.first, time => {
    along_line(before.acceleration(time) + lift.acceleration(time) + after.acceleration(time))
  })

  expect stage.state == :waiting
  releases = stage.releases
  sensor.play(edit stage, after.end() + 2.0, time => along_line(after.acceleration(time)))
  expect_times(stage.heard, before.beats() + after.beats())
  expect stage.releases == releases
}

// This asks the detector, since the lowering may be half of a count-in, and the wrong tempo that it
// gives can make a wobble of a true beat.
test "each beat of an even hand is found after the arm is lowered gently" (
  height_cm: LiftCm,
  rest_ms: RestMs,
) {
  (gain, loss) = each((0.5, 0.5), (1.0, 0.4), (0.4, 1.0))
  move = Move { start: 2.0, height: -F64(height_cm) / 100.0, gain, coast: 0.0, loss }
  hand = slowest.hand(move.end() + F64(rest_ms) / 1000.0, 4)
  var detector = Detector.new(), found = List<F64>(), now = 0
  while seconds(now) < hand.end() {
    z = thousandths(1.0 + move.acceleration(seconds(now)) + hand.acceleration(seconds(now)))
    if detector.read(upright(z), span) is some(ago) { found.push(seconds(now - ago)) }

    now += span
  }

  expect_times(found.filter(time => time > move.end()), hand.beats())
}

test "an even hand is followed from its first beat after swings that were too small to be heard" {
  var stage = Stage.new([]), sensor = Sensor {}, before = exact(each(:smooth, :bouncing), 0.05)
  before.add_phrase(2.0, List.filled(3, 1.0))
  hand = slowest.hand(each(5.8, 6.5, 7.0), 4)
  sensor.play(edit stage, hand.end(), time => {
    along_line(acceleration_of(edit before, time) + hand.acceleration(time))
  })

  expect_times(stage.heard, hand.beats())
}

test "a sensor that reads up to 5% off hears an even hand, once it has rested for 3 s" {
  var stage = Stage.new([]), sensor = Sensor { scale: each(0.95, 0.97, 0.99, 1.01, 1.03, 1.05) }
  hand = EvenHand { first: 3.5, count: 10 }
  sensor.play(edit stage, hand.end(), time => along_line(hand.acceleration(time)))
  expect_times(stage.heard, hand.beats())
}
