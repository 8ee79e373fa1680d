import ../tests/motions { Sensor, acceleration_of, along_line, upright }
import ../tests/ranges { Degrees }
import ../tests/times { expect_times, seconds }
import ../waving { Hand, Manner, Style }

fn beats_found(length: F64, span: Span, reading_at: fn(F64) -> Reading) -> List<F64> {
  var detector = Detector.new(), beats = List<F64>(), now = 0
  while seconds(now) < length {
    if detector.read(reading_at(seconds(now)), span) is some(delay) {
      beats.push(seconds(now - delay))
    }

    now += span
  }

  beats
}

fn expect_every_beat(manner: Manner, period: F64, span: Span, tolerance: F64) {
  var hand = Hand.new(manner)
  hand.add_phrase(2.0, List.filled(11, period))
  found = beats_found(4.0 + 12.0 * period, span, time => hand.reading(time))
  expect_times(found, hand.beats(), tolerance)
}

test "each style's beats are found within 15 ms, from 60 to 240 a minute" {
  expect_every_beat(Manner { style: each(Style.all) }, each(0.25, 0.5, 1.0), 240, 0.015)
}

test "wide swings are found at 30 a minute" {
  expect_every_beat(Manner { style: each(Style.all), height: 0.6 }, 2.0, 240, 0.05)
}

test "the baton may be held at any angle" {
  expect_every_beat(Manner { tilt: each(0.0, 1.57, 3.14, 4.0) }, 0.5, 240, 0.015)
}

test "readings may come 50 or 4,000 times a second" {
  expect_every_beat(Manner { style: each(Style.all) }, 0.51, each(960, 12), 0.015)
}

test "heavy noise adds and hides no beats" {
  expect_every_beat(Manner { style: each(Style.all), noise: 150.0 }, 0.5, 240, 0.025)
}

type QuickPeriodMs = Int where 250 <= it <= 700
type MiddlingCm = Int where 20 <= it <= 30

test "wherever in a swing the readings begin, each beat is a true one, and none is lost after 1 s" (
  style: Style,
  period_ms: QuickPeriodMs,
  height: MiddlingCm,
  tilt: Degrees,
  phase: Degrees,
) {
  period = F64(period_ms) / 1000.0
  var hand = Hand.new(Manner { style, height: F64(height) / 100.0, tilt: F64(tilt).to_radians() })
  hand.add_phrase(-period * F64(phase) / 360.0, List.filled(12, period))
  found = beats_found(2.5, 240, time => hand.reading(time))
  for time in found { expect hand.beats().any(beat => (beat - time).abs() < 0.015) }
  for beat in hand.beats().filter(beat => 1.0 < beat < 2.2) {
    expect found.any(time => (beat - time).abs() < 0.015)
  }
}

test "a resting baton gives no beats" {
  var hand = Hand.new(Manner { noise: each(0.0, 40.0, 100.0) })
  expect beats_found(60.0, 240, time => hand.reading(time)).is_empty()
}

test "a glitch in the sensor isn't a beat" {
  found = beats_found(3.0, 240, time => {
    if time == 1.0 {
      upright(-32_768)
    } else if time == 1.25 {
      upright(32_767)
    } else {
      upright(1000)
    }
  })

  expect found.is_empty()
}

test "lifting the baton isn't a beat, and nor is turning it over" {
  lifted = beats_found(3.0, 240, time => {
    if 1.0 < time < 1.2 {
      upright(1800)
    } else if 1.2 < time < 1.4 {
      upright(200)
    } else {
      upright(1000)
    }
  })

  expect lifted.is_empty()
  expect beats_found(9.0, 240, time => upright(if time < 3.0 { 1000 } else { -1000 })).is_empty()
}

// A steady acceleration, in thousandths of g, for a tenth of a second.
data Pulse { start: F64, upward: Int }

// A dip, and then a push whose centre is at `time`.
fn swing(time: F64, push: Int, dip: Int = -400) -> List<Pulse> {
  [Pulse { start: time - 0.15, upward: dip }, Pulse { start: time - 0.05, upward: push }]
}

// Returns each beat's time, to the nearest 20 ms.
fn beats_in(pulses: [Pulse]) -> List<F64> {
  found = beats_found(6.0, 48, time => {
    pulse = pulses.first_where(pulse => pulse.start <= time < pulse.start + 0.1)
    upright(i16(1000 + (pulse?.upward else 0)))
  })

  found.map(time => (time * 50.0).round() / 50.0)
}

test "a push under 0.15 g isn't a beat" {
  expect beats_in(swing(1.0, 145)).is_empty()
  expect beats_in(swing(1.0, 155)) == [1.0]
}

test "a weak push just after a strong one is only its ringing" {
  // By then the memory of the first has faded to about 3 g, and a quarter of that is the limit.
  expect beats_in(swing(1.0, 4000) + swing(1.3, 700)) == [1.0]
  expect beats_in(swing(1.0, 4000) + swing(1.3, 800)) == [1.0, 1.3]
}

test "soft beats are heard again within three seconds of the hardest knock" {
  expect beats_in(swing(1.0, 31_000) + swing(3.0, 200) + swing(4.0, 200)) == [1.0, 4.0]
}

test "after a rest, a push is a beat only after a dip of 0.1 g, or a long one of 0.05 g" {
  expect beats_in(swing(1.0, 1000, dip: -95)).is_empty()
  expect beats_in(swing(1.0, 1000, dip: -110)) == [1.0]

  (upward, beats) = each((-45, 0), (-55, 1))
  float = List.filled_by(8, i => Pulse { start: 1.55 + 0.05 * F64(i), upward })
  expect beats_in([Pulse { start: 1.95, upward: 1000 }] + float).size == beats
}

test "a dip counts only after the first 0.75 s" {
  expect beats_in(swing(0.76, 1000)).is_empty()
  expect beats_in(swing(0.84, 1000)) == [0.84]
}

// A push at `start`. From `since` until then, the baton feels a little too heavy to be at rest.
fn unrested(start: F64, since: F64) -> List<Pulse> {
  [Pulse { start, upward: 1000 }]
    + List
      .filled_by(30, i => Pulse { start: since + 0.05 * F64(i), upward: 55 })
      .filter(pulse => pulse.start < start)
}

test "each dip allows one beat, which has to be over within 1.25 s" {
  dip = [Pulse { start: 0.9, upward: -400 }]
  expect beats_in(dip + unrested(2.05, 1.0)) == [2.1]
  expect beats_in(dip + unrested(2.2, 1.0)).is_empty()
  expect beats_in(swing(1.0, 1000) + unrested(1.45, 1.05)) == [1.0]
}

test "a push after a rest is a lift, and one after a short pause is a beat" {
  // The dip ends a rise, so the baton stops.
  raised = [Pulse { start: 0.8, upward: 400 }, Pulse { start: 0.9, upward: -400 }]
  expect beats_in(raised + [Pulse { start: 1.15, upward: 1000 }]) == [1.2]
  expect beats_in(raised + [Pulse { start: 1.3, upward: 1000 }]).is_empty()
}

test "a dip that nothing stops is a fall and not a rest, unless it's very weak" {
  (upward, beats) = each((-400, 1), (-220, 1), (-140, 0))
  expect beats_in([Pulse { start: 0.9, upward }, Pulse { start: 1.8, upward: 1000 }]).size == beats
}

test "a slow, gentle swing isn't taken to have rested on its way down" {
  expect_every_beat(Manner { height: 0.4, noise: each(0.0, 40.0) }, 2.0, 240, 0.05)
}

test "a wild reading can't stand in for a swing's push, or for its dip" {
  (upward, wild) = each((i16(600), i16(32_767)), (2000, -32_768))
  is_dip_first = upward < 1000
  found = beats_found(3.0, 960, time => {
    if time == (if is_dip_first { 1.5 } else { 0.8 }) {
      upright(wild)
    } else {
      upright(if 0.9 < time < 1.1 { upward } else { 1000 })
    }
  })

  expect found.is_empty()
}

test "a swing survives a wild reading in the middle of its push" {
  found = beats_found(2.0, 960, time => {
    if time == 1.0 {
      upright(-32_768)
    } else {
      upright(if 0.7 < time < 0.9 { 600 } else if 0.9 < time < 1.1 { 2000 } else { 1000 })
    }
  })

  expect found.size == 1 and (found[0] - 1.0).abs() < 0.025
}

test "one wild reading loses no beat, and adds none" {
  var hand = Hand.new(Manner { tilt: 0.0 })
  hand.add_phrase(2.0, List.filled(5, 1.0))
  (glitch, wild) = (each(0.0, 0.5, 3.5, 3.8), each(i16(-32_768), 32_767))
  found = beats_found(9.0, 960, time => {
    if time == glitch { Reading { x: wild, y: wild, z: wild } } else { hand.reading(time) }
  })

  expect_times(found, hand.beats(), 0.025)
}

test "a hand that pulls down at 2 g, or at 1.4 g along a slant, isn't still, though it feels 1 g" {
  // At 1.4 g, a fall of 40 cm takes 48 readings.
  (pull, readings) = each((upright(-1000), 60), (Reading { x: -1000, y: 0, z: 0 }, 48))
  var detector = Detector.new()
  for _ in 0..600 { _ = detector.read(upright(1000), 240) }
  expect detector.is_still()
  for _ in 0..readings { _ = detector.read(pull, 240) }
  expect not detector.is_still()
}

test "a baton is still if it feels within 0.1 g of 1 g" {
  var detector = Detector.new()
  (z, is_still) = each((895, false), (905, true), (1095, true), (1105, false))
  for _ in 0..100 { _ = detector.read(upright(i16(z)), 240) }
  expect detector.is_still() == is_still
}

test "a baton is sinking if it feels lighter than 0.94 g" {
  var detector = Detector.new()
  (z, is_sinking) = each((935, true), (945, false))
  for _ in 0..100 { _ = detector.read(upright(i16(z)), 240) }
  expect detector.is_sinking() == is_sinking
}

test "after a gentle swing, a baton is sinking if it feels lighter than 0.958 g" {
  var detector = Detector.new()
  for (felt, readings) in [(1000, 200), (800, 60), (2000, 20)] {
    for _ in 0..readings { _ = detector.read(upright(i16(felt)), 240) }
  }

  (z, is_sinking) = each((955, true), (961, false))
  for _ in 0..100 { _ = detector.read(upright(i16(z)), 240) }
  expect detector.is_sinking() == is_sinking
}

test "a sensor that reads nothing, as in free fall, gives no beats" {
  expect beats_found(3.0, 240, _ => upright(0)).is_empty()
}

test "a beat between swings that differ in size, or in time, is found within 15 ms" {
  (gaps, heights) = each(
    ([1.0, 1.0, 1.0, 1.0], [0.15, 0.3, 0.15, 0.2]),
    ([1.0, 0.8, 1.1, 0.9], [0.2, 0.2, 0.2, 0.2]),
    ([0.6, 0.5, 0.7, 0.6], [0.3, 0.15, 0.2, 0.3]),
  )

  var hand = Hand.new(Manner { style: each(Style.all), noise: each(0.0, 40.0) })
  hand.add_phrase(2.0, gaps, heights)
  found = beats_found(7.0, 240, time => hand.reading(time))
  expect_times(found, hand.beats(), 0.015)
}

test "a lopsided first beat is found within 15 ms, with no earlier one to give the speed" {
  var hand = Hand.new()
  hand.add_phrase(0.4, [1.0, 1.0], each([0.15, 0.3], [0.3, 0.15]))
  found = beats_found(2.0, 240, time => hand.reading(time))
  expect found.size == 1 and (found[0] - 1.4).abs() < 0.015
}

test "a sensor that reads 5% off upsets the baton's speed, but doesn't move a steady beat" {
  var hand = Hand.new(Manner { tilt: 0.0 })
  var sensor = Sensor { scale: each(0.95, 1.05) }
  hand.add_phrase(2.0, List.filled(11, 1.0))
  found = beats_found(14.0, 240, time => sensor.read(along_line(acceleration_of(edit hand, time))))
  expect_times(found, hand.beats(), 0.015)
}
