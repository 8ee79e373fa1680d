import ../clockwork { Reading }
import ../waving { Style }
import ./motions { EvenHand, Forearm, Glide, Move, Sensor, acceleration_of, along_line, exact }
import ./ranges { LiftCm, LiftMs, Noise, Phase, RestMs }
import ./stage { Stage, trio }
import ./times { seconds }

test "after a stop, a lift and one swing are one beat, and release nothing" {
  var stage = Stage.new(trio(16)), hand = exact(:smooth), sensor = Sensor.new(each(0, 40), 0, 1)
  lift = Glide { start: each(5.8, 6.0, 6.3) }
  hand.add_phrase(2.0, List.filled(5, 0.6))
  sensor.follow(edit stage, edit hand, 5.7)
  expect stage.state == :waiting and stage.heard.size == 6

  // The swing is the first of a phrase, which is cut short.
  releases = stage.releases
  hand.add_phrase(7.8, [0.6])
  sensor.play(edit stage, 12.0, time => {
    swing = if time < 8.1 { acceleration_of(edit hand, time) } else { 0.0 }
    along_line(lift.acceleration(time) + swing)
  })

  expect stage.heard.size == 7 and (stage.heard[6] - 7.8).abs() < 0.05
  expect stage.releases == releases
}

test "three lifts don't start a new band" {
  var stage = Stage.new(trio(16)), sensor = Sensor.new(each(0, 40), 0, 1)
  lifts = [2.0, 3.0, 4.0].map(start => Glide { start })
  sensor.play(edit stage, 8.0, time => along_line(lifts.map(lift => lift.acceleration(time)).sum()))
  expect stage.heard.is_empty() and stage.releases.all(times => times.is_empty())
}

type PeriodMs = Int where 400 <= it <= 1000
type SwingCm = Int where 5 <= it <= 50
type TurnDegrees = Int where 0 <= it <= 180
type Spell = Int where 1 <= it <= 60

// What the baton does before it rests. A swing is cut off that far through its second beat, from
// the top.
type Before =
  | nothing
  | swing(Style, PeriodMs, SwingCm, Phase)
  | jolt(Reading, Spell)
  | turn(TurnDegrees)

data Raise { before: Before, rest_ms: RestMs, height: LiftCm, ms: LiftMs, is_pivoted: Bool }

fn act(edit stage: Stage, edit sensor: Sensor, before: Before) {
  now = seconds(stage.now)
  match before {
    :nothing => {}
    :swing(style, period_ms, height, percent) => {
      period = F64(period_ms) / 1000.0
      var hand = exact(style, F64(height) / 100.0)
      hand.add_phrase(now + period / 2.0, [period, period])
      end = now + period * (1.0 + F64(percent) / 100.0)
      sensor.follow(edit stage, edit hand, end)
    }
    :jolt(reading, readings) => for _ in 0..readings { stage.step(reading) }
    :turn(degrees) => sensor.turn += F64(degrees)
  }
}

// Whether the readings would show the baton starting down, and nothing that stops it.
fn leaves_falling(before: Before, sensor: Sensor) -> Bool {
  match before {
    :swing(_, _, _, percent) => 0 < percent < 50
    :jolt(reading, _) => {
      turn = sensor.turn.to_radians()
      F64(reading.x) * turn.sin() + F64(reading.z) * turn.cos() < 1000.0
    }
    :nothing | :turn(_) => false
  }
}

fn expect_no_lift_heard(raises: [Raise], noise: Noise, seed: u8) {
  var stage = Stage.new([]), sensor = Sensor.new(noise, 0, seed)
  sensor.play(edit stage, 1.0, _ => along_line(0.0))
  for raise in raises {
    act(edit stage, edit sensor, raise.before)

    // A fall is believed for 2.4 s, and only then does the rest begin.
    extra = if leaves_falling(raise.before, sensor) { 2.4 } else { 0.0 }
    start = seconds(stage.now) + F64(raise.rest_ms) / 1000.0 + extra
    sensor.play(edit stage, start, _ => along_line(0.0))

    beats = stage.heard.size
    lift = Glide { start, height: F64(raise.height) / 100.0, length: F64(raise.ms) / 1000.0 }
    sensor.play(edit stage, start + lift.length + 0.1, time => {
      if raise.is_pivoted { lift.pivoted(time) } else { along_line(lift.acceleration(time)) }
    })

    // The baton stays at the angle where it ended.
    end = lift.pivoted(start + lift.length + 0.1)
    if raise.is_pivoted { sensor.turn += end.x.atan2(end.z).to_degrees() }
    expect stage.heard.size == beats
  }
}

test "raising a baton is never a beat after a rest of 0.3 s, or 2.7 s if it seemed to be falling" (
  raises: [Raise; 4],
  noise: Noise,
  seed: u8,
) {
  expect_no_lift_heard(raises, noise, seed)
}

test "a lift isn't a beat after missed beats, which leave the baton's speed uncorrected" {
  // A lift from the elbow turns the baton, and that hides the next beat.
  plain = Raise { before: :nothing, rest_ms: 300, height: 5, ms: 250, is_pivoted: false }
  expect_no_lift_heard(
    [
      Raise { ..plain, rest_ms: 490, height: 44, ms: 266, is_pivoted: true },
      Raise { ..plain, rest_ms: 498, height: 11, ms: 792, is_pivoted: true },
      Raise { ..plain, before: :swing(:smooth, 875, 8, 99) },
    ],
    24,
    39,
  )

  expect_no_lift_heard(
    [
      plain,
      Raise { ..plain, height: 45, ms: 321, is_pivoted: true },
      Raise { ..plain, before: :swing(:flicking, 400, 6, 83) },
    ],
    0,
    0,
  )
}

type ChangeMs = Int where 100 <= it <= 1200
type CoastMs = Int where 0 <= it <= 1000

// A lift that may be even, or begin gently and end sharply.
data Rise { rest_ms: RestMs, height: LiftCm, gain: ChangeMs, coast: CoastMs, loss: ChangeMs }

test "no lift is a beat after another, however each gains and loses its speed" (
  rises: [Rise; 3],
  noise: Noise,
  seed: u8,
) {
  var stage = Stage.new([]), sensor = Sensor.new(noise, 0, seed), end = 1.0
  for rise in rises {
    move = Move {
      start: end + F64(rise.rest_ms) / 1000.0,
      height: F64(rise.height) / 100.0,
      gain: F64(rise.gain) / 1000.0,
      coast: F64(rise.coast) / 1000.0,
      loss: F64(rise.loss) / 1000.0,
    }

    end = move.end()
    sensor.play(edit stage, end + 0.2, time => along_line(move.acceleration(time)))
  }

  expect stage.heard.is_empty()
}

test "a lift isn't a beat after a slow swing from the elbow, which turns too far to be heard" {
  (arm, lift) = (Forearm { centre: 30.0, arc: 0.3, period: 1.0 }, Glide { start: each(2.8, 3.5) })
  var stage = Stage.new([]), sensor = Sensor {}
  sensor.play(edit stage, 2.5, time => arm.at(time))

  top = arm.at(0.0)
  sensor.turn = top.x.atan2(top.z).to_degrees()
  sensor.play(edit stage, 5.0, time => along_line(lift.acceleration(time)))
  expect stage.heard.all(time => time < 2.5)
}

test "a lift isn't a beat after an even hand's swings, with a sensor that reads 3% off" {
  hand = EvenHand { count: 4, height: 0.15, turn: each(0.1, 0.3) }
  lift = Glide { start: hand.end() + each(0.3, 1.0, 2.0) }
  var stage = Stage.new([]), sensor = Sensor { scale: each(0.97, 1.03) }
  sensor.play(
    edit stage,
    9.0,
    time => along_line(hand.acceleration(time) + lift.acceleration(time)),
  )
  expect stage.heard.size == 4 and stage.heard.all(time => time < hand.end())
}

// In hundredths of a second.
type Pause = Int where 0 <= it < 100

test "after a stop, a lift and one swing release nothing, however soon the swing follows" (
  style: Style,
  period_ms: PeriodMs,
  rest_ms: RestMs,
  height: LiftCm,
  lift_ms: LiftMs,
  pause: Pause,
  noise: Noise,
) {
  period = F64(period_ms) / 1000.0
  var stage = Stage.new(trio(16)), hand = exact(style), sensor = Sensor.new(noise, 0, 1)
  hand.add_phrase(2.0, List.filled(3, period))
  start = 2.0 + 3.5 * period + F64(rest_ms) / 1000.0
  lift = Glide { start, height: F64(height) / 100.0, length: F64(lift_ms) / 1000.0 }
  beat = start + lift.length + F64(pause) / 100.0 + period / 2.0
  hand.add_phrase(beat, [period])

  sensor.play(edit stage, beat, time => {
    along_line(lift.acceleration(time) + acceleration_of(edit hand, time))
  })

  expect stage.state == :waiting
  releases = stage.releases
  sensor.follow(edit stage, edit hand, beat + period / 2.0)
  sensor.play(edit stage, beat + 2.0, _ => along_line(0.0))
  expect stage.heard.size == 5 and stage.releases == releases
}
