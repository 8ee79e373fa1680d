import math { pi }
import ../clockwork { Band, Reading, State }
import ../waving { Hand, Manner, Style }
import ./motions {
  Glide, Move, Sensor, acceleration_of, along_line, drop_arm, exact, thousandths, upright,
}
import ./ranges { Degrees, Phase, Tempo }
import ./stage { Stage, soloist, trio }
import ./times { expect_times, seconds, times_from }

fn last_release(stage: Stage) -> F64 {
  var last = 0.0
  for times in stage.releases { last = max(last, times.last() else 0.0) }
  last
}

fn is_at_rest(stage: Stage) -> Bool {
  stage.releases.map(times => times.size) == stage.landings.map(times => times.size)
}

test "a baton that freezes in mid-swing releases nothing 0.35 s later" {
  period = each(0.4, 0.8)
  stop = 2.0 + period * (5.0 + F64(each(0..8)) / 8.0)
  var stage = Stage.new(trio(16))
  var hand = Hand.new(Manner { style: each(:smooth, :bouncing), tilt: 0.0 })
  hand.add_phrase(2.0, List.filled(8, period))
  stage.follow(edit hand, stop)
  expect stage.state == :following

  while seconds(stage.now) < stop + 2.0 { stage.step(upright(1000)) }
  expect last_release(stage) < stop + 0.35
  expect stage.state == :waiting and is_at_rest(stage)
}

test "after a restart, a stop is noticed within 0.35 s through 0.08 g of noise" {
  manner = Manner { style: each(:smooth, :bouncing), noise: 80.0 }
  stop = 8.0 + 0.5 * (2.0 + F64(each(0..4)) / 4.0)
  var stage = Stage.new(trio(24)), hand = Hand.new(manner), resting = Hand.new(manner)
  hand.add_phrase(2.0, List.filled(5, 0.5))
  hand.add_phrase(8.0, List.filled(5, 0.5))
  stage.follow(edit hand, stop)
  expect stage.state == :following

  stage.follow(edit resting, stop + 2.0)
  expect last_release(stage) < stop + 0.35
  expect stage.state == :waiting and is_at_rest(stage)
}

test "a stop is noticed in 0.35 s by a sensor that's 3% off, but only when it's overdue at 10%" {
  (scale, is_soon) = each((0.97, true), (1.03, true), (0.9, false), (1.1, false))
  var stage = Stage.new(soloist()), hand = exact(:smooth), sensor = Sensor { noise: 40.0, scale }
  hand.add_phrase(2.0, List.filled(8, 0.6))
  sensor.follow(edit stage, edit hand, 5.25)
  sensor.play(edit stage, 5.6, _ => along_line(0.0))
  expect stage.state == if is_soon { :waiting } else { :following }

  sensor.play(edit stage, 5.95, _ => along_line(0.0))
  expect stage.state == :waiting
}

test "a freeze is noticed in 0.22 s straight after a count-in, or two beats after an early one" {
  (gaps, stop) = each((List.filled(4, 0.8), 3.0), ([0.8, 0.8, 0.56, 1.04, 0.8, 0.8], 6.2))
  var stage = Stage.new(trio(16)), hand = Hand.new(Manner { style: :bouncing, tilt: 0.0 })
  hand.add_phrase(2.0, gaps)
  stage.follow(edit hand, stop)
  expect stage.state == :following

  while seconds(stage.now) < stop + 0.22 { stage.step(upright(1000)) }
  expect stage.state == :waiting
}

test "a baton that's lowered as it stops releases nothing 0.35 s later, or once it's overdue" {
  // A turn of 60°, and one of 90°. The next beat is due at 6.8 s.
  (rest, limit) =
    each((Reading { x: 866, y: 0, z: 500 }, 6.55), (Reading { x: 1000, y: 0, z: 0 }, 7.2))
  var stage = Stage.new(trio(16)), hand = Hand.new(Manner { tilt: 0.0 })
  hand.add_phrase(2.0, List.filled(5, 0.8))
  stage.follow(edit hand, 6.2)
  expect stage.state == :following

  while seconds(stage.now) < 8.0 { stage.step(rest) }
  expect last_release(stage) < limit
  expect stage.state == :waiting and is_at_rest(stage)
}

type LeanDegrees = Int where 0 <= it <= 135

test "wherever in a swing the baton stops, and however it's then held, the band soon waits" (
  is_slow: Bool,
  is_smooth: Bool,
  phase: Phase,
  turn: LeanDegrees,
  heading: Degrees,
) {
  period = if is_slow { 0.8 } else { 0.4 }
  stop = 2.0 + period * (3.0 + F64(phase) / 100.0)
  var stage = Stage.new(trio(16))
  var hand = Hand.new(Manner { style: if is_smooth { :smooth } else { :bouncing }, tilt: 0.0 })
  hand.add_phrase(2.0, List.filled(6, period))
  stage.follow(edit hand, stop)
  expect stage.state == :following

  (lean, bearing) = (F64(turn).to_radians(), F64(heading).to_radians())
  rest = Reading {
    x: thousandths(lean.sin() * bearing.cos()),
    y: thousandths(lean.sin() * bearing.sin()),
    z: thousandths(lean.cos()),
  }

  while seconds(stage.now) < stop + 2.0 {
    stage.step(rest)

    // A baton that has turned far feels like a slanted bounce, and may have to be overdue.
    overdue = (stage.heard.last() else panic("no beats")) + 1.5 * period + 0.02
    limit = if turn <= 70 { stop + 0.35 } else { overdue }
    if seconds(stage.now) > limit { expect stage.state == :waiting }
  }
}

test "a baton that's too shaky to look still is stopped once its beat is half a period overdue" {
  var stage = Stage.new(trio(16)), hand = Hand.new(Manner { tilt: 0.0 })
  hand.add_phrase(2.0, List.filled(5, 0.5))
  stage.follow(edit hand, 4.75)
  while seconds(stage.now) < 7.0 { stage.step(upright(700)) }
  expect 5.0 < last_release(stage) < 5.26
  expect stage.state == :waiting and is_at_rest(stage)
}

test "a hand that rests between its beats isn't taken to have stopped" {
  var stage = Stage.new(trio(16)), hand = Hand.new(Manner { style: :flicking })
  hand.add_phrase(2.0, List.filled(6, 1.5))
  stage.follow(edit hand, 3.8)
  while seconds(stage.now) < 11.0 {
    stage.step(hand.reading(seconds(stage.now)))
    expect stage.state == :following
  }
}

test "a bouncing hand that floats through one slow beat isn't taken to be resting" {
  var stage = Stage.new(trio(16)), hand = Hand.new(Manner { style: :bouncing }, u64(each(1..4)))
  hand.add_phrase(2.0, [1.0, 1.0, 1.0, 1.3])
  stage.follow(edit hand, 3.3)
  while seconds(stage.now) < 6.5 {
    stage.step(hand.reading(seconds(stage.now)))
    expect stage.state == :following
  }
}

test "after a pause, the band goes on from its first unplayed note, on time at the new tempo" {
  var stage = Stage.new(trio(16)), hand = Hand.new(Manner { style: each(Style.all) })
  hand.add_phrase(2.0, List.filled(each(4..7), 0.5))
  stage.follow(edit hand, 9.0)
  played = stage.landings.map(times => times.size)
  expect stage.state == :waiting and 0 < played[0] < 64

  hand.add_phrase(10.0, List.filled(20, 0.9))
  stage.follow(edit hand, 29.0)
  expect stage.state == :finished

  // The quick figure has four notes to a beat, and is the one that stopped earliest in the score.
  first = stage.landings[0][played[0]]
  expect 10.9 < first < 12.8
  beat = played[0] / 4 + 1
  beats = hand.beats().filter(time => time > first + 0.1)
  expect stage.worst_error(beats, first: beat, since: 9.0) < 0.03
}

test "one beat alone doesn't wake a waiting band" {
  var stage = Stage.new(trio(16)), hand = Hand.new(Manner { style: :flicking })
  hand.add_phrase(2.0, List.filled(5, 0.5))
  hand.add_phrase(10.0, [3.0])
  stage.follow(edit hand, 16.0)
  expect last_release(stage) < 5.3
}

test "an arm that drops after a stop releases nothing" {
  var stage = Stage.new(trio(16)), hand = Hand.new()
  hand.add_phrase(2.0, List.filled(7, 1.0))
  stage.follow(edit hand, 9.99)
  expect stage.state == :waiting

  stage.follow(edit hand, 10.1)
  drop_arm(edit stage, edit hand, 0.4, 0.6)
  stage.follow(edit hand, 14.0)
  expect stage.landings.map(times => times.size) == [24, 13, 7]
  expect stage.state == :waiting and last_release(stage) < 10.0
}

test "a dropped arm is half of a count-in, so the band starts on the hand's first beat" {
  (height, state) = each((-0.4, State.following), (0.0, :waiting))
  drop = Glide { start: 7.5, height, length: 0.6 }
  var stage = Stage.new(soloist()), hand = exact(:smooth), sensor = Sensor {}
  hand.add_phrase(2.0, List.filled(5, 0.6))
  hand.add_phrase(10.0, List.filled(19, 0.6))
  sensor.play(edit stage, 9.9, time => {
    along_line(acceleration_of(edit hand, time) + drop.acceleration(time))
  })

  expect stage.state == :waiting
  sensor.follow(edit stage, edit hand, 10.4)
  expect stage.state == state

  sensor.follow(edit stage, edit hand, 23.0)
  expect stage.state == :finished
  expect_times(stage.landings[0][..5], times_from(3.2, 5, 0.6))
  expect_times(stage.landings[0][7..], times_from(12.4, 9, 0.6))
}

test "an arm that's lowered at an even speed is one beat with no size, and releases nothing" {
  lowering = Move { start: 2.0, height: -0.28, gain: 0.1, coast: 0.6, loss: 0.1 }
  var stage = Stage.new(soloist()), sensor = Sensor {}
  sensor.play(edit stage, 6.0, time => along_line(lowering.acceleration(time)))
  expect_times(stage.heard, [2.75])
  expect stage.swings == [none] and stage.releases[0].is_empty()
}

test "turning the baton by 90° in mid-song stops the band, until a new count-in" {
  var stage = Stage.new(soloist()), hand = exact(:smooth), sensor = Sensor {}
  hand.add_phrase(2.0, List.filled(23, 0.6))
  while seconds(stage.now) < 7.5 {
    time = seconds(stage.now)
    sensor.turn = 45.0 * (1.0 - (pi * ((time - 6.0) / 0.5).clamp(0.0, 1.0)).cos())
    stage.step(sensor.read(along_line(acceleration_of(edit hand, time))))
  }

  expect stage.state == :waiting
  sensor.follow(edit stage, edit hand, 17.0)
  expect_times(stage.landings[0], times_from(3.2, 7, 0.6) + times_from(8.6, 9, 0.6))
}

test "changing from flicks to smooth swings loses a beat, and stops the band until a new count-in" {
  var flicking = exact(:flicking), smooth = exact(:smooth)
  flicking.add_phrase(2.0, List.filled(7, 1.0))
  smooth.add_phrase(10.0, List.filled(15, 1.0))
  var stage = Stage.new(soloist()), sensor = Sensor {}
  sensor.follow(edit stage, edit flicking, 9.5)
  sensor.follow(edit stage, edit smooth, 26.0)
  expect_times(stage.heard, times_from(2.0, 8, 1.0) + times_from(11.0, 15, 1.0))
  expect_times(stage.landings[0], times_from(4.0, 7, 1.0) + times_from(13.0, 9, 1.0))
}

test "the band is back on the beat soon after a hesitation" {
  var stage = Stage.new(trio(24)), hand = Hand.new(Manner { style: each(Style.all) })
  hand.add_phrase(2.0, List.filled(5, 0.5))
  hand.add_phrase(4.5 + each(0.7, 0.85, 1.0, 1.3), List.filled(30, 0.5))
  stage.follow(edit hand, 22.0)

  expect stage.state == :finished
  end = stage.landings[2][23]
  beats = hand.beats().filter(time => time < end + 0.6).last_items(13)
  expect stage.worst_error(beats, first: 12) < 0.025
}

test "however short the hesitation, it takes a new count-in" {
  gap = each(1.55, 1.8, 2.1)
  var stage = Stage.new(trio(16)), hand = Hand.new(Manner { style: :flicking })
  hand.add_phrase(2.0, [1.0, 1.0, 1.0])
  hand.add_phrase(5.0 + gap, [1.0])
  stage.follow(edit hand, 6.6)
  expect stage.state == :waiting

  stage.follow(edit hand, 6.0 + gap)
  expect stage.state == :waiting and last_release(stage) < 6.6

  stage.follow(edit hand, 6.3 + gap)
  expect stage.state == :following
}

test "after a hesitation, the band is on time from the third beat" {
  var stage = Stage.new(soloist(8)), hand = Hand.new(Manner { style: :flicking })
  hand.add_phrase(2.0, [1.0, 1.0, 1.0])
  hand.add_phrase(6.8, List.filled(6, 1.0))
  stage.follow(edit hand, 7.5)
  expect stage.state == :waiting

  stage.follow(edit hand, 14.0)
  expect stage.state == :finished
  expect_times(stage.landings[0], [4.0, 5.0, 6.0] + times_from(8.8, 5, 1.0), 0.025)
}

test "slowing by more than half a period is a stop, and the next two beats count the band in" {
  var stage = Stage.new(soloist()), hand = Hand.new(Manner { style: :bouncing })
  hand.add_phrase(2.0, List.filled(7, 0.6) + List.filled(4, 1.0))
  stage.follow(edit hand, 10.0)
  for i, time in [6.2, 6.8, 9.2] { expect (stage.landings[0][5 + i] - time).abs() < 0.03 }
}

test "a beat that fell in time isn't a stop, though the band waits until it has noticed it" {
  var stage = Stage.new(soloist()), hand = Hand.new()
  hand.add_phrase(2.0, List.filled(7, 0.6) + List.filled(2, 0.8))
  stage.follow(edit hand, 7.13)
  expect stage.state == :waiting

  stage.follow(edit hand, 7.3)
  expect stage.state == :following
}

type AnyPeriodMs = Int where 250 <= it <= 1000
type PauseMs = Int where 1 <= it <= 1500

test "after a stop of any length, two beats at any tempo predict the third" (
  is_flicking: Bool,
  before_ms: AnyPeriodMs,
  pause_ms: PauseMs,
  after_ms: AnyPeriodMs,
) {
  (before, after) = (F64(before_ms) / 1000.0, F64(after_ms) / 1000.0)
  restart = 2.0 + 3.5 * before + F64(pause_ms) / 1000.0 + after / 2.0
  var hand = Hand.new(Manner { style: if is_flicking { :flicking } else { :bouncing } })
  hand.add_phrase(2.0, List.filled(3, before))
  hand.add_phrase(restart, List.filled(2, after))

  var band = Band.new(trio(16)), audio = [i16(0); 240], now = 0, has_stopped = false
  loop {
    frame = band.step(hand.reading(seconds(now)), edit audio)

    // A beat can be heard up to 15 ms early, and one that fell before the band waited is no
    // restart.
    if seconds(now) < restart - 0.015 { has_stopped = frame.state is :waiting }
    if seconds(now) > restart + 1.5 * after {
      if not has_stopped { return }
      time = frame.next_beat_in else panic("the band is still waiting")
      expect (seconds(now + time) - (restart + 2.0 * after)).abs() < 0.025
      return
    }

    now += audio.size
  }
}

type Stretch = Int where 0 <= it <= 30

test "a hand that takes up to 30% longer over a swing isn't taken to have stopped in it" (
  tempo: Tempo,
  stretch: Stretch,
  tilt: Degrees,
  seed: u8,
) {
  // The slowest swing is the quietest, and is seldom drawn.
  (per_minute, percent) = each((tempo, stretch), (60, 30))
  period = 60.0 / F64(per_minute)
  manner = Manner { style: each(Style.all), tilt: F64(tilt).to_radians() }
  var stage = Stage.new(trio(16)), hand = Hand.new(manner, seed)
  hand.add_phrase(2.0, [period, period, period * (1.0 + F64(percent) / 100.0)])
  stage.follow(edit hand, hand.beats()[2])
  while seconds(stage.now) < hand.beats()[3] {
    stage.step(hand.reading(seconds(stage.now)))
    expect stage.state == :following
  }
}

type DropMs = Int where 200 <= it <= 600

test "however and however briefly the baton stops, one beat alone releases nothing" (
  style: Style,
  period_ms: AnyPeriodMs,
  phase: Phase,
  pause_ms: PauseMs,
  drop_ms: DropMs,
) {
  period = F64(period_ms) / 1000.0
  var stage = Stage.new(trio(16)), hand = Hand.new(Manner { style }), resting = Hand.new()
  hand.add_phrase(2.0, List.filled(5, period))
  stage.follow(edit hand, 2.0 + period * (3.0 + F64(phase) / 100.0))
  expect stage.state == :following

  while stage.state == :following { stage.step(resting.reading(seconds(stage.now))) }
  (stop, beats) = (seconds(stage.now), stage.heard.size)
  stage.follow(edit resting, stop + F64(pause_ms) / 1000.0)
  drop_arm(edit stage, edit resting, 0.4, F64(drop_ms) / 1000.0)
  stage.follow(edit resting, seconds(stage.now) + 1.0)
  expect last_release(stage) < stop

  // However soon it came, it wasn't taken for a wobble. A gentler drop may pass for ringing.
  if drop_ms <= 300 { expect stage.heard.size == beats + 1 }
}
