import math { tau }
import random
import sim
import tasks
import ../clockwork { Band, Note, Part, Reading, State }
import ../waving { Hand, Manner, Style }
import ./motions { Sensor, exact, upright }
import ./stage { Stage, even_part, soloist, trio }
import ./times { expect_times, seconds, times_from }

test "the band plays nothing until it's conducted" {
  var stage = Stage.new(trio(4)), hand = Hand.new()
  stage.follow(edit hand, 5.0)
  expect stage.state == :waiting and stage.releases.all(times => times.is_empty())
}

test "quick and slow figures land within 25 ms of a steady beat" {
  // At the faster tempos, the slow figure needs a longer count-in.
  (period, count_in) = each((1.0, 2), (0.5, 3), (0.35, 4))
  var stage = Stage.new(trio(12)), hand = Hand.new(Manner { style: each(Style.all) })
  hand.add_phrase(2.0, List.filled(16, period))
  stage.follow(edit hand, 2.0 + 17.0 * period)
  expect stage.state == :finished
  expect stage.worst_error(hand.beats()[count_in..]) < 0.025
}

test "a figure that winds up for many beats lands within 25 ms too, from 60 to 240 a minute" {
  (period, count_in) = each((1.0, 4), (0.5, 7), (0.25, 12))
  var stage = Stage.new([even_part(50, 480, 17), even_part(2600, 8 * 480, 24)])
  var hand = Hand.new(Manner { style: each(Style.all) })
  hand.add_phrase(2.0, List.filled(count_in + 17, period))
  stage.follow(edit hand, 2.0 + F64(count_in + 17) * period)
  expect stage.state == :finished
  expect stage.worst_error(hand.beats()[count_in..]) < 0.025
}

test "a band that's made while the hand is already waving plays on the beat" {
  var stage = Stage.new(soloist(4)), hand = Hand.new()
  hand.add_phrase(F64(each(0..10)) * -0.04, List.filled(12, 0.4))
  stage.follow(edit hand, 5.0)
  expect stage.state == :finished
  for time in stage.landings[0] { expect hand.beats().any(beat => (beat - time).abs() < 0.025) }
}

test "waving from side to side at 1 g doesn't start the band" {
  var stage = Stage.new(trio(4))
  period = each(0.3, 0.5, 1.0, 2.0)
  while seconds(stage.now) < 10.0 {
    time = max(seconds(stage.now) - 2.0, 0.0)
    x = (1000.0 * (tau * time / period).sin()).to_int_clamped(-1000, 1000)
    stage.step(Reading { x: i16(x), y: 0, z: 1000 })
    expect stage.state == :waiting
  }
}

test "waving from side to side at 3 g conducts the band at double speed, as README.md warns" {
  var stage = Stage.new(trio(64))
  while seconds(stage.now) < 10.0 {
    time = max(seconds(stage.now) - 2.0, 0.0)
    x = (3000.0 * (tau * time / 0.5).cos()).to_int_clamped(-3000, 3000)
    stage.step(Reading { x: if time > 0.0 { i16(x) } else { 0 }, y: 0, z: 1000 })
  }

  expect stage.heard.filter(time => time > 8.0).size == 8 and stage.state == :following
}

test "the band follows a tempo that changes by 2% a beat to within 90 ms" {
  var stage = Stage.new(trio(16)), hand = Hand.new(Manner { style: each(Style.all) })
  change = each(0.98, 1.02)
  hand.add_phrase(2.0, List.filled_by(20, i => 0.55 * change.powi(i)))
  stage.follow(edit hand, 17.0)
  expect stage.worst_error(hand.beats()[3..]) < 0.09
}

test "the band keeps its place under an unsteady hand" {
  seed = u64(each(1..4))
  var rng = random.new(seed), hand = Hand.new(Manner { style: each(Style.all), noise: 80.0 }, seed)
  var stage = Stage.new(trio(24))
  jitter = List.filled_by(29, _ => rng.float() * 0.06 - 0.03)
  hand.add_phrase(2.0, List.filled_by(28, i => 0.5 + jitter[i + 1] - jitter[i]))
  stage.follow(edit hand, 17.0)
  expect stage.worst_error(hand.beats()[3..]) < 0.2
  expect stage.worst_error(hand.beats()[7..], first: 4) < 0.125
}

test "noise doesn't make a note miss a slow, steady beat" {
  manner = each(Manner { style: :flicking, noise: 150.0 }, Manner { style: :bouncing, noise: 80.0 })
  var stage = Stage.new([even_part(200, 480, 36)]), hand = Hand.new(manner)
  hand.add_phrase(2.0, List.filled(40, 1.4))
  stage.follow(edit hand, 59.0)
  expect stage.state == :finished
  expect stage.worst_error(hand.beats()[2..]) < 0.025
}

test "readings may come at uneven times" {
  var stage = Stage.new(trio(8)), hand = Hand.new(), rng = random.new(1)
  hand.add_phrase(2.0, List.filled(12, 0.5))
  while seconds(stage.now) < 8.5 {
    stage.step(hand.reading(seconds(stage.now)), rng.between(100, 500))
  }

  expect stage.worst_error(hand.beats()[3..]) < 0.025
}

test "no beat is missed if every tenth reading is lost, and the one before it is passed again" {
  var stage = Stage.new(soloist()), hand = Hand.new(), latest = upright(0)
  hand.add_phrase(2.0, List.filled(19, 0.6))
  for number in 1..=3000 {
    reading = hand.reading(seconds(stage.now))
    if number % 10 != 0 { latest = reading }
    stage.step(latest)
  }

  expect_times(stage.heard, times_from(2.0, 20, 0.6))
  expect_times(stage.landings[0], times_from(3.2, 16, 0.6))
}

// Gives a new band one reading, with this much audio.
fn step_with(samples: Size) -> State {
  var band = Band.new(soloist()), audio = List.filled(samples, i16(0))
  band.step(upright(1000), edit audio).state
}

test "a step with no audio panics" {
  sim.allow_panics(1)
  expect tasks.isolated(() => step_with(0)) fails tasks.StopReport { reason: :panic, .. }
  expect step_with(1) == :waiting
}

test "frames report each beat, and predict the next" {
  var band = Band.new(trio(16)), hand = Hand.new(), audio = [i16(0); 240], found = List<F64>()
  hand.add_phrase(1.0, List.filled(5, 0.5))
  for now in 0..192_000 by 240 {
    frame = band.step(hand.reading(seconds(now)), edit audio)
    ago = frame.beat_ago else continue
    found.push(seconds(now - ago))
    expect (frame.next_beat_in is none) == (found.size == 1)
    if frame.next_beat_in is some(time) { expect (seconds(ago + time) - 0.5).abs() < 0.01 }
  }

  expect_times(found, hand.beats(), 0.01)
}

test "a note on a beat lands on the very sample that the frame predicted as it was released" {
  var band = Band.new([even_part(each(10, 100, 250), 480, 8)]), hand = Hand.new()
  var audio = [i16(0); 240], predicted = List<Int>(), landed = List<Int>()
  hand.add_phrase(1.0, List.filled_by(10, i => 0.5 + 0.01 * F64(i)))
  for now in 0..336_000 by 240 {
    frame = band.step(hand.reading(seconds(now)), edit audio)
    pose = band.pose(0)
    if pose.released > predicted.size and frame.next_beat_in is some(time) {
      predicted.push(now + time)
    }

    if pose.strikes[0] is some(strike) { landed.push(now + strike.offset) }
  }

  expect landed.size == 8 and landed == predicted
}

test "the band follows at 30 and at 240 beats a minute" {
  (period, height, tolerance) = each((2.0, 0.6, 0.1), (0.25, 0.1, 0.01))
  var stage = Stage.new([even_part(50, 240, 8), even_part(90, 480, 8)])
  var hand = Hand.new(Manner { style: each(Style.all), height })
  hand.add_phrase(2.0, List.filled(10, period))
  stage.follow(edit hand, 2.0 + 11.0 * period)
  expect stage.worst_error(hand.beats()[2..]) < tolerance
}

test "with a sensor that reads 5% high or low, notes land within 25 ms, and a stop is noticed" {
  var stage = Stage.new(trio(16)), hand = exact(:smooth)
  var sensor = Sensor { noise: 40.0, scale: each(0.95, 1.05) }
  hand.add_phrase(2.0, List.filled(9, 0.5))
  sensor.follow(edit stage, edit hand, 9.0)
  expect stage.state == :waiting and stage.worst_error(hand.beats()[3..]) < 0.025
}

test "the example in README.md plays four notes, at the times that it says" {
  notes = List.filled_by(4, beat => Note { tick: u32(beat * 480), pitch: 72 + 2 * beat })
  var stage = Stage.new([Part { instrument: :bell, wind_up_ms: 300, notes }]), hand = Hand.new()
  hand.add_phrase(1.0, List.filled(5, 0.5))
  stage.follow(edit hand, 5.0)
  expect stage.landings[0].map(time => time.to_fixed(1)) == ["2.0", "2.5", "3.0", "3.5"]
}
