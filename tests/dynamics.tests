// The stage checks the level, each stroke's force and each strike's loudness against plain
// versions.

import sim
import tasks
import ../clockwork { Band, Force, FullSwingMm, Note, Part }
import ../waving { Hand, Manner, Style }
import ./motions { drop_arm, upright }
import ./stage { Stage, even_part, soloist, trio }
import ./times { expect_times, is_near, seconds, times_from }

// A smooth hand that beats every 0.6 s from 2 s, with a swing of each height between the beats.
fn hand_swinging(heights: [F64]) -> Hand {
  var hand = Hand.new()
  hand.add_phrase(2.0, List.filled(heights.size, 0.6), heights)
  hand
}

// Follows the hand, and expects a level from `low` to `high` until the band notices its nth beat.
fn follow_to_beat(edit stage: Stage, edit hand: Hand, n: Int, low: Int, high: Int) {
  while stage.heard.size < n {
    expect low <= stage.level <= high and seconds(stage.now) < 30.0
    stage.step(hand.reading(seconds(stage.now)))
  }
}

test "the level is 100 until the second beat is noticed, and then follows the swings" {
  var stage = Stage.new(trio(8)), hand = hand_swinging(List.filled(11, 0.2))
  stage.set_full_swing(400)
  follow_to_beat(edit stage, edit hand, 2, 100, 100)
  follow_to_beat(edit stage, edit hand, 12, 46, 53)
}

test "a full swing that's set, changed or removed applies from the next reading" {
  var stage = Stage.new(trio(8)), hand = hand_swinging([0.2, 0.2])
  stage.follow(edit hand, 5.0)
  expect stage.level == 100

  changes: List<(FullSwingMm?, Int, Int)> = [
    (400, 46, 53),
    (1000, 18, 21),
    (50, 100, 100),
    (400, 46, 53),
    (none, 100, 100),
  ]
  for (mm, low, high) in changes {
    stage.set_full_swing(mm)
    stage.step(hand.reading(seconds(stage.now)))
    expect low <= stage.level <= high
  }
}

test "the level is kept through a stop, a dropped arm and the first beat of a count-in" {
  var stage = Stage.new(soloist()), hand = Hand.new()
  stage.set_full_swing(350)
  hand.add_phrase(2.0, List.filled(7, 1.0))
  hand.add_phrase(14.0, List.filled(12, 0.6), List.filled(12, 0.4))
  stage.follow(edit hand, 10.1)
  level = stage.level
  expect 50 <= level <= 64

  drop_arm(edit stage, edit hand, 0.4, 0.6)
  follow_to_beat(edit stage, edit hand, 11, level, level)
  expect stage.swings[8..10] == [none, none] and 10.1 < stage.heard[8] < 10.77
  expect is_near(stage.heard[10], 14.6)
  follow_to_beat(edit stage, edit hand, 22, 100, 100)
  expect stage.loudnesses[0][..6].all(loudness => 50 <= loudness <= 64)
  expect stage.loudnesses[0][6..] == List.filled(10, 100) and is_near(stage.landings[0][6], 15.2)
}

test "a full swing is from 50 to 1000 mm" {
  expect FullSwingMm.of(50) == 50 and FullSwingMm.of(1000) == 1000
  expect FullSwingMm.of(49) is none and FullSwingMm.of(1001) is none
}

// Gives a new band a full swing, and returns the level of its first frame.
fn first_level_with(full_swing: Int) -> Int {
  var band = Band.new(soloist()), audio = [i16(0); 240]
  band.set_full_swing(full_swing)
  band.step(upright(1000), edit audio).level
}

test "a call that gives a band a full swing that's out of range panics" {
  sim.allow_panics(1)
  (outside, inside) = each((49, 50), (1001, 1000))
  expect tasks.isolated(() => first_level_with(outside)) fails tasks.StopReport {
    reason: :panic,
    ..,
  }

  expect first_level_with(inside) == 100
}

test "a softest level is from 1 to 100" {
  expect Force.of(1) is some(force)
    and Part { ..even_part(100, 480, 1), softest_level: force }.softest_level == 1
  expect Force.of(100) == 100
  expect Force.of(0) is none and Force.of(101) is none
}

test "with no full swing, the trio plays as written, and its poses and sound have a known hash" {
  var stage = Stage.new(trio(16)), hand = hand_swinging(List.filled(19, 0.2)), hash: u32 = 0
  while seconds(stage.now) < 16.0 {
    stage.step(hand.reading(seconds(stage.now)))
    expect stage.level == 100
    for part in 0..3 {
      for height in stage.band.pose(part).arms { hash = hash *% 31 +% u32(height) }
    }
  }

  expect stage.state == :finished
  expect stage.swings[0] is none and stage.swings[1..].all(size => size is some(185..=215))
  expect stage.loudnesses.all(part => part.all(loudness => loudness == 100))

  // This number was recorded from a run, so any change to a sample or to an arm's height shows.
  for sample in stage.sound { hash = hash *% 31 +% u32.wrap(sample) }
  expect hash == 2_470_845_738
}

test "half of a full swing plays every note about half as loud, on the same sample" {
  var soft = Stage.new(trio(16)), plain = Stage.new(trio(16))
  var hand = hand_swinging(List.filled(19, 0.2)), twin = hand_swinging(List.filled(19, 0.2))
  soft.set_full_swing(400)
  soft.follow(edit hand, 16.0)
  plain.follow(edit twin, 16.0)
  expect soft.state == :finished and soft.landings == plain.landings
  expect soft.landings.all(times => is_near(times[0], 3.8))
  expect soft.loudnesses.all(part => part.all(loudness => 46 <= loudness <= 53))
}

test "a slow figure follows a change later than a quick one" {
  var stage = Stage.new([even_part(100, 480, 16), even_part(650, 480, 16)])
  var hand = hand_swinging(List.filled(9, 0.4) + List.filled(10, 0.15))
  stage.set_full_swing(300)
  follow_to_beat(edit stage, edit hand, 11, 100, 100)
  expect is_near(stage.heard[10], 8.0)

  follow_to_beat(edit stage, edit hand, 20, 43, 56)
  expect stage.state == :finished
  for (part, loud_notes, time) in [(0, 8, 8.6), (1, 9, 9.2)] {
    expect stage.loudnesses[part][..loud_notes].all(loudness => loudness == 100)
    expect stage.loudnesses[part][loud_notes..].all(loudness => 43 <= loudness <= 56)
    expect is_near(stage.landings[part][loud_notes], time)
  }
}

// A note on each of nine beats, with these loudnesses in turn.
fn part_written_at(loudnesses: [Int]) -> Part {
  var part = even_part(200, 480, 9)
  for i, edit note in part.notes { note.loudness = loudnesses[i % loudnesses.size] }
  part
}

test "no part plays below its softest level, and it sounds as if it were written that way" {
  var soft = Stage.new([
    part_written_at([100, 7, 1]),
    Part { ..part_written_at([101]), softest_level: 60 },
    Part { ..part_written_at([127]), softest_level: 100 },
  ])

  var plain =
    Stage.new([part_written_at([20, 2, 1]), part_written_at([61]), part_written_at([127])])
  var hand = hand_swinging(List.filled(11, 0.1)), highest = [0, 0]
  soft.set_full_swing(1000)
  while seconds(soft.now) < 10.0 {
    reading = hand.reading(seconds(soft.now))
    soft.step(reading)
    plain.step(reading)
    for arm, height in soft.band.pose(0).arms { highest[arm] = max(highest[arm], height) }
  }

  expect soft.state == :finished and 9 <= soft.level <= 11
  expect soft.loudnesses == plain.loudnesses and soft.sound == plain.sound
  expect highest.all(height => 190 < height <= 200)
}

test "a stroke keeps the force that it was released with, while the full swing changes" {
  part = Part { ..even_part(650, 480, 8), softest_level: 30 }
  var stage = Stage.new([part]), plain = Stage.new([part])
  var hand = hand_swinging(List.filled(11, 0.2)), twin = hand_swinging(List.filled(11, 0.2))
  stage.set_full_swing(100)
  stage.follow(edit hand, 5.3)
  stage.set_full_swing(1000)
  stage.follow(edit hand, 5.58)
  plain.follow(edit twin, 5.58)

  // The second arm is finishing note 3, and the first has begun note 4.
  (arms, full) = (stage.band.pose(0).arms, plain.band.pose(0).arms)
  expect full[0] > 1 and full[1] > 1
  expect arms == [(full[0] * 30).ceil_div(100), full[1]]

  stage.follow(edit hand, 6.5)
  stage.set_full_swing(none)
  stage.follow(edit hand, 9.0)
  expect stage.loudnesses[0] == [100, 100, 100, 100, 30, 30, 100, 100]
  expect_times(stage.landings[0], times_from(3.8, 8, 0.6))
}

type GapMs = Int where 250 <= it <= 1200
type AnyHeightCm = Int where 0 <= it <= 60

// One swing of a hand, and the full swing that the designer sets as it begins.
data Gesture { gap_ms: GapMs, height: AnyHeightCm, full_swing: FullSwingMm? }

test "however the hand and the full swing change, only the notes' loudness and the arms' height do" (
  style: Style,
  softest: [Force; 3],
  gestures: [Gesture; 8],
) {
  var parts = trio(8)
  for i, edit part in parts { part.softest_level = softest[i] }

  // Three steady beats come first, so that every run releases some strokes.
  var stage = Stage.new(parts), plain = Stage.new(trio(8)), hand = Hand.new(Manner { style })
  gaps = [0.6, 0.6] + gestures.map(gesture => F64(gesture.gap_ms) / 1000.0)
  hand.add_phrase(1.2, gaps, [0.2, 0.2] + gestures.map(gesture => F64(gesture.height) / 100.0))
  for i, gesture in gestures {
    stage.set_full_swing(gesture.full_swing)
    while seconds(stage.now) < hand.beats()[i + 3] {
      reading = hand.reading(seconds(stage.now))
      stage.step(reading, 960)
      plain.step(reading, 960)
      expect stage.state == plain.state and stage.expected == plain.expected
      for part in 0..3 {
        (pose, full) = (stage.band.pose(part), plain.band.pose(part))
        for note in pose.played..pose.released {
          force = stage.forces[part][note]
          expect pose.arms[note % 2] == (full.arms[note % 2] * force).ceil_div(100)
        }
      }
    }
  }

  expect stage.releases == plain.releases and stage.landings == plain.landings
  expect stage.swings == plain.swings and not stage.releases[2].is_empty()
}

test "when the swings shrink from 35 to 10 cm, notes fall from full to the softest level" {
  var stage = Stage.new([Part { ..even_part(300, 480, 6), softest_level: 40 }]), hand = Hand.new()
  stage.set_full_swing(300)
  hand.add_phrase(1.0, List.filled(7, 0.5), List.filled(3, 0.35) + List.filled(4, 0.1))
  stage.follow(edit hand, 5.0)
  expect stage.loudnesses[0] == [100, 100, 100, 40, 40, 40]
}
