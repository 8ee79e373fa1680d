// The stage checks the level against a plain version at every step.

import ../clockwork { FullSwingMm }
import ../waving { Hand, Manner }
import ./stage { Stage, drop_arm, even_part, seconds, trio }

// A smooth hand that beats every 0.6 s from 2 s, with a swing of each height between the beats.
fn hand_swinging(heights: [F64]) -> Hand {
  var hand = Hand.new()
  hand.add_phrase(2.0, List.filled(heights.size, 0.6), heights)
  hand
}

// Follows the hand, and expects a level from `low` to `high` until the band notices its nth beat.
fn follow_to_beat(edit stage: Stage, edit hand: Hand, n: Int, low: Int, high: Int) {
  while stage.heard.size < n {
    expect low <= stage.level <= high and seconds(stage.now) < 30.0
    stage.step(hand.reading(seconds(stage.now)))
  }
}

test "the level is 100 until the second beat is noticed, and then follows the swings" {
  var stage = Stage.new(trio(8)), hand = hand_swinging(List.filled(11, 0.2))
  stage.set_full_swing(400)
  follow_to_beat(edit stage, edit hand, 2, 100, 100)
  follow_to_beat(edit stage, edit hand, 12, 46, 53)
}

test "a full swing that's set, changed or removed applies from the next reading" {
  var stage = Stage.new(trio(8)), hand = hand_swinging([0.2, 0.2])
  stage.follow(edit hand, 5.0)
  expect stage.level == 100

  changes: List<(FullSwingMm?, Int, Int)> = [
    (400, 46, 53),
    (1000, 18, 21),
    (50, 100, 100),
    (400, 46, 53),
    (none, 100, 100),
  ]
  for (mm, low, high) in changes {
    stage.set_full_swing(mm)
    stage.step(hand.reading(seconds(stage.now)))
    expect low <= stage.level <= high
  }
}

test "the level is kept through a stop, a dropped arm and the first beat of a count-in" {
  var stage = Stage.new([even_part(100, 480, 16)]), hand = Hand.new()
  stage.set_full_swing(350)
  hand.add_phrase(2.0, List.filled(7, 1.0))
  hand.add_phrase(14.0, List.filled(12, 0.6), List.filled(12, 0.4))
  stage.follow(edit hand, 10.1)
  level = stage.level
  expect 50 <= level <= 64

  drop_arm(edit stage, edit hand, 0.4, 0.6)
  follow_to_beat(edit stage, edit hand, 11, level, level)
  expect stage.swings[8..10] == [none, none] and 10.1 < stage.heard[8] < 10.77
  expect (stage.heard[10] - 14.6).abs() < 0.07
  follow_to_beat(edit stage, edit hand, 22, 100, 100)
}

test "a full swing is from 50 to 1000 mm" {
  expect FullSwingMm.of(50) == 50 and FullSwingMm.of(1000) == 1000
  expect FullSwingMm.of(49) is none and FullSwingMm.of(1001) is none
}
