import ../waving { Hand, Manner, Style }
import ./stage { Stage, trio }

// A hand that beats 24 times from 2 s, with one beat moved by `shift`.
fn hand_with_odd_beat(style: Style, period: F64, beat: Int, shift: F64, seed: u64 = 1) -> Hand {
  var hand = Hand.new(Manner { style }, seed), gaps = List.filled(23, period)
  gaps[beat - 1] += shift
  gaps[beat] -= shift
  hand.add_phrase(2.0, gaps)
  hand
}

fn expects_beat_at(stage: Stage, time: F64) -> Bool {
  stage.expected is some(expected) and (expected - time).abs() < 0.03
}

test "one early beat moves the band's beat, and it's soon back on the hand's" {
  var stage = Stage.new(trio(16)), hand = hand_with_odd_beat(each(Style.all), 0.6, 9, -0.18)
  stage.follow(edit hand, 7.6)
  early = stage
  stage.follow(edit hand, 16.0)
  expect (stage.landings[2][15] - 12.8).abs() < 0.03
  expect stage.worst_error(hand.beats()[13..], first: 10) < 0.03
  expect expects_beat_at(early, 7.82)
}
