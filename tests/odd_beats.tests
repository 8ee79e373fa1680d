import ../waving { Hand, Manner, Style }
import ./ranges { HeightMm, Noise, Tempo }
import ./stage { Stage, soloist, trio }

// A hand that beats 24 times from 2 s, with one beat moved by `shift`.
fn hand_with_odd_beat(manner: Manner, period: F64, beat: Int, shift: F64, seed: u64 = 1) -> Hand {
  var hand = Hand.new(manner, seed), gaps = List.filled(23, period)
  gaps[beat - 1] += shift
  gaps[beat] -= shift
  hand.add_phrase(2.0, gaps)
  hand
}

fn expects_beat_at(stage: Stage, time: F64) -> Bool {
  stage.expected is some(expected) and (expected - time).abs() < 0.03
}

test "one early beat moves the band's beat, and it's soon back on the hand's" {
  var stage = Stage.new(trio(16))
  var hand = hand_with_odd_beat(Manner { style: each(Style.all) }, 0.6, 9, -0.18)
  stage.follow(edit hand, 7.6)
  expect expects_beat_at(stage, 7.82)

  stage.follow(edit hand, 16.0)
  expect (stage.landings[2][15] - 12.8).abs() < 0.03
  expect stage.worst_error(hand.beats()[13..], first: 10) < 0.03
}

test "one late beat moves the band's beat, and it's soon back on the hand's" {
  var stage = Stage.new(trio(16))
  var hand = hand_with_odd_beat(Manner { style: each(Style.all) }, 0.6, 9, 0.18)
  stage.follow(edit hand, 7.85)
  expect stage.state == :following and expects_beat_at(stage, 8.18)

  stage.follow(edit hand, 16.0)
  expect (stage.landings[2][15] - 12.8).abs() < 0.03
  expect stage.worst_error(hand.beats()[13..], first: 10) < 0.03
}

test "one odd beat doesn't stop the band for a small bounce, or with a quiet sensor" {
  (height, noise) = each((0.15, 40.0), (0.2, 2.0))
  var stage = Stage.new(trio(16))
  var hand = hand_with_odd_beat(Manner { style: :bouncing, height, noise }, 1.0, 9, each(0.3, -0.3))
  stage.follow(edit hand, 23.0)
  expect stage.state == :finished and (stage.landings[2][15] - 19.0).abs() < 0.05
}

test "a much faster or slower tempo is taken at its second beat" {
  (style, period, looks, end) = each(
    (Style.bouncing, 0.42, [(6.8, 7.22), (7.2, 7.46)], 10.4),
    (:smooth, 0.8, [(7.3, 7.6), (8.1, 8.6)], 14.2),
  )

  var stage = Stage.new(soloist()), hand = Hand.new(Manner { style })
  hand.add_phrase(2.0, List.filled(7, 0.6) + List.filled(12, period))
  for (time, next_beat) in looks {
    stage.follow(edit hand, time)
    expect stage.state == :following and expects_beat_at(stage, next_beat)
  }

  stage.follow(edit hand, 16.0)
  expect (stage.landings[0][15] - end).abs() < 0.03
}

test "a doubled tempo is caught at its third beat" {
  var stage = Stage.new(soloist()), hand = Hand.new(Manner { style: :bouncing })
  hand.add_phrase(2.0, List.filled(5, 1.0) + List.filled(8, 0.5))
  for (time, next_beat) in [(8.75, 9.0), (9.25, 9.5)] {
    stage.follow(edit hand, time)
    expect expects_beat_at(stage, next_beat)
  }
}

type Shift = Int where -30 <= it <= 30

// The first two beats are the count-in, which has no tempo to be off from.
type OddBeat = Int where 2 <= it <= 12

fn expect_no_beat_lost(manner: Manner, tempo: Tempo, percent: Shift, beat: OddBeat, seed: u64) {
  period = 60.0 / F64(tempo)
  var stage = Stage.new(trio(16))
  var hand = hand_with_odd_beat(manner, period, beat, period * F64(percent) / 100.0, seed)
  stage.follow(edit hand, 2.0 + 21.0 * period)
  expect stage.state == :finished

  // The score's last beat is played 15 of the hand's beats after its first.
  start =
    hand.beats().find_min_by(time => (time - stage.landings[0][0]).abs()) else panic("no beats")
  expect stage.worst_error(hand.beats()[start + 15..], first: 15) < period / 10.0
}

test "among steady beats, one that's up to 30% early or late costs the trio no beat" (
  style: Style,
  height: HeightMm,
  noise: Noise,
  tempo: Tempo,
  percent: Shift,
  beat: OddBeat,
  seed: u8,
) {
  manner = Manner { style, height: F64(height) / 1000.0, noise: F64(noise) }
  expect_no_beat_lost(manner, tempo, percent, beat, seed)
}

test "an odd beat costs no beat at 30% of a period off, or on either side of a quarter" {
  percent = each(-30, -26, -24, 24, 26, 30)
  expect_no_beat_lost(Manner { style: each(Style.all) }, each(60, 100, 130), percent, each(2, 9), 1)
}

test "an odd beat from the gentlest hand costs no beat, whatever the noise" {
  manner = Manner { style: each(:smooth, :bouncing), height: 0.15, noise: each(0.0, 10.0, 40.0) }
  expect_no_beat_lost(manner, 60, each(-30, 30), each(2, 9), each(1, 2))
}
