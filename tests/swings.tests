import ../waving { Hand, Manner, Style }
import ./motions { Sensor, exact }
import ./ranges { Degrees, HeightMm, Tempo }
import ./stage { Stage }

// Returns what a band reports with each of a hand's beats.
fn swings_of(take hand: Hand) -> List<Int?> {
  var stage = Stage.new([])
  stage.follow(edit hand, (hand.beats().last() else panic("no beats")) + 1.0)
  stage.swings
}

fn expect_steady_sizes(
  manner: Manner,
  tempo: Int,
  low: Int,
  high: Int,
  start: F64 = 2.0,
  seed: u64 = 1,
) {
  var hand = Hand.new(manner, seed)
  hand.add_phrase(start, List.filled(8, 60.0 / F64(tempo)))
  swings = swings_of(hand)
  expect swings.size == 9 and swings[0] is none
  for swing in swings[1..] { expect swing is some(mm) and low <= mm <= high }
}

test "the first beat has no size, and each later one has its swing's" {
  expect_steady_sizes(Manner {}, 100, 185, 215)
}

test "a size is a distance, whatever the style and the tempo" {
  expect_steady_sizes(Manner { style: each(Style.all), height: 0.3 }, each(60, 130), 240, 360)
}

test "a steady swing's size is right to within 15% plus 15 mm" (
  style: Style,
  tempo: Tempo,
  height: HeightMm,
  tilt: Degrees,
  seed: u8,
) {
  // The ends of the ranges are the hardest, and are seldom drawn together.
  (per_minute, mm) = each((tempo, height), (60, 150), (130, 400))
  manner = Manner { style, height: F64(mm) / 1000.0, tilt: F64(tilt).to_radians() }
  slack = mm * 15 / 100 + 15
  expect_steady_sizes(manner, per_minute, mm - slack, mm + slack, 2.0 + F64(seed) / 10_000.0, seed)
}

test "each size is that of the swing just before its beat" {
  var hand = Hand.new(Manner { style: each(Style.all) })
  heights = [0.2, 0.4, 0.3, 0.15, 0.35, 0.2]
  hand.add_phrase(2.0, List.filled(6, 0.6), heights)
  swings = swings_of(hand)
  expect swings.size == 7
  for i, height in heights {
    expect swings[i + 1] is some(mm) and (F64(mm) - 1000.0 * height).abs() <= 150.0 * height + 15.0
  }
}

test "an ignored beat gives no size, and doesn't split a swing" {
  var hand = Hand.new()
  (before, after) = each((0.3, 0.15), (0.15, 0.3))
  hand.add_phrase(2.0, [0.8, 0.8, 0.4, 0.4, 0.8], [0.2, 0.2, before, after, 0.2])
  swings = swings_of(hand)
  expect swings.size == 5
  expect swings[3] is some(mm) and 270 <= mm <= 330
}

test "the first beat after a stop has no size, however short the stop" {
  var hand = Hand.new()
  hand.add_phrase(2.0, [0.6, 0.6])
  hand.add_phrase(each(4.2, 5.0, 9.0), [0.6, 0.6])
  expect swings_of(hand).map(swing => swing is none) == [true, false, false, true, false, false]
}

test "the smallest swings that README.md gives are heard, and half of one isn't, unless it's a flick" {
  (style, period, height) = each(
    (Style.smooth, 1.0, 0.09),
    (:bouncing, 1.0, 0.09),
    (:flicking, 1.0, 0.01),
    (:smooth, 0.6, 0.04),
    (:bouncing, 0.6, 0.04),
    (:flicking, 0.6, 0.01),
  )

  for (size, is_heard) in [(height, true), (height / 2.0, false)] {
    if style is :flicking and not is_heard { continue }
    var hand = Hand.new(Manner { style, height: size })
    hand.add_phrase(2.0, List.filled(8, period))
    expect (swings_of(hand).count(swing => swing is not none) == 8) == is_heard
  }
}

test "a sensor that reads high makes swings smaller, and one that reads low makes them bigger" {
  (period, scale, expected) =
    each((1.0, 1.05, 150), (1.0, 0.95, 250), (0.6, 1.05, 187), (0.6, 0.95, 212))
  var stage = Stage.new([]), hand = exact(:smooth), sensor = Sensor { noise: 40.0, scale }
  hand.add_phrase(2.0, List.filled(8, period))
  sensor.follow(edit stage, edit hand, 11.0)
  expect stage.swings.size == 9
  for swing in stage.swings[1..] { expect swing is some(mm) and (mm - expected).abs() <= 12 }
}
