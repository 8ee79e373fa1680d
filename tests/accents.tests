import ../waving { Hand, Manner, Style }
import ./ranges { Noise, Tempo }
import ./stage { Stage, even_part, expect_trio_on_beats, trio }
import ./times { expect_times, times_from }

test "a smooth waltz of one big swing and two small ones keeps both figures on the beat" {
  var stage = Stage.new([even_part(60, 480, 16), even_part(650, 480, 16)]), hand = Hand.new()
  hand.add_phrase(2.0, List.filled(24, 1.0), List.filled_by(24, i => [0.3, 0.15, 0.15][i % 3]))
  stage.follow(edit hand, 20.0)
  for times in stage.landings { expect_times(times, times_from(4.0, 16, 1.0)) }
}

type AccentMm = Int where 150 <= it <= 300

test "among swings of 15 to 30 cm in any order, every note lands within 50 ms of a steady beat" (
  style: Style,
  tempo: Tempo,
  heights: [AccentMm; 12],
  noise: Noise,
  seed: u8,
) {
  hand = Hand.new(Manner { style, noise: F64(noise) }, seed)
  expect_trio_on_beats(hand, tempo, heights.map(mm => Int(mm)))
}

test "notes land on the beat through the greatest accent or the slightest, even in the count-in" {
  // At 70 a minute the bass has to release two beats ahead, which triples an error in the count-in.
  (small, big) = each((150, 300), (300, 150), (150, 180), (180, 150))
  heights: List<Int> = each([small, big], [small, big, big])
  expect_trio_on_beats(Hand.new(Manner { style: each(Style.all) }), each(60, 70, 130), heights)
}

test "notes land on the beat through a contrast of 15 to 40 cm" {
  heights: List<Int> = each([400, 150, 150], [150, 400])
  expect_trio_on_beats(Hand.new(Manner { style: each(Style.all) }), each(60, 70, 130), heights)
}

test "a smooth hand's contrast of 10 to 40 cm puts notes up to 0.25 s off, as README.md warns" {
  var stage = Stage.new(trio(16)), hand = Hand.new()
  hand.add_phrase(2.0, List.filled(20, 1.0), List.filled_by(20, i => [0.4, 0.1, 0.1, 0.1][i % 4]))
  stage.follow(edit hand, 22.0)
  expect stage.state == :finished and 0.05 < stage.worst_error(hand.beats()[2..]) < 0.25
}
