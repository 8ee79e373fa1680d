import ../waving { Hand, Manner, Style }
import ./stage { Stage, even_part, trio }
import ./times { expect_times, times_from }

test "a smooth waltz of one big swing and two small ones keeps both figures on the beat" {
  var stage = Stage.new([even_part(60, 480, 16), even_part(650, 480, 16)]), hand = Hand.new()
  hand.add_phrase(2.0, List.filled(24, 1.0), List.filled_by(24, i => [0.3, 0.15, 0.15][i % 3]))
  stage.follow(edit hand, 20.0)
  for times in stage.landings { expect_times(times, times_from(4.0, 16, 1.0)) }
}

type Tempo = Int where 60 <= it <= 130
type HeightMm = Int where 150 <= it <= 300
type Noise = Int where 0 <= it <= 40

// The hand goes through its heights over and over.
fn expect_on_beat(manner: Manner, tempo: Tempo, heights_mm: [Int], seed: u64 = 1) {
  period = 60.0 / F64(tempo)
  var stage = Stage.new(trio(8)), hand = Hand.new(manner, seed)
  heights = List.filled_by(12, i => F64(heights_mm[i % heights_mm.size]) / 1000.0)
  hand.add_phrase(2.0, List.filled(12, period), heights)
  stage.follow(edit hand, 2.0 + 12.5 * period)
  stage.expect_on_beats(hand.beats())
}

test "among swings of 15 to 30 cm in any order, every note lands within 50 ms of a steady beat" (
  style: Style,
  tempo: Tempo,
  heights: [HeightMm; 12],
  noise: Noise,
  seed: u8,
) {
  expect_on_beat(Manner { style, noise: F64(noise) }, tempo, heights.map(mm => Int(mm)), seed)
}

test "that holds for the greatest contrast, and for one that's barely felt, in the count-in too" {
  // At 70 a minute the bass has to release two beats ahead, which triples an error in the count-in.
  (small, big) = each((150, 300), (300, 150), (150, 180), (180, 150))
  heights: List<Int> = each([small, big], [small, big, big])
  expect_on_beat(Manner { style: each(Style.all) }, each(60, 70, 130), heights)
}

test "a contrast of 15 to 40 cm is followed as well" {
  heights: List<Int> = each([400, 150, 150], [150, 400])
  expect_on_beat(Manner { style: each(Style.all) }, each(60, 70, 130), heights)
}

test "a smooth hand's contrast of 10 to 40 cm puts notes up to 0.25 s off, as README.md warns" {
  var stage = Stage.new(trio(16)), hand = Hand.new()
  hand.add_phrase(2.0, List.filled(20, 1.0), List.filled_by(20, i => [0.4, 0.1, 0.1, 0.1][i % 4]))
  stage.follow(edit hand, 22.0)
  expect stage.state == :finished and 0.05 < stage.worst_error(hand.beats()[2..]) < 0.25
}
