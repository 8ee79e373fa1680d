import ../waving { Style }
import ./motions { Sensor, acceleration_of, along_line, exact }
import ./ranges { Degrees, Noise, Slant, WideMm }
import ./stage { Stage, expect_trio_on_beats, soloist }
import ./times { expect_times, seconds }

test "a bouncing hand at a slant gets every beat played, with one bigger swing to the bar" {
  (slant, period) = (each(30.0, 45.0), 60.0 / 140.0)
  var stage = Stage.new(soloist()), hand = exact(:bouncing), sensor = Sensor {}
  hand.add_phrase(
    2.0,
    List.filled(23, period),
    List.filled_by(23, i => [0.3, 0.3, 0.3, 0.38][i % 4]),
  )
  for now in 1..=2000 {
    sensor.follow(edit stage, edit hand, F64(now) / 200.0, slant)
    expect seconds(stage.now) < 2.8 or stage.state != :waiting
  }

  expect_times(stage.landings[0], hand.beats()[2..18])
}

type SlantTempo = Int where 80 <= it <= 140

fn expect_on_slant(
  style: Style,
  slant: Slant,
  tempo: SlantTempo,
  heights_mm: [Int],
  take sensor: Sensor,
) {
  expect_trio_on_beats(exact(style), tempo, heights_mm, (edit hand, time) => {
    sensor.read(along_line(acceleration_of(edit hand, time), F64(slant)))
  })
}

test "along a line up to 45° from upright, swings of 20 to 40 cm get every beat played on time" (
  style: Style,
  slant: Slant,
  tempo: SlantTempo,
  heights: [WideMm; 12],
  noise: Noise,
  turn: Degrees,
  seed: u8,
) {
  expect_on_slant(style, slant, tempo, heights.map(mm => Int(mm)), Sensor.new(noise, turn, seed))
}

test "a slanted bounce that feels like 1 g in flight is played on time after a smaller one" {
  // At 140 a minute, these heights pull down at 1.2 to 1.8 g.
  heights: List<Int> = [200, each(280, 310, 340, 370, 400)]
  expect_on_slant(:bouncing, each(25, 35, 45), 140, heights, Sensor.new(each(0, 40), 0, 1))
}
