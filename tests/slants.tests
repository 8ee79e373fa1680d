import ./motions { Sensor, acceleration_of, along_line, exact }
import ./stage { Stage, even_part, seconds }

test "a bouncing hand at a slant gets every beat played, with one bigger swing to the bar" {
  (slant, period) = (each(30.0, 45.0), 60.0 / 140.0)
  var stage = Stage.new([even_part(100, 480, 16)]), hand = exact(:bouncing), sensor = Sensor {}
  hand.add_phrase(
    2.0,
    List.filled(23, period),
    List.filled_by(23, i => [0.3, 0.3, 0.3, 0.38][i % 4]),
  )
  for now in 1..=2000 {
    sensor.play(
      edit stage,
      F64(now) / 200.0,
      time => along_line(acceleration_of(edit hand, time), slant),
    )
    expect seconds(stage.now) < 2.8 or stage.state != :waiting
  }

  expect stage.landings[0].size == 16
  for i, time in stage.landings[0] { expect (time - hand.beats()[2 + i]).abs() < 0.05 }
}
