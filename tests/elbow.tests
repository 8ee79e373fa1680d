import ./motions { Forearm, Sensor }
import ./stage { Stage, even_part }

// The soloist, after a forearm has beaten 19 times for it.
fn soloist_following(arm: Forearm, take sensor: Sensor = Sensor {}) -> Stage {
  var stage = Stage.new([even_part(100, 480, 16)])
  stage.set_full_swing(200)
  sensor.play(edit stage, 2.0 + 18.5 * arm.period, time => arm.at(time))
  stage
}

fn from_fifth_size(stage: Stage) -> List<Int> {
  sizes = stage.swings.filter_map(swing => swing)
  expect sizes.size >= 16
  copy sizes[4..]
}

test "a wide swing from the elbow plays loud, and no softer than one half as wide" {
  wide = soloist_following(Forearm { centre: -30.0, arc: 0.4, period: 0.5 })
  narrow = soloist_following(Forearm { centre: -30.0, arc: 0.2, period: 0.5 })
  for note in 4..16 {
    expect wide.loudnesses[0][note] >= max(80, narrow.loudnesses[0][note])
  }
}

test "a level forearm's quick, wide swing measures half its rise, and more than one half as wide" {
  period = 60.0 / 130.0
  wide = from_fifth_size(soloist_following(Forearm { centre: 0.0, arc: 0.4, period }))
  narrow = from_fifth_size(soloist_following(Forearm { centre: 0.0, arc: 0.2, period }))
  for mm in wide { expect mm >= 186 and narrow.all(smaller => smaller < mm) }
}
