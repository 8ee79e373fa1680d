import ./motions { Forearm, Sensor }
import ./ranges { Degrees, Noise, Tempo }
import ./stage { Stage, soloist }

// The soloist, after a forearm has beaten 19 times for it.
fn soloist_following(arm: Forearm, take sensor: Sensor = Sensor {}) -> Stage {
  var stage = Stage.new(soloist())
  stage.set_full_swing(200)
  sensor.play(edit stage, 2.0 + 18.5 * arm.period, time => arm.at(time))
  stage
}

fn from_fifth_size(stage: Stage) -> List<Int> {
  sizes = stage.swings.filter_map(swing => swing)
  expect sizes.size >= 16
  copy sizes[4..]
}

test "a wide swing from the elbow plays loud, and no softer than one half as wide" {
  wide = soloist_following(Forearm { centre: -30.0, arc: 0.4, period: 0.5 })
  narrow = soloist_following(Forearm { centre: -30.0, arc: 0.2, period: 0.5 })
  for note in 4..16 {
    expect wide.loudnesses[0][note] >= max(80, narrow.loudnesses[0][note])
  }
}

test "a level forearm's quick, wide swing measures half its rise, and more than one half as wide" {
  period = 60.0 / 130.0
  wide = from_fifth_size(soloist_following(Forearm { centre: 0.0, arc: 0.4, period }))
  narrow = from_fifth_size(soloist_following(Forearm { centre: 0.0, arc: 0.2, period }))
  for mm in wide { expect mm >= 186 and narrow.all(smaller => smaller < mm) }
}

type Centre = Int where -30 <= it <= 30
type NarrowMm = Int where 100 <= it <= 200

// Takes the narrower of two arcs, and tries the other at twice its width.
fn expect_wider_is_louder(centre: Centre, arc: NarrowMm, tempo: Tempo, sensor: Sensor) {
  narrow = Forearm { centre: F64(centre), arc: F64(arc) / 1000.0, period: 60.0 / F64(tempo) }
  wide = Forearm { ..narrow, arc: 2.0 * narrow.arc }
  (soft, loud) = (soloist_following(narrow, sensor), soloist_following(wide, sensor))
  for (arm, stage) in [(narrow, soft), (wide, loud)] {
    for mm in from_fifth_size(stage) { expect 0.5 <= F64(mm) / arm.rise_mm() <= 1.8 }
  }

  for mm in from_fifth_size(loud) { expect from_fifth_size(soft).all(smaller => smaller < mm) }
  for note, loudness in soft.loudnesses[0] { expect loud.loudnesses[0][note] >= loudness }
}

test "from the elbow, a size is 0.5 to 1.8 of the rise, and twice as wide never plays softer" (
  centre: Centre,
  arc: NarrowMm,
  tempo: Tempo,
  noise: Noise,
  turn: Degrees,
  seed: u8,
) {
  expect_wider_is_louder(centre, arc, tempo, Sensor.new(noise, turn, seed))
}

test "from the elbow, sizes and loudness hold at the limits of the angle, the arc and the tempo" {
  expect_wider_is_louder(each(-30, 0, 30), each(100, 200), each(60, 130), Sensor.new(40, 0, 1))
}
