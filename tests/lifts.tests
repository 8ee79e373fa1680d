import ./motions { Lift, Sensor, acceleration_of, along_line, exact }
import ./stage { Stage, trio }

test "after a stop, a lift and one swing are one beat, and release nothing" {
  var stage = Stage.new(trio(16)), hand = exact(:smooth), sensor = Sensor.new(each(0, 40), 0, 1)
  lift = Lift { start: each(5.8, 6.0, 6.3) }
  hand.add_phrase(2.0, List.filled(5, 0.6))
  sensor.play(edit stage, 5.7, time => along_line(acceleration_of(edit hand, time)))
  expect stage.state == :waiting and stage.heard.size == 6

  // The swing is the first of a phrase, which is cut short.
  releases = stage.releases
  hand.add_phrase(7.8, [0.6])
  sensor.play(edit stage, 12.0, time => {
    swing = if time < 8.1 { acceleration_of(edit hand, time) } else { 0.0 }
    along_line(lift.acceleration(time) + swing)
  })

  expect stage.heard.size == 7 and (stage.heard[6] - 7.8).abs() < 0.05
  expect stage.releases == releases
}

test "three lifts don't start a new band" {
  var stage = Stage.new(trio(16)), sensor = Sensor.new(each(0, 40), 0, 1)
  lifts = [2.0, 3.0, 4.0].map(start => Lift { start })
  sensor.play(edit stage, 8.0, time => along_line(lifts.map(lift => lift.acceleration(time)).sum()))
  expect stage.heard.is_empty() and stage.releases.all(times => times.is_empty())
}
