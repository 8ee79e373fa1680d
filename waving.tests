import sim
import tasks

// Follows the hand's acceleration from rest, and returns how far it has risen by a time.
fn risen_by(hand: Hand, time: F64) -> F64 {
  step = 0.00001
  var now = step / 2.0, speed = 0.0, height = 0.0
  while now < time {
    speed += hand.acceleration(now) * step
    height += speed * step
    now += step
  }

  height
}

test "the hand falls from the first height, rises to each in turn, and ends at the last" {
  var hand = Hand.new(Manner { style: each(:smooth, :flicking) })
  hand.add_phrase(0.5, [0.6, 0.4, 0.8], [0.3, 0.1, 0.4])
  for beat in hand.beats() { expect (risen_by(hand, beat) + 0.3).abs() < 0.001 }
  for (time, height) in [(0.8, 0.3), (1.3, 0.1), (1.9, 0.4), (3.0, 0.4)] {
    expect (risen_by(hand, time) + 0.3 - height).abs() < 0.001
  }
}

test "a phrase with no heights has the manner's" {
  manner = Manner { style: each(Style.all), height: 0.3 }
  var plain = Hand.new(manner), given = Hand.new(Manner { ..manner, height: 0.1 })
  plain.add_phrase(0.5, [0.6, 0.4])
  given.add_phrase(0.5, [0.6, 0.4], [0.3, 0.3])
  for i in 0..400 {
    expect plain.reading(F64(i) / 200.0) == given.reading(F64(i) / 200.0)
  }
}

// Adds a phrase after eight gaps of 0.4 s from 2 s, whose last rise ends at 5.4 s.
fn beats_with_phrase(start: F64, gaps: [F64]) -> Size {
  var hand = Hand.new()
  hand.add_phrase(2.0, List.filled(8, 0.4))
  hand.add_phrase(start, gaps)
  hand.beats().size
}

test "a phrase may begin just after the one before it ends" {
  expect beats_with_phrase(5.600001, [0.4]) == 11
}

test "a phrase with a gap of 0 panics, and so does one that overlaps the last or comes before it" {
  sim.allow_panics(1)
  (start, gap) = each((9.0, 0.0), (5.5, 0.4), (0.5, 0.4))
  expect tasks.isolated(() => beats_with_phrase(start, [0.4, gap])) fails tasks.StopReport {
    reason: :panic,
    ..,
  }
}

test "a phrase that joins the last exactly can panic, as README.md warns" {
  sim.allow_panics(1)
  expect tasks.isolated(() => beats_with_phrase(5.6, [0.4])) fails tasks.StopReport {
    reason: :panic,
    ..,
  }
}
