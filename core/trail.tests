import math { pi }

// Part of a swing: it rises `metres`, or falls if that's negative, along half a cosine.
data Segment { metres: F64, ms: Int }

fn move(metres: F64, ms: Int) -> Segment { Segment { metres, ms } }

// Upward, in metres per second.
fn speed_at(moves: [Segment], time: Int) -> F64 {
  var start = 0
  for part in moves {
    length = part.ms * 48
    if time < start + length {
      top_speed = part.metres * pi / 2.0 / (F64(part.ms) / 1000.0)
      return top_speed * (pi * F64(time - start) / F64(length)).sin()
    }

    start += length
  }

  0.0
}

// Makes the moves between a fall and a rise, and measures them `delay_ms` later.
fn size_of(moves: [Segment], span: Span = 240, delay_ms: Int = 100) -> Int {
  all = [move(0.0, 5003), move(-0.2, 300)] + moves + [move(0.2, 300)]
  start = 5303 * 48
  end = start + moves.sum(part => part.ms * 48)
  var trail = Trail.new(), now = 0
  while now < end + delay_ms * 48 {
    upward = (speed_at(all, now + span) - speed_at(all, now)) / F64(span) * 48_000.0 / 0.00981
    trail.add(upward.round().to_int(-hardest, hardest) else panic("too hard"), span)
    now += span
  }

  trail.swing_mm(now - start, now - end, last_gap: none)
}

test "a swing is measured to 3%, however slow it is, or late, or cut up into readings" {
  half = each(200, 500, 1200)
  size = size_of([move(0.3, half), move(-0.3, half)], each(12, 240, 333, 960), each(0, 1300, 2380))
  expect (size - 300).abs() <= 9
}

test "a slow rise and a quick fall measure their height, and so does the reverse" {
  (rise, fall) = each((700, 300), (800, 200), (200, 800))
  expect (size_of([move(0.3, rise), move(-0.3, fall)]) - 300).abs() <= 15
}

test "a rise and a fall that differ measure about their mean, with or without a rest between" {
  (rise, fall) = each((0.4, 0.2), (0.1, 0.4))
  (ms, rest) = each((300, 0), (130, 740))
  size = size_of([move(rise, ms), move(0.0, rest), move(-fall, ms)])
  expect (F64(size) - 500.0 * (rise + fall)).abs() <= 15.0
}

test "a swing in two humps measures the higher" {
  (first, second) = each((0.3, 0.3), (0.3, 0.1), (0.1, 0.3))
  size = size_of([move(first, 200), move(-first, 200), move(second, 200), move(-second, 200)])
  expect (size - 300).abs() <= 9
}

test "a baton that only rests or sinks between two beats measures 0" {
  expect size_of([move(0.0, 600)]) == 0
  expect size_of([move(-0.2, 300), move(0.2, 300)]) == 0
}

// Measures the second of two swings of 30 cm, with `bias` added to every reading.
fn biased_size(first_ms: Int, second_ms: Int, bias: Int) -> Int {
  swings = [first_ms, second_ms].flat_map(ms => [move(0.3, ms / 2), move(-0.3, ms / 2)])
  all = [move(-0.3, 300)] + swings + [move(0.3, 300)]
  var trail = Trail.new(), now = 0
  while now < (400 + first_ms + second_ms) * 48 {
    upward = (speed_at(all, now + 240) - speed_at(all, now)) * 200.0 / 0.00981
    trail.add((upward.round().to_int(-16_000, 16_000) else panic("too hard")) + bias, 240)
    now += 240
  }

  trail.swing_mm((100 + second_ms) * 48, 100 * 48, first_ms * 48)
}

test "of a steady false acceleration, no more than 0.06 g counts toward a size" {
  (first, second, sign) = (each(400, 2400), each(460, 1000), each(-1, 1))
  limit = biased_size(first, second, sign * 60)
  expect (biased_size(first, second, sign * each(200, 1000)) - limit).abs() <= 1
  expect (biased_size(first, second, 0) - 300).abs() <= 9
}
