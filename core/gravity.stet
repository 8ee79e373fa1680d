// Which way is up in the middle of a swing? It's the readings' slow average, so the baton can be
// held at any angle, and never has to rest. The price is that it takes seconds to follow a turn of
// the wrist, so nothing that judges a rest can rely on it.

import ./acceleration { Acceleration, Capped, Reading, hardest, one_g }
import ./arithmetic { Filtered, approach, square_root, unit }
import ./samples { Span, per_ms }

// The average's time constant.
const gravity_time = 1500 * per_ms

// With less upward acceleration than this, a reading of 1 g is about 78° or more from up.
pub const turned_away = -800

pub type Gravity { average: [Filtered; 3] = [0; 3] }

pub fn Gravity.new() -> Gravity { Gravity {} }

// Starts again from what the baton is known to feel at rest.
pub fn Gravity.reset(edit self, at_rest: [Capped; 3]) {
  @average = [at_rest[0] * unit, at_rest[1] * unit, at_rest[2] * unit]
}

// Adds a reading to the average, and returns its upward acceleration.
pub fn Gravity.upward(edit self, reading: Reading, span: Span) -> Acceleration {
  @average[0] = approach(@average[0], Int(reading.x) * unit, span, gravity_time)
  @average[1] = approach(@average[1], Int(reading.y) * unit, span, gravity_time)
  @average[2] = approach(@average[2], Int(reading.z) * unit, span, gravity_time)

  (x, y, z) = (@average[0] / 256, @average[1] / 256, @average[2] / 256)
  length = square_root(x * x + y * y + z * z)
  if length == 0 { return 0 }  // Nothing says which way is up yet.

  along = (x * reading.x + y * reading.y + z * reading.z) / length
  (along - one_g).clamp(-hardest, hardest)
}
