// Finds beats in an accelerometer's readings. A beat is the bottom of a swing, which the sensor
// feels as a dip as the baton starts down, and then a push as it turns back up. The beat's time is
// found from the centre of the push, which noise moves far less than it does the highest point.

import ./acceleration {
  Acceleration, Capped, Reading, calm, clear_dip, hardest, one_g, strongest, tremble,
}
import ./arithmetic { Filtered, approach, square_root, unit }
import ./push { PushFinder }
import ./rest { RestTimer }
import ./samples { Span, per_ms }
import ./smoother { Smoothed, Smoother, smoothing_delay }
import ./timing { Timing }

// A baton is sinking below a seventh of the last swing's dip, within these limits. A late swing can
// be under a third as strong as an early one before it, and is sinking all the same.
const clearly_sinking = -60
const barely_sinking = -42

// Below this, a reading of 1 g is about 78° or more from what has been up.
const turned_away = -800

// The filters' time constants.
const gravity_time = 1500 * per_ms
const noise_time = 1000 * per_ms

pub type Detector {
  recent: [Reading; 2] = [Reading { x: 0, y: 0, z: 0 }; 2],
  gravity: [Filtered; 3] = [0; 3],
  // The latest reading's upward acceleration, before any smoothing.
  pub readonly acceleration: Acceleration = 0,
  // Beats are found in the upward acceleration, and rests in the motion in any direction.
  rise: Smoother,
  motion: Smoother,
  pushes: PushFinder,
  timing: Timing,
  // The sensor's noise, as a standard deviation.
  noise: Smoothed = 0,
  rest: RestTimer,
  // The lightest that the baton has felt since the latest beat.
  deepest_dip: Capped = 0,
  sinking_level: Capped = clearly_sinking,
}

pub fn Detector.new() -> Detector {
  Detector {
    rise: Smoother.new(),
    motion: Smoother.new(),
    pushes: PushFinder.new(),
    timing: Timing.new(),
    rest: RestTimer.new(),
  }
}

// Whether the latest readings show no more than a hand's tremble.
pub fn Detector.is_still(self) -> Bool { @motion.value().abs() <= tremble }

// Whether the baton feels light, as it does all through a fall that's too gentle to show as motion.
pub fn Detector.is_sinking(self) -> Bool { @motion.value() < @sinking_level }

// Takes a reading, and the time until the next. If a beat has just ended, returns how long ago it
// fell.
pub fn Detector.read(edit self, reading: Reading, span: Span) -> Int? {
  claim if result is some(delay) { 0 <= delay <= 1300 * per_ms }

  @measure_noise(reading, span)
  felt = @drop_glitch(reading)
  @rest.add(felt, span)

  // If the baton was turned over before its rest, the end of a lift would feel like a push.
  if @rest.is_being_lifted() and @rise.value() < turned_away {
    up = @rest.calm_reading
    @gravity = [up[0] * unit, up[1] * unit, up[2] * unit]
  }

  @acceleration = @upward(felt, span)
  upward = @acceleration.clamp(-strongest, strongest)
  @motion.add(motion_in(felt, upward), span)
  @rise.add(upward, span)
  level = @rise.value()
  @timing.add(level, span)
  @deepest_dip = min(@deepest_dip, level)

  push = try @pushes.add(level, @is_dipping(), @rest.time, span)
  if push.is_lift() {
    @rest.end_lift()
    return none
  }

  @rest.end_beat()
  @pushes.end_beat(push)
  @sinking_level = (replace(edit @deepest_dip, 0) / 7).clamp(clearly_sinking, barely_sinking)

  // The median delays the signal by one reading.
  @timing.place_beat(push, @noise / unit, span) + span + smoothing_delay
}

// A slow bounce's dip is very gentle. It counts if the baton also feels light, which a sideways
// swing never makes it.
fn Detector.is_dipping(self) -> Bool {
  @rise.value() < clear_dip or max(@rise.value(), @motion.value()) < -calm
}

// A hand's acceleration hardly bends from one reading to the next, so the bend is nearly all noise.
// On each axis, it averages about twice the noise's standard deviation.
fn Detector.measure_noise(edit self, reading: Reading, span: Span) {
  (a, b) = (@recent[0], @recent[1])
  total = bend(a.x, b.x, reading.x) + bend(a.y, b.y, reading.y) + bend(a.z, b.z, reading.z)
  @noise = approach(@noise, min(total / 6, strongest) * unit, span, noise_time)
}

fn bend(a: i16, b: i16, c: i16) -> Int { (Int(a) - 2 * Int(b) + c).abs() }

// A median of three drops a single wild reading. This comes first, or that reading would tilt the
// estimate of gravity for a second or more.
fn Detector.drop_glitch(edit self, reading: Reading) -> Reading {
  (a, b) = (@recent[0], @recent[1])
  @recent = [b, reading]
  Reading {
    x: median(a.x, b.x, reading.x),
    y: median(a.y, b.y, reading.y),
    z: median(a.z, b.z, reading.z),
  }
}

fn median(a: i16, b: i16, c: i16) -> i16 {
  claim result == a + b + c - min(a, min(b, c)) - max(a, max(b, c))

  max(min(a, b), min(max(a, b), c))
}

// Returns the upward acceleration. Up is the readings' slow average, so the baton can be held at
// any angle.
fn Detector.upward(edit self, reading: Reading, span: Span) -> Acceleration {
  @gravity[0] = approach(@gravity[0], Int(reading.x) * unit, span, gravity_time)
  @gravity[1] = approach(@gravity[1], Int(reading.y) * unit, span, gravity_time)
  @gravity[2] = approach(@gravity[2], Int(reading.z) * unit, span, gravity_time)

  (x, y, z) = (@gravity[0] / 256, @gravity[1] / 256, @gravity[2] / 256)
  length = square_root(x * x + y * y + z * z)
  if length == 0 { return 0 }  // Nothing says which way is up yet.

  along = (x * reading.x + y * reading.y + z * reading.z) / length
  (along - one_g).clamp(-hardest, hardest)
}

// Returns how far a reading's size is from the 1 g that a resting baton feels at any angle. That
// doesn't depend on the estimate of gravity, which takes seconds to follow a turn of the wrist.
fn motion_in(reading: Reading, upward: Capped) -> Capped {
  // A hand feels 1 g too as it pulls straight down at 2 g, or at 1.4 g along a slant of 45°. That's
  // at least 90° from up, and is likelier than a baton that has just been turned so far.
  if upward < turned_away { return upward }

  (x, y, z) = (Int(reading.x), Int(reading.y), Int(reading.z))
  min(Int(square_root(x * x + y * y + z * z)) - one_g, strongest)
}
