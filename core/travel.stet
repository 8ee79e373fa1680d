// Is the baton falling at an even speed? That feels just like being stationary, so only what came
// before can tell them apart. The upward speed is added up from when the baton was last stationary,
// and corrected at each beat.

import ./acceleration { Capped, Reading, dot, one_g, tremble }
import ./arithmetic { approach, square_root, unit }
import ./samples { Span, max_period, per_ms }

// Speeds are in thousandths of g times samples.
const cm_per_s = 1019 * per_ms

// No hand is this fast, but the sum of a shaken baton's readings could grow for ever.
const top_speed = 2000 * cm_per_s

// A hand that waves 15 cm once a second moves at twice this speed.
const least_fall = 16 * cm_per_s

// The start of a gentle lift can pass for a rest, and then its end looks like a fall. So without a
// real dip, a fall has to be faster.
const least_gentle_fall = 40 * cm_per_s

// In thousandths of g.
const real_dip = 200

// A slower baton may be taken to be stationary. That error is too small to make a fall, or hide
// one.
const least_motion = 7 * cm_per_s

// The slowest hand gains more than this as it turns at a beat.
const least_turn = 55 * cm_per_s

// The baton is steady while it feels within 0.08 g of 1 g, and it's judged once it has settled.
// That's sooner than rest.stet would call it rested.
const steady = 80
const settling_time = 150 * per_ms

// At 60 a minute, an even hand is never steady for this long, so such a rest is a true one.
const longest_coast = 450 * per_ms

// The filters' time constants.
const averaging_time = 100 * per_ms
const fading_time = 600 * per_ms

type Speed = Int where -top_speed <= it <= top_speed

// This is far more than any reading can add, and only keeps the sums from overflowing.
type SpeedChange = Int where -(1 << 50) <= it <= 1 << 50

type Time = Int where 0 <= it <= max_period
type Coordinate = Int where -32_768 <= it <= 32_767
type Component = Int where -10 * unit <= it <= 10 * unit

// The size of a reading that's near 1 g, times `unit`.
type Weight = Int where 0 <= it <= 2 * one_g * unit

// Learns what the sensor reads at rest. An error of 3% adds up to a slow hand's speed in a second.
type Scale { learned: Weight = one_g * unit, time: Time = 0 }

// The sensor is taken to be within 5%, so that whatever has been learned, a true rest is steady.
const worst_error = 50 * unit

// Noise and gentle motion can put what's learned this far off, so that much of it is left out.
const slack = 4 * unit

fn Scale.gravity(self) -> Weight {
  error = (@learned - one_g * unit).clamp(-worst_error, worst_error)
  one_g * unit + error - error.clamp(-slack, slack)
}

// A baton is balanced within 0.025 g of what's learned. Until the sensor has been watched for
// `learning_time`, it's allowed 0.04 g.
const balance = 25 * unit
const early_balance = 40 * unit
const learning_time = 200 * per_ms

// Whether a baton that feels this on average is neither gaining speed nor losing it.
fn Scale.is_balanced(self, weight: Weight) -> Bool {
  (weight - @learned).abs() <= if @time < learning_time { early_balance } else { balance }
}

// This is the mean of all the rests so far, until they add up to a few seconds.
fn Scale.learn(edit self, weight: Weight, span: Span) {
  @learned = approach(@learned, weight, span, min(@time + 50 * per_ms, max_period))
  @time = min(@time + span, max_period)
}

// The baton is `changing` until it has settled. It's `drifting` if it isn't stationary, but doesn't
// clearly rise or fall.
type Course = changing | stationary | drifting | rising | falling

// The motion since the baton was last stationary, or since the latest beat.
type Leg {
  speed: Speed = 0,
  lowest: Speed = 0,
  mean: Speed = 0,
  time: Time = 0,
  // How far off the speed may be, which grows with hard motion.
  margin: Speed = 0,
  // How much of a fall could be only the baton turning, as it does on a pivoting arm.
  turn_error: Speed = 0,
  // Whether it has dipped since its latest push, and whether it has pushed since it last settled.
  has_dipped: Bool = false,
  has_pushed: Bool = false,
  // Whether it began at the bottom of a swing.
  is_from_bottom: Bool = false,
}

// Takes the change in speed, and how much too low a turn of the baton may have made it.
fn Leg.add(edit self, boost: SpeedChange, turn_error: SpeedChange, span: Span) {
  require turn_error >= 0

  @speed = (@speed + boost).clamp(-top_speed, top_speed)
  @lowest = min(@lowest, @speed)
  @mean = approach(@mean, @speed, span, @time)
  @time = min(@time + span, max_period)
  @turn_error = min(@turn_error + turn_error, top_speed)
  @margin = max(@margin, margin_for(@speed, span))
}

// A speed may be off by a quarter if readings come at least every `fine_span`. Those that are
// further apart can miss a push's peak, so each `coarse_step` beyond that adds another quarter.
const fine_span = 5 * per_ms
const coarse_step = 20 * per_ms

fn margin_for(speed: Speed, span: Span) -> Int {
  speed.abs() * (coarse_step + max(span - fine_span, 0)) / (4 * coarse_step)
}

// Noise keeps adding up, so it takes less to keep a course than to begin it.
fn Leg.course(self, before: Course, is_balanced: Bool) -> Course {
  // A dip with no push can't be a swing or a lift from the elbow, so it's trusted at any slant.
  turn_error = if @has_dipped and not @has_pushed { 0 } else { @turn_error }
  fall = max(if @has_dipped { least_fall } else { least_gentle_fall }, @margin) + turn_error
  if -@speed > (if before is :falling { fall * 2 / 3 } else { fall }) { return :falling }

  // An arm that has just slowed sharply is likelier to have stopped than to be moving still.
  if not @has_dipped {
    motion = max(least_motion, @margin)
    if @speed > (if before is :rising { least_motion } else { motion }) { return :rising }
    if -@speed > motion + turn_error { return :drifting }
  }

  if is_balanced { :stationary } else { :drifting }
}

pub type Travel {
  // The line along which the speed is added up. It's the way that was up when the baton was last
  // settled, as a vector of length `unit`.
  axis: [Component; 3] = [0; 3],
  scale: Scale = Scale {},
  steady_for: Time = 0,
  // What it has felt lately, on average, while it has been steady.
  weight: Weight = 0,
  course: Course = :changing,
  leg: Leg = Leg {},
  // Until there's a beat or a long rest, the readings may have begun in the middle of a swing.
  is_new: Bool = true,
}

pub fn Travel.new() -> Travel { Travel {} }

// Whether the baton is on its way down at an even speed.
pub fn Travel.is_falling(self) -> Bool { @course is :falling }

// Takes a reading, the same reading smoothed, and the time until the next.
pub fn Travel.add(edit self, reading: Reading, smoothed: [Capped; 3], span: Span) {
  (x, y, z) = (Int(reading.x), Int(reading.y), Int(reading.z))
  (along, gravity) = (@along_up(x, y, z), @scale.gravity())

  // A turn takes about half the square of the sideways part from what's felt along up. This allows
  // five times that, for the pull toward an elbow, but leaves 0.1 g to noise.
  sideways = max(x * x + y * y + z * z - (along / unit) * (along / unit) - 100 * 100, 0)
  @leg.add((along - gravity) * span / unit, sideways * 5 / (2 * one_g) * span, span)

  size = Int(square_root(dot(smoothed, smoothed)))
  upward = @along_up(smoothed[0], smoothed[1], smoothed[2]) / unit
  excess = size - gravity / unit

  // A hard pull feels heavy too, but not upward.
  if excess < -real_dip {
    @leg.has_dipped = true
  } else if excess > tremble and upward > tremble {
    @leg.has_dipped = false
    @leg.has_pushed = true
  }

  if excess.abs() > steady {
    @steady_for = 0
    @course = :changing
    return
  }

  @weight = approach(@weight, size * unit, span, min(@steady_for, averaging_time))
  @steady_for = min(@steady_for + span, max_period)
  if @steady_for < settling_time { return }

  // The speed means nothing after a turn of over 25°, and no arm goes on moving for ever.
  is_lost = 10 * upward <= 9 * size or min(@steady_for, @leg.time) == max_period
  for i, part in smoothed { @axis[i] = part * unit / size }
  @settle(
    if is_lost { :stationary } else { @leg.course(@course, @scale.is_balanced(@weight)) },
    span,
  )
}

// Returns the part of a reading that's along up, times `unit`.
fn Travel.along_up(self, x: Coordinate, y: Coordinate, z: Coordinate) -> Int {
  x * @axis[0] + y * @axis[1] + z * @axis[2]
}

fn Travel.settle(edit self, course: Course, span: Span) {
  if course is :stationary {
    // Once it's stationary, the speed only fades, so that a gentle start still adds up.
    faded = approach(@leg.speed, 0, span, fading_time)
    @leg = Leg { speed: if @course is :stationary { faded } else { 0 } }
    @scale.learn(@weight, span)
    if @steady_for > longest_coast { @is_new = false }
  } else if course is :rising {
    @leg.turn_error = 0
    @leg.has_pushed = false

    // A hand that was already waving came down as fast as it's now going up.
    is_even = @course is :changing and @scale.is_balanced(@weight)
    if @is_new and is_even and @leg.speed - @leg.lowest > least_turn {
      @leg = Leg { speed: (@leg.speed - @leg.lowest) / 2 }
      @is_new = false
    }
  }

  @course = course
}

// Call this as a beat's push ends.
pub fn Travel.end_beat(edit self) {
  // From one bottom to the next the baton goes nowhere, so its mean speed is all error. A lift
  // after too short a rest can pass for a beat, but isn't a bottom.
  is_bottom = @leg.lowest < -least_fall
  (error, margin) = if is_bottom and @leg.is_from_bottom {
    (@leg.mean, @leg.margin / 2)
  } else {
    (0, @leg.margin)
  }

  // However wrong the sum was, a beat leaves the baton on its way up, or at rest.
  speed = (@leg.speed - error).clamp(0, top_speed)
  @leg = Leg {
    speed,
    margin,
    turn_error: @leg.turn_error / 2,
    has_pushed: true,
    is_from_bottom: is_bottom,
  }

  @is_new = false
}
