// A simulated hand that waves a baton, for trying the band without a sensor. Times are in seconds.

pub module

import math { pi }
import random
import ./core/acceleration

pub type Reading = acceleration.Reading

// A smooth hand moves like a pendulum, and a bouncing one like a ball. A flicking one rests between
// quick jabs.
pub type Style = smooth | bouncing | flicking

pub data Manner {
  style: Style = :smooth,
  // From the top of a swing to its bottom, in metres.
  height: F64 = 0.2,
  // The standard deviation of each axis's noise, in thousandths of g.
  noise: F64 = 40.0,
  // How far the sensor's z axis leans from upright, in radians.
  tilt: F64 = 0.6,
}

// The hand takes `fall` to come down to its beat from one height, and `rise` to go up to another.
type Swing { beat: F64, fall: F64, rise: F64, from: F64, to: F64 }

pub type Hand { manner: Manner, rng: random.Rng, swings: List<Swing> = [] }

pub fn Hand.new(manner: Manner = Manner {}, seed: u64 = 1) -> Hand {
  Hand { manner, rng: random.new(seed) }
}

// Adds a beat at `start`, and another after each gap. The hand rests before and after them.
//
// `heights` has one for each gap, in place of the manner's. The hand falls to the first beat from
// the first of them, and rises from the last beat to the last.
pub fn Hand.add_phrase(edit self, start: F64, gaps: [F64], heights: [F64] = []) {
  require gaps.size > 0, every gap in gaps { gap > 0.0 }
  require heights.is_empty() or heights.size == gaps.size

  // The swings are in order, so only the last could overlap the new phrase.
  require @swings.last() is not some(last) or last.beat + last.rise <= start - gaps[0] / 2.0

  var beat = start, fall = gaps[0] / 2.0, from = heights.first() else @manner.height
  for i, gap in gaps {
    to = if heights.is_empty() { @manner.height } else { heights[i] }
    @swings.push(Swing { beat, fall, rise: gap / 2.0, from, to })
    beat += gap
    fall = gap / 2.0
    from = to
  }

  @swings.push(Swing { beat, fall, rise: fall, from, to: from })
}

// The true time of each beat.
pub fn Hand.beats(self) -> List<F64> { @swings.map(swing => swing.beat) }

// Returns what the sensor would report at a time.
pub fn Hand.reading(edit self, time: F64) -> Reading {
  up = 1000.0 + @acceleration(time) * 1000.0 / 9.81
  sideways = up * @manner.tilt.sin()
  Reading {
    x: @measure(0.6 * sideways),
    y: @measure(-0.8 * sideways),
    z: @measure(up * @manner.tilt.cos()),
  }
}

// A real sensor saturates too.
fn Hand.measure(edit self, value: F64) -> i16 {
  i16((value + @rng.normal() * @manner.noise).to_int_clamped(-32_768, 32_767))
}

// Upward, in metres per second squared.
fn Hand.acceleration(self, time: F64) -> F64 {
  index = @swings.partition_point(swing => swing.beat + swing.rise <= time)
  swing = @swings.get(index) else return 0.0
  (half, height) = if time < swing.beat { (swing.fall, swing.from) } else { (swing.rise, swing.to) }
  distance = (time - swing.beat).abs()
  if distance > half { return 0.0 }

  height * match @manner.style {
    :smooth => pendulum(distance, half)
    :bouncing => ball(distance, half)
    :flicking => pendulum(distance, min(half, 0.13))
  }
}

// These give the acceleration of a swing one metre high, at a distance in time from its beat.

fn pendulum(distance: F64, half: F64) -> F64 {
  if distance > half { 0.0 } else { (pi / half).powi(2) / 2.0 * (pi * distance / half).cos() }
}

fn ball(distance: F64, half: F64) -> F64 {
  contact = min(half, 0.05)
  pull = 2.0 / (half * half)
  if distance > contact { return -pull }
  pull * half / contact * (1.0 + (pi * distance / contact).cos()) - pull
}
