// Says whether the baton looks still at this moment, and whether it's sinking. How long that has to
// last to be a stop is for stillness.stet.

import ./acceleration { Capped, Reading, calm, one_g, strongest, tremble }
import ./arithmetic { square_root }
import ./gravity { turned_away }
import ./samples { Span }
import ./smoother { Smoother }

// A baton is sinking below a seventh of the last swing's dip, within these limits. A late swing can
// be under a third as strong as an early one before it, and is sinking all the same.
const clearly_sinking = -60
const barely_sinking = -42

pub type Motion {
  // How much more than 1 g the baton feels, in any direction.
  excess: Smoother,
  // The least upward acceleration since the latest beat.
  deepest_dip: Capped = 0,
  sinking_below: Capped = clearly_sinking,
}

pub fn Motion.new() -> Motion { Motion { excess: Smoother.new() } }

// Takes a reading, its upward acceleration, and that acceleration smoothed.
pub fn Motion.add(edit self, reading: Reading, upward: Capped, smoothed: Capped, span: Span) {
  @excess.add(excess_in(reading, upward), span)
  @deepest_dip = min(@deepest_dip, smoothed)
}

// Call this as a beat's push ends.
pub fn Motion.end_beat(edit self) {
  @sinking_below = (replace(edit @deepest_dip, 0) / 7).clamp(clearly_sinking, barely_sinking)
}

// Whether the latest readings show no more than a hand's tremble.
pub fn Motion.is_still(self) -> Bool { @excess.value().abs() <= tremble }

// Whether the baton feels light, as it does all through a fall that's too gentle to show as motion.
pub fn Motion.is_sinking(self) -> Bool { @excess.value() < @sinking_below }

// Whether it feels lighter than noise would explain, whatever the last swing was like.
pub fn Motion.is_light(self) -> Bool { @excess.value() < -calm }

// Returns how far a reading's size is from the 1 g that a resting baton feels at any angle. That
// doesn't depend on the estimate of gravity, which takes seconds to follow a turn of the wrist.
fn excess_in(reading: Reading, upward: Capped) -> Capped {
  // A hand feels 1 g too as it pulls straight down at 2 g, or at 1.4 g along a slant of 45°. That's
  // at least 90° from up, and is likelier than a baton that has just been turned so far.
  if upward < turned_away { return upward }

  (x, y, z) = (Int(reading.x), Int(reading.y), Int(reading.z))
  min(Int(square_root(x * x + y * y + z * z)) - one_g, strongest)
}
