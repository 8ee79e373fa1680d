// What the baton feels. Every acceleration is in thousandths of g.

// Along the sensor's axes, with gravity left in.
pub data Reading { x: i16, y: i16, z: i16 }

pub const one_g = 1000

// A hand that's trying to keep still moves no harder than this.
pub const tremble = 100

// Noise seldom takes a resting baton further than this from 1 g.
pub const calm = 50

// A baton that feels this much lighter is surely on its way down.
pub const clear_dip = -100

// A swing's size needs all of a hard flick. This is more than a sensor of 16 g can feel, on all
// three axes together.
pub const hardest = 32 * one_g

pub type Acceleration = Int where -hardest <= it <= hardest

// Anything stronger is cut off here, so that a knock can't deafen the detector for long.
pub const strongest = 8 * one_g

pub type Capped = Int where -strongest <= it <= strongest

pub fn dot(a: [Capped; 3], b: [Capped; 3]) -> Int { a[0] * b[0] + a[1] * b[1] + a[2] * b[2] }
