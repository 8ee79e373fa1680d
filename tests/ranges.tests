// The ranges that several files draw their inputs from. A range that only one file needs is
// declared there, under a name of its own.

// Beats a minute.
pub type Tempo = Int where 60 <= it <= 130

// The height of an upright swing.
pub type HeightMm = Int where 150 <= it <= 400

// The sensor's noise, in thousandths of g.
pub type Noise = Int where 0 <= it <= 40

// Any angle.
pub type Degrees = Int where 0 <= it < 360

// How far through a swing something happens, as a percentage.
pub type Phase = Int where 0 <= it < 100

// How far a slanted swing's line is from upright, in degrees, and the length of such a swing.
pub type Slant = Int where 0 <= it <= 45
pub type WideMm = Int where 200 <= it <= 400

// The rest before a lift, how high the lift is, and how long it takes.
pub type RestMs = Int where 300 <= it <= 1500
pub type LiftCm = Int where 5 <= it <= 50
pub type LiftMs = Int where 250 <= it <= 1500
