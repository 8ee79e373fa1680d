// Loud and soft. The size of the latest swing sets the band's level.

// The size of swing that plays the notes as they're written.
pub type FullSwingMm = Int where 50 <= it <= 1000

pub type Percent = Int where 0 <= it <= 100

pub data Dynamics { full_swing_mm: FullSwingMm? = none, latest_swing_mm: Size? = none }

pub fn Dynamics.level(self) -> Percent {
  // It's the latest size as a percentage of the full swing, rounded down, and at most 100.
  claim if @full_swing_mm is some(full) and @latest_swing_mm is some(size) and size < full {
    result * full <= 100 * size < (result + 1) * full
  } else {
    result == 100
  }

  full = @full_swing_mm else return 100
  size = @latest_swing_mm else return 100
  100 * min(size, full) / full
}
