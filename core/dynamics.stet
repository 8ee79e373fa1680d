// Loud and soft. The size of the latest swing sets the band's level, and that sets the force of
// each stroke that's released.

// The size of swing that plays the notes as they're written.
pub type FullSwingMm = Int where 50 <= it <= 1000

pub type Percent = Int where 0 <= it <= 100

// The percentage of its loudness and its height at which a stroke is played.
pub type Force = Int where 1 <= it <= 100

pub data Dynamics { full_swing_mm: FullSwingMm? = none, latest_swing_mm: Size? = none }

pub fn Dynamics.level(self) -> Percent {
  // It's the latest size as a percentage of the full swing, rounded down, and at most 100.
  claim if @full_swing_mm is some(full) and @latest_swing_mm is some(size) and size < full {
    result * full <= 100 * size < (result + 1) * full
  } else {
    result == 100
  }

  full = @full_swing_mm else return 100
  size = @latest_swing_mm else return 100
  100 * min(size, full) / full
}

// Rounds up, so that no force silences a note.
pub fn scaled(amount: Size, force: Force) -> Int {
  claim 100 * (result - 1) < amount * force <= 100 * result
  claim min(amount, 1) <= result <= amount

  (amount * force + 99) / 100
}
