// Time is counted in audio samples, so that a note can land between two readings. Every time in the
// package is relative to the current reading, which leaves no clock to overflow.

pub const sample_rate = 48_000
pub const per_ms = sample_rate / 1000

// Readings have to come at least 50 times a second, or a quick flick could fall between two.
pub const max_span = 20 * per_ms

// The time from one reading to the next.
pub type Span = Int where 1 <= it <= max_span

// The time from one beat to the next. The range leaves room for an unsteady hand around 30 to 240
// beats a minute.
pub const min_period = 200 * per_ms
pub const max_period = 2400 * per_ms

pub type Period = Int where min_period <= it <= max_period
