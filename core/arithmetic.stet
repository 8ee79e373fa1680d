// The integer arithmetic that the baton's filters share.

import ./samples { Span, max_period }

// The filters keep fractions, or they'd stall when readings are close together.
pub const unit = 1 << 16

pub type Filtered = Int where -32_768 * unit <= it <= 32_768 * unit

// One step of a low-pass filter, which lags by `time` whatever the span.
pub fn approach(from: Filtered, to: Filtered, span: Span, time: Int) -> Filtered {
  require 0 <= time <= max_period
  claim min(from, to) <= result <= max(from, to)

  from + (to - from) * span / (time + span)
}

// Rounds down. Unlike isqrt, this needs no floats, and its work has a known limit.
pub fn square_root(n: Int) -> u32 {
  require 0 <= n < 1 << 48

  // Roots are much of a reading's work, and most are of a reading's size, which needs 16 bits.
  if n < 1 << 32 { root_in_bits(u64(n), 16) } else { root_in_bits(u64(n), 24) }
}

inline fn root_in_bits(n: u64, bits: Int) -> u32 {
  require 0 <= bits <= 24

  var root: u32 = 0
  for bit in reverse 0..bits {
    guess = root | (u32(1) << bit)
    if u64(guess) * u64(guess) <= n { root = guess }
  }

  root
}
