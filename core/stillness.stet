// Tells a stopped baton from one that's between beats. Some hands never rest, and some rest for
// most of each beat, so a rest is judged against the longest one in the beat before.

import ./samples { Span, max_period, per_ms }

const margin = 150 * per_ms

// Rests are timed up to the longest period, by when a beat is overdue anyway.
type Rest = Int where 0 <= it <= max_period

pub type Stillness {
  current: Rest = 0,
  longest: Rest = 0,
  usual: Rest = 0,
  // This stays true until the next beat, so that picking the baton up doesn't release a stroke.
  pub readonly has_stopped: Bool = false,
}

pub fn Stillness.new() -> Stillness { Stillness {} }

pub fn Stillness.observe(edit self, is_still: Bool, span: Span) {
  @current = if is_still { min(@current + span, max_period) } else { 0 }
  @longest = max(@longest, @current)
  if @current > 2 * @usual + margin { @has_stopped = true }
}

pub fn Stillness.start_beat(edit self) { self = Stillness { usual: @longest } }
