// Has the child stopped, or is she only between beats? Some hands are never still, and some are
// still for most of each beat, so a still spell is judged against those in the beat before.

import ./samples { Span, max_period, per_ms }

const margin = 150 * per_ms

// A hand that floats between slow bounces can look still, but it's sinking nearly all the time.
// This is less than the margin, to leave a baton that freezes in a downswing time to settle.
const least_hold = 120 * per_ms

// Spells are timed up to the longest period, by when a beat is overdue anyway.
type StillTime = Int where 0 <= it <= max_period

pub type Stillness {
  current: StillTime = 0,
  // How much of the current spell the baton has been held up for, and not sinking. Sinking wears
  // this down, or noise would add up to a hold over a long float.
  held: StillTime = 0,
  longest: StillTime = 0,
  total: StillTime = 0,
  // The longest spell that would be no surprise after the beat before.
  allowed: StillTime = 0,
  // This stays true until the next beat, so that picking the baton up doesn't release a stroke.
  pub readonly has_stopped: Bool = false,
  // How long it has been true.
  stopped_for: StillTime = 0,
}
  claim @has_stopped or @stopped_for == 0

pub fn Stillness.new() -> Stillness { Stillness {} }

// Whether the baton had already been still too long, `delay` ago.
pub fn Stillness.had_stopped(self, delay: Int) -> Bool { @has_stopped and @stopped_for >= delay }

pub fn Stillness.observe(edit self, is_still: Bool, span: Span, is_sinking: Bool) {
  if @has_stopped { @stopped_for = min(@stopped_for + span, max_period) }
  if not is_still {
    @current = 0
    @held = 0
    return
  }

  @current = min(@current + span, max_period)
  @held = if is_sinking { max(@held - span / 4, 0) } else { min(@held + span, max_period) }
  @total = min(@total + span, max_period)
  @longest = max(@longest, @current)
  if @current > @allowed + margin and @held > least_hold { @has_stopped = true }
}

// Twice the longest spell leaves room to slow down. The total counts too, since noise can break one
// spell into many short ones. A hurried beat's spells were cut short, and the hand may make up for
// them in the next, so they don't lower the limit.
pub fn Stillness.start_beat(edit self, was_hurried: Bool) {
  usual = min(max(2 * @longest, @total), max_period)
  self = Stillness { allowed: if was_hurried { max(usual, @allowed) } else { usual } }
}
