// Has the baton rested since it last went down? If so, its next push is a lift, and not a beat.
//
// This has to be answered for the very first push, with no earlier beat to go by, and straight
// after a turn, when the estimate of gravity is wrong. So it uses neither.

import ./acceleration { Capped, Reading, calm, clear_dip, dot, one_g, tremble }
import ./samples { Span, per_ms }
import ./smoother { Smoother }
import ./travel { Travel }

// This is what's left of a rest of 300 ms, once the smoothing has settled from the hardest motion.
pub const least_rest = 205 * per_ms

// Rests are timed no further, so that even a gentle fall soon outweighs one.
const full_rest = 400 * per_ms

pub type RestTime = Int where 0 <= it <= full_rest

pub type RestTimer {
  axes: [Smoother; 3],
  travel: Travel,
  // What the baton felt when it was last calm. That's up, unless it was a hand in flight.
  pub readonly calm_reading: [Capped; 3] = [0; 3],
  // This is kept through a lift's push, so that the push can be judged as it ends.
  pub readonly time: RestTime = 0,
}

pub fn RestTimer.new() -> RestTimer {
  RestTimer { axes: [Smoother.new(); 3], travel: Travel.new() }
}

pub fn RestTimer.add(edit self, reading: Reading, span: Span) {
  // Scaling hard motion down to 1.25 g lets the smoothing settle sooner.
  (x, y, z) = (Int(reading.x), Int(reading.y), Int(reading.z))
  scale = max(max(max(x.abs(), y.abs()), z.abs()), 1250)
  for i, axis in [x, y, z] { @axes[i].add(axis * 1250 / scale, span) }

  // A hard pull can feel like 1 g or more, but not in the direction that was up.
  up = @calm_reading
  if @feels_under(clear_dip) or 10 * dot(@felt(), up) < 9 * dot(up, up) { @time = 0 }

  // Feeling a little light may be only noise, or else a slow fall, so it wears the rest down.
  if @feels_under(-calm) {
    @time = max(@time - span, 0)
  } else if @feels_under(calm) {
    @time = min(@time + span, full_rest)
    @calm_reading = @felt()
  }

  // A baton that's coming down at an even speed feels as if it's resting, but it isn't.
  @travel.add(reading, @felt(), span)
  if @travel.is_falling() { @time = 0 }
}

// Call one of these as each push ends.
pub fn RestTimer.end_lift(edit self) { @time = 0 }

pub fn RestTimer.end_beat(edit self) {
  @time = 0
  @travel.end_beat()
}

// A hand in flight never pushes along what it felt in that flight. So once the baton rises from a
// rest, `calm_reading` is known to show which way is up.
pub fn RestTimer.is_being_lifted(self) -> Bool { @time >= least_rest and not @feels_under(tremble) }

fn RestTimer.felt(self) -> [Capped; 3] { [@axes[0].value(), @axes[1].value(), @axes[2].value()] }

// Whether the smoothed reading's size is under 1 g plus `excess`. Squares save taking a root.
fn RestTimer.feels_under(self, excess: Capped) -> Bool {
  dot(@felt(), @felt()) < (one_g + excess) * (one_g + excess)
}
