// Finds the bottom of a swing within its push. That's the push's centre, unless the swings on
// either side differ. The stronger one then pulls the centre toward itself, by 45 ms if it's twice
// as strong at 60 a minute. Other signs of the bottom are noisier, so they only correct a push
// that's clearly lopsided.

import cost
import ./acceleration { Capped }
import ./push { Push }
import ./samples { Span, max_period, max_span, min_period, per_ms }
import ./trail { Trail }

// A push's edges are never placed well enough to show a smaller lean.
const least_lean = 7 * per_ms

// A time before the latest reading.
type Ago = Int where 0 <= it <= max_period

pub type BeatPlacer {
  // The smoothed upward acceleration, and its latest two values.
  trail: Trail,
  recent: [Capped; 2] = [0, 0],
  // This stops counting once the beat is too long ago to have begun the current swing.
  since_beat: Ago = max_period,
}

pub fn BeatPlacer.new() -> BeatPlacer { BeatPlacer { trail: Trail.new() } }

// Takes the smoothed upward acceleration, and how long it lasts.
pub fn BeatPlacer.add(edit self, upward: Capped, span: Span) {
  @trail.add(upward, span)
  @recent = [@recent[1], upward]
  @since_beat = min(@since_beat + span, max_period)
}

// Takes a push that has just fallen to a quarter of its peak, and returns how long ago its beat
// was. `noise` is the sensor's standard deviation.
pub fn BeatPlacer.place(edit self, push: Push, noise: Capped, span: Span) -> Ago {
  require push.peak > 0, push.weight > 0
  claim result <= push.age
  claim cost.steps() <= 1000

  centre = push.centre()
  (start, end) = @edges(centre, push.peak / 4, span)

  // A swing's strength pulls the point halfway between the edges only about 3/8 as far as it pulls
  // the centre. So this is how long before the centre the edges put the beat.
  lean = ((start + end) / 2 - centre) * 8 / 5

  // The baton's speed says when it turned, even between swings that took different times. But a
  // sensor that reads a little off upsets the speed, so it's trusted only near the lean.
  var shift = lean, evidence = lean
  if centre + min_period <= @since_beat < max_period {
    turn = @trail.speed_at_end(@since_beat + span / 2, centre + span / 2) / push.peak
    shift = turn.clamp(min(lean * 3 / 2, 0), max(lean * 3 / 2, 0))

    // Two signs that agree count for more than one.
    if (turn - lean).abs() <= lean.abs() { evidence = (lean + turn) * 2 / 3 }
  }

  if not is_clear(evidence, push.peak, start - end, noise, span) { shift = 0 }

  // The beat is somewhere in its push.
  @since_beat = (centre + shift).clamp(0, push.age)
  @since_beat
}

// Returns how long ago the latest push rose past `threshold`, and how long ago it fell back.
fn BeatPlacer.edges(self, centre: Ago, threshold: Capped, span: Span) -> (Int, Int) {
  claim -max_span <= result.0 <= max_period + 4 * max_span and 0 <= result.1 <= max_span

  (before, now) = (@recent[0], @recent[1])
  end = if before > threshold >= now { span * (threshold - now) / (before - now) } else { 0 }
  (@trail.time_above(threshold, centre) - span / 2, end)
}

// Whether a lean is over about three standard deviations of what noise would give. Noise moves an
// edge further the gentler its slope is, and the fewer readings there are.
fn is_clear(lean: Int, peak: Capped, width: Int, noise: Capped, span: Span) -> Bool {
  require -2 * max_period <= lean <= 2 * max_period

  contrast = lean * peak / max(width, 1)
  lean.abs() > max(least_lean, span * 7 / 5)
    and contrast * contrast > noise * noise * span / (30 * per_ms)
}
