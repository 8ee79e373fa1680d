// Remembers the last few seconds of the baton's upward acceleration. A beat is only noticed well
// after it fell, so nothing that depends on its time can be added up as it goes.
//
// The conductor keeps a trail to measure how high the baton rose between two beats. placer.stet
// keeps another, of the smoothed acceleration, to time a beat by its push's edges and by the
// baton's speed.

import cost
import ./acceleration { Acceleration, hardest }
import ./samples { Period, Span, max_period, max_span, min_period, sample_rate }

// Time is cut into slices, and a reading is part of at most two.
const slice = max_span

// The longest two swings, and the longest that it can take to notice their end.
const reach = 3 * max_period
const slice_count = reach / slice + 1
const most_slices = max_period / slice + 1

// The change of speed in a slice, in thousandths of g times samples.
type Boost = Int where -hardest * slice <= it <= hardest * slice

// This much bias, in thousandths of g, may be only beats at different heights, so it's left alone.
const doubtful_bias = 60

// In boosts times slices.
const highest = 2 * hardest * slice * most_slices * most_slices

type Height = Int where -2 * highest <= it <= 2 * highest

pub type Trail {
  // A ring of the finished slices, in which `next` is the oldest.
  boosts: [Boost; slice_count] = [0; slice_count],
  next: Int = 0,
  // How much of the current slice has passed, and its boost so far.
  filled: Int = 0,
  boost: Int = 0,
} where 0 <= next < slice_count and 0 <= filled < slice
  claim -hardest * @filled <= @boost <= hardest * @filled

pub fn Trail.new() -> Trail { Trail {} }

// Takes the upward acceleration, and how long it lasts.
pub fn Trail.add(edit self, upward: Acceleration, span: Span) {
  room = slice - @filled
  if span < room {
    @boost += upward * span
    @filled += span
  } else {
    @boosts[@next] = @boost + upward * room
    @next = (@next + 1) % slice_count
    @filled = span - room
    @boost = upward * @filled
  }
}

// Returns the size of the swing between beats that were `start` and `end` ago, in millimetres.
// `last_gap` is how long the swing before it took, if there was one.
pub fn Trail.swing_mm(self, start: Int, end: Int, last_gap: Period?) -> Size {
  require 0 <= end <= max_period, min_period <= start - end <= max_period
  claim cost.steps() <= 2000

  first = (start - @filled) / slice
  last = first - (end - @filled) / slice
  bias = if last_gap is some(gap) {
    @bias(first, (start + gap - @filled) / slice - first, last)
  } else {
    0
  }

  var heights = [Height(0); most_slices + 1], speed = 0
  for i in 0..last {
    invariant speed.abs() <= i * 2 * hardest * slice
    invariant every j in 0..=i { heights[j].abs() <= j * 2 * hardest * slice * most_slices }

    speed += @boost_at(first - i) - bias
    heights[i + 1] = heights[i] + speed
  }

  // The sensor can't feel the speed that the swing began with, so heights are measured from the
  // line between the two beats. Halfway along, that gives the mean of the rise and the fall.
  drift = heights[last]
  for i in 0..=last {
    invariant every j in i..=last { heights[j].abs() <= highest }

    prove (drift * i / last).abs() <= drift.abs()
    heights[i] -= drift * i / last
  }

  // A thousandth of g is 9.81 mm per second squared.
  max(top_of(heights[..=last]), 0) * slice * 981 / (100 * sample_rate * sample_rate)
}

// Returns the boost of a finished slice, where the latest is 0 slices back.
fn Trail.boost_at(self, back: Int) -> Boost {
  require -slice_count <= back <= slice_count

  @boosts[(@next - 1 - back).floor_mod(slice_count)]
}

// Returns how much of each boost is false, over two swings that last `before` and `after` slices,
// and meet `back` slices ago. An arm that pivots feels a pull toward its elbow, which can pass for
// 1 g of steady lift. The baton really goes nowhere over two swings, so that's their mean boost.
fn Trail.bias(self, back: Int, before: Int, after: Int) -> Boost {
  require 0 <= back <= 2 * max_period / slice, 0 < before <= most_slices, 0 < after <= most_slices

  // The weights fade toward the outer beats, where a small error in time would cut a push short.
  var total = 0, weights = 0
  for i in 0..before + after {
    invariant 0 <= weights <= i * most_slices * most_slices
      and total.abs() <= weights * hardest * slice
    invariant i < 2 or weights > 0

    weight = if i < before { i * after } else { (before + after - i) * before }
    total += weight * @boost_at(back + before - i)
    weights += weight
  }

  mean = total / weights
  mean - mean.clamp(-doubtful_bias * slice, doubtful_bias * slice)
}

// Returns the upward speed `end` ago, in thousandths of g times samples, if the baton was then as
// high as it had been `start` ago.
pub fn Trail.speed_at_end(self, start: Int, end: Int) -> Int {
  require 0 <= end, min_period <= start - end, start <= max_period + slice

  first = (start - @filled) / slice
  length = @filled + (first + 1) * slice - end
  var moment = 0
  for i in 0..=length / slice {
    invariant moment.abs() <= i * hardest * slice * 2 * max_period

    part = min(length - i * slice, slice)
    moment += @boost_at(first - i) * part / slice * (i * slice + part / 2)
  }

  moment / length
}

// Returns how long ago the acceleration rose past `threshold`, to stay above it until `until` ago.
pub fn Trail.time_above(self, threshold: Acceleration, until: Int) -> Int {
  require 0 <= until <= max_period
  claim 0 <= result <= max_period + 4 * slice

  edge = threshold * slice
  var back = max(until - @filled, 0) / slice
  while back < most_slices and @boost_at(back + 1) > edge { back += 1 }

  (inside, outside) = (@boost_at(back), @boost_at(back + 1))
  part = if inside > edge >= outside { (inside - edge) * slice / (inside - outside) } else { 0 }
  @filled + back * slice + slice / 2 + part
}

// Returns the height in the middle of the time that a swing spends at its top. If a hand rests
// there between a rise and a fall that differ, the highest point alone would give nearly the
// larger.
fn top_of(heights: [Height]) -> Height {
  require 1 <= heights.size <= most_slices + 1

  var peak = 0
  for i, height in heights {
    if height > heights[peak] { peak = i }
  }

  // The top lasts while the baton moves at under half of the swing's mean speed.
  slow = heights[peak] / heights.size
  var from = peak, to = peak
  while from > 0 and (heights[from] - heights[from - 1]).abs() < slow { from -= 1 }
  while to + 1 < heights.size and (heights[to] - heights[to + 1]).abs() < slow { to += 1 }
  heights[(from + to) / 2]
}
