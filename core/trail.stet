// Remembers the baton's last few seconds, to measure how high it rose between two beats. A beat is
// only noticed well after it fell, so a swing can't be added up as it goes.

import cost
import ./detector { Acceleration, hardest }
import ./samples { Span, max_period, max_span, min_period, sample_rate }

// Time is cut into slices, and a reading is part of at most two.
const slice = max_span

// The longest swing, and the longest that it can take to notice its end.
const reach = 2 * max_period
const slice_count = reach / slice + 1
const most_slices = max_period / slice + 1

// The change of speed in a slice, in thousandths of g times samples.
type Boost = Int where -hardest * slice <= it <= hardest * slice

// In boosts times slices.
const highest = hardest * slice * most_slices * most_slices

type Height = Int where -2 * highest <= it <= 2 * highest

pub type Trail {
  // A ring of the finished slices, in which `next` is the oldest.
  boosts: [Boost; slice_count] = [0; slice_count],
  next: Int = 0,
  // How much of the current slice has passed, and its boost so far.
  filled: Int = 0,
  boost: Int = 0,
} where 0 <= next < slice_count and 0 <= filled < slice
  claim -hardest * @filled <= @boost <= hardest * @filled

pub fn Trail.new() -> Trail { Trail {} }

// Takes the upward acceleration, and how long it lasts.
pub fn Trail.add(edit self, upward: Acceleration, span: Span) {
  room = slice - @filled
  if span < room {
    @boost += upward * span
    @filled += span
  } else {
    @boosts[@next] = @boost + upward * room
    @next = (@next + 1) % slice_count
    @filled = span - room
    @boost = upward * @filled
  }
}

// Returns the size of the swing between beats that were `start` and `end` ago, in millimetres.
pub fn Trail.swing_mm(self, start: Int, end: Int) -> Size {
  require 0 <= end <= max_period, min_period <= start - end <= max_period
  claim cost.steps() <= 2000

  first = (start - @filled) / slice
  last = first - (end - @filled) / slice

  var heights = [Height(0); most_slices + 1], speed = 0
  for i in 0..last {
    invariant speed.abs() <= i * hardest * slice
    invariant every j in 0..=i { heights[j].abs() <= j * hardest * slice * most_slices }

    speed += @boosts[(@next - 1 - first + i).floor_mod(slice_count)]
    heights[i + 1] = heights[i] + speed
  }

  // The sensor can't feel the speed that the swing began with, so heights are measured from the
  // line between the two beats. Halfway along, that gives the mean of the rise and the fall.
  drift = heights[last]
  for i in 0..=last {
    invariant every j in i..=last { heights[j].abs() <= highest }

    prove (drift * i / last).abs() <= drift.abs()
    heights[i] -= drift * i / last
  }

  // A thousandth of g is 9.81 mm per second squared.
  max(top_of(heights[..=last]), 0) * slice * 981 / (100 * sample_rate * sample_rate)
}

// Returns the height in the middle of the time that a swing spends at its top. If a hand rests
// there between a rise and a fall that differ, the highest point alone would give nearly the
// larger.
fn top_of(heights: [Height]) -> Height {
  require 1 <= heights.size <= most_slices + 1

  var peak = 0
  for i, height in heights {
    if height > heights[peak] { peak = i }
  }

  // The top lasts while the baton moves at under half of the swing's mean speed.
  slow = heights[peak] / heights.size
  var from = peak, to = peak
  while from > 0 and (heights[from] - heights[from - 1]).abs() < slow { from -= 1 }
  while to + 1 < heights.size and (heights[to] - heights[to + 1]).abs() < slow { to += 1 }
  heights[(from + to) / 2]
}
