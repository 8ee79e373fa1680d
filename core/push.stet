// Picks the pushes out of the baton's upward acceleration. A push counts if it comes soon after a
// dip, and is too strong to be noise, or the ringing of the beat before.

import ./acceleration { Capped, calm, clear_dip, strongest }
import ./arithmetic { Filtered, approach, unit }
import ./rest { RestTime, least_rest }
import ./samples { Span, per_ms }

// In thousandths of g.
const weakest_push = 150

// A push counts only if it's over this soon after a dip.
const patience = 1250 * per_ms

// The first readings may come from a hard downswing, and then their average points down. By this
// time gravity has outweighed any hand that moves at up to 3.5 m/s.
const warm_up = 750 * per_ms

// The time constant with which a beat's strength is forgotten.
const strength_time = 1000 * per_ms

type WarmUp = Int where 0 <= it <= warm_up

// `moment` is the sum of each reading's weight times its age.
pub type Push {
  pub readonly peak: Capped = 0,
  pub readonly age: Int = 0,
  pub readonly weight: Int = 0,
  moment: Int = 0,
  // The most that the baton's rest has come to at any reading of the push.
  longest_rest: RestTime = 0,
}
  claim @peak >= 0 and 0 <= @age <= patience
  claim 0 <= @weight <= @age * (strongest * strongest / 16)
  claim 0 <= @moment <= @weight * @age

// Squaring the acceleration lets the strong middle of a push outweigh its noisy edges.
fn Push.add(edit self, upward: Capped, rest: RestTime, span: Span) {
  require @age + span <= patience

  @longest_rest = max(@longest_rest, rest)
  @peak = max(@peak, upward)
  @age += span
  @weight += upward * upward / 16 * span
  @moment += @weight * span
}

// Returns how long ago the centre was.
pub fn Push.centre(self) -> Int {
  require @weight > 0
  claim 0 <= result <= patience

  @moment / @weight
}

// A push that comes straight after a rest is the baton being lifted. A slow swing passes through
// 1 g on its way down too, but for under a third as long as its push lasts.
pub fn Push.is_lift(self) -> Bool { @longest_rest >= max(least_rest, @age / 3) }

pub type PushFinder {
  // The time left until the estimate of gravity can be trusted, and so until a dip counts.
  warming_for: WarmUp = warm_up,
  // The time left in which a push would count.
  armed_for: Int = 0,
  // The one that's in progress.
  push: Push = Push {},
  // A fading memory of the latest beat's peak. A push far weaker than that is only its ringing.
  strength: Filtered = 0,
}
  claim 0 <= @armed_for <= patience - @push.age

pub fn PushFinder.new() -> PushFinder { PushFinder {} }

// Takes the smoothed upward acceleration, whether the baton feels light, and how long it has
// rested. Returns a push that counts, as it falls to a quarter of its peak.
pub fn PushFinder.add(
  edit self,
  upward: Capped,
  is_light: Bool,
  rest: RestTime,
  span: Span,
) -> Push? {
  claim if result is some(push) { push.peak > 0 and push.weight > 0 }

  @strength = approach(@strength, 0, span, strength_time)
  if 4 * upward <= @push.peak {
    push = replace(edit @push, Push {})
    if push.weight > 0 and push.peak >= max(weakest_push, @strength / unit / 4) {
      @armed_for = 0
      return push
    }
  }

  if is_dip(upward, is_light) and @warming_for == 0 { @armed_for = patience }
  @warming_for = max(@warming_for - span, 0)
  if @armed_for < span {
    @armed_for = 0
    @push = Push {}
  } else {
    @armed_for -= span
    if upward > 0 { @push.add(upward, rest, span) }
  }

  none
}

// A slow bounce's dip is very gentle. It counts if the baton also feels light, which a sideways
// swing never makes it.
fn is_dip(upward: Capped, is_light: Bool) -> Bool {
  upward < clear_dip or (upward < -calm and is_light)
}

// Call this with a push that turned out to be a beat.
pub fn PushFinder.end_beat(edit self, push: Push) { @strength = push.peak * unit }
