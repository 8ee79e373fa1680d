// Finds beats in an accelerometer's readings. A beat is the bottom of a swing, which the sensor
// feels as a dip as the baton starts down, and then a push as it turns back up. On its way to a
// beat, a reading goes through these modules:
//
//   denoiser.stet  drops it if it's wild.
//   gravity.stet   finds its upward part, which is then smoothed.
//   push.stet      finds a push that follows a dip.
//   rest.stet      rules out a push that follows a rest, since that's a lift.
//   placer.stet    finds the bottom of the swing within the push.
//
// On the side, motion.stet says whether the baton looks still, for the conductor to judge a stop.
//
// Three modules ask whether the baton is moving. Each settles its own question, in its own word:
//
//   rest.stet       Has it *rested*, so that a push is a lift? This is strict and quick, and a
//                   flicking hand rests in every beat.
//   travel.stet     Is it *stationary*, or falling at an even speed, which feels the same? This
//                   adds up readings and so drifts, and is trusted only to rule a rest out.
//   stillness.stet  Has it been *still* for so long that the child has stopped? This is lenient,
//                   since a hand trembles, and goes by how long she was still in the beat before.
//
// Three fields say which way is up, since none is right all the time:
//
//   Gravity.average         holds through a swing, but is wrong for seconds after a turn.
//   RestTimer.calm_reading  follows a turn at once, but is upset by a swing that passes 1 g.
//   Travel.axis             ignores such a swing, but moves only once the baton has settled.

import ./acceleration { Acceleration, Reading, strongest }
import ./denoiser { Denoiser }
import ./gravity { Gravity, turned_away }
import ./motion { Motion }
import ./placer { BeatPlacer }
import ./push { PushFinder }
import ./rest { RestTimer }
import ./samples { Span, per_ms }
import ./smoother { Smoother, smoothing_delay }

pub type Detector {
  denoiser: Denoiser,
  gravity: Gravity,
  // The latest reading's upward acceleration, before smoothing and after.
  pub readonly acceleration: Acceleration = 0,
  upward: Smoother,
  pushes: PushFinder,
  rest: RestTimer,
  placer: BeatPlacer,
  motion: Motion,
}

pub fn Detector.new() -> Detector {
  Detector {
    denoiser: Denoiser.new(),
    gravity: Gravity.new(),
    upward: Smoother.new(),
    pushes: PushFinder.new(),
    rest: RestTimer.new(),
    placer: BeatPlacer.new(),
    motion: Motion.new(),
  }
}

pub fn Detector.is_still(self) -> Bool { @motion.is_still() }
pub fn Detector.is_sinking(self) -> Bool { @motion.is_sinking() }

// Takes a reading, and the time until the next. If a beat has just ended, returns how long ago it
// fell.
pub fn Detector.read(edit self, reading: Reading, span: Span) -> Int? {
  claim if result is some(delay) { 0 <= delay <= 1300 * per_ms }

  @measure(@denoiser.clean(reading, span), span)
  push = try @pushes.add(@upward.value(), @motion.is_light(), @rest.time, span)
  if push.is_lift() {
    @rest.end_lift()
    return none
  }

  @pushes.end_beat(push)
  @rest.end_beat()
  @motion.end_beat()

  // The denoiser lags by one reading.
  @placer.place(push, @denoiser.noise(), span) + span + smoothing_delay
}

// Brings each measure of the baton up to date.
fn Detector.measure(edit self, reading: Reading, span: Span) {
  @rest.add(reading, span)

  // If the baton was turned over before its rest, the end of a lift would feel like a push.
  if @rest.is_being_lifted() and @upward.value() < turned_away {
    @gravity.reset(@rest.calm_reading)
  }

  @acceleration = @gravity.upward(reading, span)
  capped = @acceleration.clamp(-strongest, strongest)
  @upward.add(capped, span)
  @motion.add(reading, capped, @upward.value(), span)
  @placer.add(@upward.value(), span)
}
