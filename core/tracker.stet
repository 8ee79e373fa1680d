// Predicts the next beat from the earlier ones, with an alpha-beta filter in whole samples. Each
// beat's error corrects the phase by 3/4 and the period by 3/8, which follows a change of tempo in
// two or three beats, and passes on less of a hand's jitter than repeating the last gap would.

import ./plan { BeatAge }
import ./samples { Period, Span, max_period, min_period }

// How long after a beat it was noticed.
pub type Delay = Int where 0 <= it <= max_period

// It takes one beat to start counting, and a second to know the tempo.
pub type Stage = idle | counting | following

// What the tracker made of a beat. `locked` is the one that gives it a tempo.
pub type Verdict = ignored | first | locked | followed

pub type Tracker {
  pub readonly stage: Stage = :idle,
  // The time since the latest beat, as the filter estimates it.
  pub readonly age: BeatAge = 0,
  pub readonly period: Period = max_period,
  // How much earlier the filter puts that beat than it was heard.
  correction: BeatAge = 0,
  // The beats left until an ignored beat is forgotten.
  doubt: Int = 0,
} where 0 <= doubt <= 2

pub fn Tracker.new() -> Tracker { Tracker {} }

// Lets time pass. The tempo is forgotten once a whole beat has gone missing.
pub fn Tracker.advance(edit self, span: Span) {
  if @stage is :idle { return }
  if @age + span > 2 * @period { self = Tracker {} } else { @age += span }
}

// Takes in a beat that happened `delay` ago.
pub fn Tracker.hear(edit self, delay: Delay) -> Verdict {
  // The limits on a gap hold from the last beat as it was heard, and as the filter estimates it.
  gap = @age - delay
  heard_gap = gap - @correction
  if @stage is :idle or max(gap, heard_gap) > max_period {
    self = Tracker { stage: :counting, age: delay }
    return :first
  }

  if min(gap, heard_gap) < min_period { return :ignored }
  if @stage is :counting {
    self = Tracker { stage: :following, age: delay, period: gap }
    return :locked
  }

  // One beat that's far too early is a wobble, but a second soon after means a much faster tempo.
  if 5 * gap < 3 * @period and @doubt == 0 {
    @doubt = 2
    return :ignored
  }

  error = gap - @period
  if 4 * error.abs() > @period {
    // This is too much to be jitter, and smoothing it would leave the band off for several beats.
    @correction = 0
    @period = gap
  } else {
    @correction = error / 4
    @period += error * 3 / 8
  }

  @age = delay + @correction
  if @doubt > 0 { @doubt -= 1 }
  :followed
}
