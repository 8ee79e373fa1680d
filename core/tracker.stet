// Predicts the next beat from the earlier ones, with an alpha-beta filter in whole samples. Each
// beat's error corrects the phase by 3/4 and the period by 3/8, which follows a change of tempo in
// two or three beats, and passes on less of a hand's jitter than repeating the last gap would.
// A beat that's too far off to be jitter corrects only the phase, unless it's the second in a row.

import ./plan { BeatAge }
import ./samples { Period, Span, max_period, min_period, per_ms }

// How long after a beat it was noticed.
pub type Delay = Int where 0 <= it <= max_period

// It takes one beat to start counting, and a second to know the tempo.
pub type Stage = idle | counting | following

// What the tracker made of a beat. `locked` is the one that gives it a tempo.
pub type Verdict = ignored | first | locked | followed

// A beat is early or late if it's more than a quarter of a period off.
type Punctuality = on_time | early | late

pub type Tracker {
  pub readonly stage: Stage = :idle,
  // The time since the latest beat, as the filter estimates it.
  pub readonly age: BeatAge = 0,
  pub readonly period: Period = max_period,
  // How much earlier the filter puts that beat than it was heard.
  correction: BeatAge = 0,
  // The beats left until a wobble is forgotten.
  wobble_memory: Int = 0,
  // How the latest beat fell. One that gave the tempo is on time by it.
  latest: Punctuality = :on_time,
} where 0 <= wobble_memory <= 2
  // The filter's estimate of a beat is never more than 150 ms from when it was heard.
  claim @since_beat() >= 0 and @correction.abs() <= 150 * per_ms
  claim @stage is :following or (@period == max_period and @correction == 0)

pub fn Tracker.new() -> Tracker { Tracker {} }

// Lets time pass. The tempo is forgotten once a whole beat has gone missing.
pub fn Tracker.advance(edit self, span: Span) {
  claim if old @stage is :idle or old @age + span > 2 * old @period {
    @stage is :idle
  } else {
    @age == old @age + span and self == Tracker { ..old self, age: @age }
  }

  if @stage is :idle { return }
  if @age + span > 2 * @period { self = Tracker {} } else { @age += span }
}

// Takes in a beat that happened `delay` ago. `had_gone_still` says that the baton had been still
// for too long by then.
pub fn Tracker.hear(edit self, delay: Delay, had_gone_still: Bool) -> Verdict {
  // Which beats count, and what each of them is.
  claim (result is :first) == (old self).starts_over(delay, had_gone_still)
  claim (result is :ignored) == (old self).ignores(delay, had_gone_still)
  claim if result is :locked { old @stage is :counting }
  claim if result is :followed { old @stage is :following }
  claim if result is :ignored {
    self == Tracker { ..old self, wobble_memory: @wobble_memory }
  } else {
    @since_beat() == delay and @stage == if result is :first { :counting } else { :following }
  }

  // A wobble is remembered for the rest of its beat, and for all of the next.
  claim @wobble_memory == match result {
    :ignored => if (old self).is_too_soon(delay) { old @wobble_memory } else { 2 }
    :followed => max(old @wobble_memory - 1, 0)
    :first | :locked => 0
  }

  // A count-in sets the tempo at once, and so do two beats in a row that are more than a quarter of
  // a period off the same way. A wobble can stand in for the first of two early ones.
  spec measured = old @age - delay
  spec miss = measured - old @period
  spec is_jitter = 4 * miss.abs() <= old @period
  spec is_second = if miss < 0 {
    old @latest is :early or old @wobble_memory > 0
  } else {
    old @latest is :late
  }

  claim if result is :locked or (result is :followed and not is_jitter and is_second) {
    @period == measured and @age == delay
  }

  // One such beat alone moves the beat to where it fell, and leaves the tempo as it was.
  claim if result is :followed and not is_jitter and not is_second {
    @period == old @period and @age == delay and @latest == if miss < 0 { :early } else { :late }
  } else if result is not :ignored {
    @latest is :on_time
  }

  // Any other error moves the tempo and the beat only part of the way.
  claim if result is :followed and is_jitter {
    @period == old @period + miss * 3 / 8 and @age == delay + miss / 4
  }

  // Whatever happens, the tempo never moves away from the hand's, or overshoots it.
  claim if result is :followed {
    min(old @period, measured) <= @period <= max(old @period, measured)
  }

  // The limits on a gap hold from the last beat as it was heard, and as the filter estimates it.
  gap = @age - delay
  heard_gap = gap - @correction
  if @stage is not :idle and min(gap, heard_gap) < min_period { return :ignored }

  // The first beat after a stop may be only an arm that dropped, so it takes a second to go on.
  ends_stop = @stage is :following and (had_gone_still or 2 * gap > 3 * @period)
  if @stage is :idle or ends_stop or max(gap, heard_gap) > max_period {
    self = Tracker { stage: :counting, age: delay }
    return :first
  }

  if @stage is :counting {
    self = Tracker { stage: :following, age: delay, period: gap }
    return :locked
  }

  // One beat that's far too early is a wobble, but a second soon after means a much faster tempo.
  if 5 * gap < 3 * @period and @wobble_memory == 0 {
    @wobble_memory = 2
    return :ignored
  }

  error = gap - @period
  punctuality = punctuality_of(error, @period)
  if punctuality is :on_time {
    @correction = error / 4
    @period += error * 3 / 8
    @latest = :on_time
  } else if punctuality == @latest or (punctuality is :early and @wobble_memory > 0) {
    // A second beat that's off the same way means a new tempo, and counting starts afresh.
    @correction = 0
    @period = gap
    @latest = :on_time
  } else {
    // One alone says nothing about the tempo, but the hand may go on from it.
    @correction = 0
    @latest = punctuality
  }

  @age = delay + @correction
  if @wobble_memory > 0 { @wobble_memory -= 1 }
  :followed
}

fn punctuality_of(error: Int, period: Period) -> Punctuality {
  if error < -period / 4 { :early } else if error > period / 4 { :late } else { :on_time }
}

// The time since the latest beat that counted, as it was heard.
pub fn Tracker.since_beat(self) -> Int { @age - @correction }

// Whether a beat that happened `delay` ago cut its swing short, by more than a steady hand would.
pub fn Tracker.is_hurried(self, delay: Delay) -> Bool {
  @stage is :following and 8 * (@age - delay) < 7 * @period
}

// Whether the latest beat was on time, with no wobble before or after it.
pub spec fn Tracker.is_steady(self) -> Bool { @latest is :on_time and @wobble_memory == 0 }

// These say what a beat that happened `delay` ago is, with the numbers that NOTES.md gives.

pub spec fn Tracker.starts_over(self, delay: Int, had_gone_still: Bool) -> Bool {
  @stage is :idle
    or @since_beat() - delay > 2400 * per_ms
    or @age - delay > 2400 * per_ms
    or (@follows_stop(delay, had_gone_still) and not @is_too_soon(delay))
}

pub spec fn Tracker.ignores(self, delay: Int, had_gone_still: Bool) -> Bool {
  not @starts_over(delay, had_gone_still) and (@is_too_soon(delay) or @is_wobble(delay))
}

// What counts is when the beat fell, and not when it was noticed.
pub spec fn Tracker.follows_stop(self, delay: Int, had_gone_still: Bool) -> Bool {
  @stage is :following and (had_gone_still or 100 * (@age - delay) > 150 * @period)
}

spec fn Tracker.is_too_soon(self, delay: Int) -> Bool {
  @since_beat() - delay < 200 * per_ms or @age - delay < 200 * per_ms
}

spec fn Tracker.is_wobble(self, delay: Int) -> Bool {
  @stage is :following and 100 * (@age - delay) < 60 * @period and @wobble_memory == 0
}
