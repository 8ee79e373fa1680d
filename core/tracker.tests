import random
import ./samples { per_ms }

fn Tracker.time_to_next_beat(self) -> Int { @period - @age }

fn Tracker.wait(edit self, ms: Int) {
  for _ in 0..ms { @advance(per_ms) }
}

fn Tracker.beat_after(edit self, ms: Int) -> Verdict {
  @wait(ms)
  @hear(0, had_gone_still: false)
}

fn following(period_ms: Int) -> Tracker {
  var tracker = Tracker.new()
  _ = tracker.hear(0, had_gone_still: false)
  _ = tracker.beat_after(period_ms)
  tracker
}

test "two beats give the tempo, however late each was noticed" {
  var tracker = Tracker.new()
  expect tracker.hear(100 * per_ms, had_gone_still: false) == :first
  tracker.wait(430)
  expect tracker.hear(30 * per_ms, had_gone_still: false) == :locked
  expect tracker.time_to_next_beat() == 470 * per_ms
}

test "a small change of tempo is learned in a few beats" {
  var tracker = following(500)
  period_ms = each(420, 600)
  for _ in 0..6 { expect tracker.beat_after(period_ms) == :followed }
  expect (tracker.time_to_next_beat() - period_ms * per_ms).abs() < 3 * per_ms
}

test "a large change of tempo is taken at its second beat" {
  var tracker = following(500)
  period_ms = each(320, 750)
  expect tracker.beat_after(period_ms) == :followed
  expect tracker.time_to_next_beat() == 500 * per_ms
  expect tracker.beat_after(period_ms) == :followed
  expect tracker.time_to_next_beat() == period_ms * per_ms
}

test "odd beats leave the tempo alone if they go opposite ways, or have a steady one between" {
  var tracker = following(1000)
  for ms in [700, 1300, 700, 1000, 700, 1300, 1000, 1300] {
    expect tracker.beat_after(ms) == :followed and tracker.time_to_next_beat() == 1000 * per_ms
  }
}

test "after a new tempo, it takes two more odd beats to change it again" {
  var tracker = following(1000)
  (first, second) = each((700, 500), (1300, 1700))
  for (ms, period_ms) in [(first, 1000), (first, first), (second, first), (second, second)] {
    expect tracker.beat_after(ms) == :followed and tracker.period == period_ms * per_ms
  }
}

test "a wobble is the first of two early beats, but not of two late ones" {
  var tracker = following(1000)
  expect tracker.beat_after(250) == :ignored
  expect tracker.beat_after(750) == :followed
  (ms, period_ms) = each((700, 700), (1300, 1000))
  expect tracker.beat_after(ms) == :followed and tracker.period == period_ms * per_ms
}

test "a wobble between beats is ignored, and so is another much later" {
  var tracker = following(600)
  for _ in 0..2 {
    expect tracker.beat_after(250) == :ignored
    expect tracker.beat_after(350) == :followed
    expect tracker.time_to_next_beat() == 600 * per_ms
    expect tracker.beat_after(600) == :followed
  }
}

test "a beat is a wobble until 60% of the period" {
  var tracker = following(1000)
  (ms, verdict) = each((500, Verdict.ignored), (599, :ignored), (600, :followed))
  expect tracker.beat_after(ms) == verdict
}

test "a second wobble counts as a beat, in the same beat or the next, but not after that" {
  var tracker = following(1000)
  expect tracker.beat_after(250) == :ignored
  (beats_between, verdict) = each((0, Verdict.followed), (1, :followed), (2, :ignored))
  for beat in 0..beats_between {
    expect tracker.beat_after(if beat == 0 { 750 } else { 1000 }) == :followed
  }

  expect tracker.beat_after(250) == verdict
}

test "a beat is smoothed up to a quarter of a period off, and leaves the tempo beyond that" {
  var tracker = following(960)
  (ms, period_ms) = each((719, 960), (720, 870), (1200, 1050), (1201, 960))
  expect tracker.beat_after(ms) == :followed and tracker.period == period_ms * per_ms
}

test "a beat after a long stillness begins a count-in, however soon, and later ones are as usual" {
  var tracker = following(1000)
  tracker.wait(each(200, 500, 1000, 1800))
  expect tracker.hear(0, had_gone_still: true) == :first

  period_ms = each(500, 1000, 1600)
  expect tracker.beat_after(period_ms) == :locked and tracker.period == period_ms * per_ms
  expect tracker.beat_after(period_ms / 2) == :ignored
}

test "a long stillness between the two beats of a count-in isn't a stop" {
  var tracker = Tracker.new()
  expect tracker.hear(0, had_gone_still: false) == :first
  tracker.wait(1000)
  expect tracker.hear(0, had_gone_still: true) == :locked
}

test "a doubled tempo isn't mistaken for wobbles for long" {
  var tracker = following(600)
  for _ in 0..3 { _ = tracker.beat_after(300) }
  expect tracker.time_to_next_beat() == 300 * per_ms
}

test "a tripled tempo is caught by its third beat" {
  var tracker = following(900)
  for _ in 0..3 { _ = tracker.beat_after(300) }
  expect tracker.time_to_next_beat() == 300 * per_ms
}

test "beats that are too close or too far apart give no tempo" {
  var tracker = Tracker.new()
  expect tracker.hear(0, had_gone_still: false) == :first
  expect tracker.beat_after(199) == :ignored
  expect tracker.beat_after(2202) == :first
  expect tracker.beat_after(2400) == :locked
}

test "a beat within 200 ms of the last is ignored, even where the filter put the last one earlier" {
  // The wobble means that another won't be forgiven, and the late beat is taken to be 100 ms older.
  var tracker = following(2000)
  expect tracker.beat_after(500) == :ignored
  expect tracker.beat_after(1900) == :followed
  expect tracker.beat_after(199) == :ignored
  expect tracker.beat_after(1) == :followed
}

test "a gap over 2.4 s starts a new count-in, even where the filter put the last beat later" {
  var tracker = following(2000)
  expect tracker.beat_after(1600) == :followed
  expect tracker.beat_after(2401) == :first
}

test "a beat is followed if it fell within one and a half periods, and is noticed within two" {
  var tracker = following(500)
  (fell, noticed, verdict) = each(
    (750, 750, Verdict.followed),
    (751, 751, :first),
    (750, 1000, :followed),
    (750, 1001, :first),
  )

  tracker.wait(noticed)
  expect tracker.hear((noticed - fell) * per_ms, had_gone_still: false) == verdict
}

test "an unsteady hand is predicted better than by repeating its last gap" {
  var tracker = following(500), rng = random.new(1)
  var jitter = 0, last_gap = 500, filter_error = 0, repeat_error = 0
  for _ in 0..200 {
    next_jitter = rng.between(-30, 30)
    gap = 500 + next_jitter - jitter
    filter_error += (tracker.time_to_next_beat() / per_ms - gap).abs()
    repeat_error += (last_gap - gap).abs()
    expect tracker.beat_after(gap) == :followed
    (jitter, last_gap) = (next_jitter, gap)
  }

  expect filter_error * 4 < repeat_error * 3
}
