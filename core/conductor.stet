// Turns the baton's readings into a plan for the figures, by deciding which beat of the score each
// beat of the baton is, and when the baton has stopped.

import ./acceleration { Reading }
import ./detector { Detector }
import ./figure { Figure }
import ./plan { Plan, ScoreBeat }
import ./samples { Period, Span, max_period, max_span }
import ./stillness { Stillness }
import ./tracker { Delay, Tracker }
import ./trail { Trail }

// A beat that's later than any note.
const past_the_end = 10_000_000

// A beat of the baton, and the size of the swing that led to it from the one before.
pub data Beat { ago: Delay, swing_mm: Size? }

pub type Conductor {
  detector: Detector,
  tracker: Tracker,
  stillness: Stillness,
  trail: Trail,
  // The score's beat that goes with the tracker's latest.
  beat: ScoreBeat = 0,
  // The time between the latest two beats, unless the later began a count-in.
  last_gap: Period? = none,
}

pub fn Conductor.new() -> Conductor {
  Conductor {
    detector: Detector.new(),
    tracker: Tracker.new(),
    stillness: Stillness.new(),
    trail: Trail.new(),
  }
}

// Returns the plan that the figures should follow now, or none if they should wait.
pub fn Conductor.plan(self) -> Plan? {
  claim (result is none) == (not @knows_tempo() or @stillness.has_stopped or @is_overdue())

  if @tracker.stage is :following and not @has_stopped() { @tracked_plan() } else { none }
}

// A baton that has gone still is noticed soonest. One that moves without beating has stopped too,
// once its beat is half a period overdue. Either way, the band waits.
fn Conductor.has_stopped(self) -> Bool {
  @stillness.has_stopped or 2 * @tracker.age > 3 * @tracker.period
}

// The plan that goes with the tracker's latest beat, whether or not the band should follow it.
fn Conductor.tracked_plan(self) -> Plan {
  Plan { beat: @beat, age: @tracker.age, period: @tracker.period }
}

// Takes a reading. Returns the beat that it reveals, if there is one.
pub fn Conductor.watch(edit self, reading: Reading, span: Span, figures: [Figure]) -> Beat? {
  // Each beat that the detector finds is reported, unless it's a wobble or comes too soon.
  claim Detector.read.calls.size == 1
  claim every Detector.read returned heard {
    result?.ago == if heard is some(ago) and not (old self).ignores(ago) { heard } else { none }
  }

  // Each but the first of a count-in has a size, which spans all the time since the last reported.
  claim if result is some(beat) {
    if (old self).starts_over(beat.ago) {
      beat.swing_mm is none and @last_gap is none
    } else {
      old @since_beat() is some(start)
        and beat.swing_mm == @trail.swing_mm(start, beat.ago, old @last_gap)
        and @last_gap == start - beat.ago
    }
  }

  // Only a beat starts the band, or lets it go on for longer.
  claim if result is none { @time_left() <= old @time_left() }

  // When the band starts or resumes, it isn't already too late for any figure's next note.
  claim if @plan() is some(plan) and not (old self).knows_tempo() {
    every figure in figures { has_time(figure, plan, 0) }
  }

  // Only a beat moves the plan, and it takes the score as far as the figures can go.
  claim if result is none { @tracked_plan() == (old self).tracked_plan() }
  claim if result is some(beat) and @knows_tempo() {
    (old self).leads_to(@tracked_plan(), beat.ago, figures)
  }

  // `watched` calls this, so without it the claims that use that would assume that it returns.
  claim never panics

  found = @detector.read(reading, span)
  had_gone_still = found is some(ago) and @stillness.had_stopped(ago)
  @stillness.observe(@detector.is_still(), span, @detector.is_sinking())
  @trail.add(@detector.acceleration, span)

  delay = try found
  was_hurried = @tracker.is_hurried(delay)
  previous = @tracker.since_beat()
  verdict = @tracker.hear(delay, had_gone_still)
  match verdict {
    :ignored => return none
    :first => {}
    :locked => @beat = last_playable_beat(@tracked_plan(), figures, lateness: 0)
    // If a figure would be nearer to the next beat than to its own, the others wait for it. That
    // happens at a tempo that's too fast for its arms.
    :followed => {
      furthest = last_playable_beat(@tracked_plan(), figures, lateness: @tracker.period / 2)
      @beat = min(@beat + 1, furthest)
    }
  }

  @stillness.start_beat(was_hurried)
  if verdict is :first {
    @last_gap = none
    return Beat { ago: delay, swing_mm: none }
  }

  swing_mm = @trail.swing_mm(previous, delay, @last_gap)
  @last_gap = previous - delay
  Beat { ago: delay, swing_mm }
}

pub fn Conductor.advance(edit self, span: Span) {
  claim @time_left() <= max(old @time_left() - span, 0)

  @tracker.advance(span)
}

// Returns the furthest that the score could be while every figure can still land its next note,
// at most `lateness` after it's due.
fn last_playable_beat(plan: Plan, figures: [Figure], lateness: Int) -> ScoreBeat {
  require 0 <= lateness <= plan.period
  claim every figure in figures { has_time(figure, Plan { ..plan, beat: result }, lateness) }
  claim is_furthest(Plan { ..plan, beat: result }, figures, lateness)

  // It's the least of the figures' limits, so it depends on nothing else about them.
  claim result <= past_the_end
    and every figure in figures { result <= last_beat_for(figure, plan, lateness) }
  claim result == past_the_end
    or any figure in figures { result == last_beat_for(figure, plan, lateness) }

  var beat = past_the_end
  for figure in figures {
    invariant -1000 <= beat <= past_the_end

    note = figure.next_note() else continue
    beat = min(beat, plan.last_beat_allowing(note.tick, figure.time_needed() - lateness))
  }

  beat
}

pub spec fn Conductor.knows_tempo(self) -> Bool { @tracker.stage is :following }

// Whether the expected beat is more than half a period late.
spec fn Conductor.is_overdue(self) -> Bool { @tracker.age - @tracker.period > @tracker.period / 2 }

// Whether the baton had stopped by the time `ago`, with no beat since. A new band's has too.
pub spec fn Conductor.had_stopped(self, ago: Int) -> Bool {
  @tracker.stage is :idle or @tracker.follows_stop(ago, @stillness.had_stopped(ago))
}

pub spec fn Conductor.looks_still(self) -> Bool { @detector.is_still() }

pub spec fn Conductor.starts_over(self, ago: Int) -> Bool {
  @tracker.starts_over(ago, @stillness.had_stopped(ago))
}

spec fn Conductor.ignores(self, ago: Int) -> Bool {
  @tracker.ignores(ago, @stillness.had_stopped(ago))
}

pub spec fn Conductor.since_beat(self) -> Int? {
  if @tracker.stage is :idle { none } else { @tracker.since_beat() }
}

// A beat is remembered for two periods, which are the longest ones until the tempo is known.
pub spec fn Conductor.must_remember(self, span: Int) -> Bool {
  match @tracker.stage {
    :idle => false
    :counting => @tracker.age + span <= 2 * max_period
    :following => @tracker.age + span <= 2 * @tracker.period
  }
}

// Whether a beat was noticed before the one after it would be due.
pub spec fn Conductor.is_noticed_in_time(self, ago: Int) -> Bool { ago <= @tracker.age - ago }

// How long the band would go on releasing strokes, at most, if no more beats came.
pub spec fn Conductor.time_left(self) -> Int {
  if @plan() is some(plan) { plan.period * 3 / 2 - plan.age + 1 } else { 0 }
}

// The plan as it was at the latest reading, which was `span` ago.
pub spec fn Conductor.plan_before(self, span: Int) -> Plan {
  require 0 <= span <= max_span

  Plan { ..@tracked_plan(), age: @tracker.age - span }
}

// Whether `plan` is the right one after a beat that happened `ago`.
pub spec fn Conductor.leads_to(self, plan: Plan, ago: Int, figures: [Figure]) -> Bool {
  gap = @tracker.age - ago
  lateness = if @knows_tempo() { plan.period / 2 } else { 0 }
  is_next = @knows_tempo() and plan.beat == @beat + 1

  // A count-in leads straight to the first unplayed note. Each later beat is the score's next,
  // unless a figure's next note would then be more than half a beat late.
  (every figure in figures { has_time(figure, plan, lateness) })
    and (is_next or is_furthest(plan, figures, lateness))
    and (if @knows_tempo() { plan.beat <= @beat + 1 })
    // After a count-in, or a beat that came when it was expected, the next is one such gap later.
    and (if not @knows_tempo() or gap == @tracker.period { plan.period == gap and plan.age == ago })
    // However far off it is, one beat among steady ones changes the tempo by less than a tenth.
    and (if @knows_tempo() and @tracker.is_steady() {
      10 * (plan.period - @tracker.period).abs() < @tracker.period
    })
}

// A beat further on would be too late for some figure, if any has a note left.
spec fn is_furthest(plan: Plan, figures: [Figure], lateness: Int) -> Bool {
  (every figure in figures { figure.next_note() is none })
    or (any figure in figures { not has_time(figure, plan, lateness - plan.period) })
}

spec fn last_beat_for(figure: Figure, plan: Plan, lateness: Int) -> Int {
  require 0 <= lateness <= plan.period

  note = figure.next_note() else return past_the_end
  plan.last_beat_allowing(note.tick, figure.time_needed() - lateness)
}

spec fn has_time(figure: Figure, plan: Plan, lateness: Int) -> Bool {
  if figure.next_note() is some(note) {
    plan.time_until(note.tick) + lateness >= figure.time_needed()
  }
}

// These give the conductor as `watch` and `advance` leave it.

pub spec fn Conductor.watched(self, reading: Reading, span: Span, figures: [Figure]) -> Conductor {
  var next = self
  _ = next.watch(reading, span, figures)
  next
}

pub spec fn Conductor.advanced(self, span: Span) -> Conductor {
  var next = self
  next.advance(span)
  next
}

pub spec fn keep_time(a: [Figure], b: [Figure]) -> Bool {
  a.size == b.size and every i in 0..a.size { a[i].keeps_time_with(b[i]) }
}

proof fn same_last_beat(plan: Plan, a: [Figure], b: [Figure], lateness: Int) {
  require keep_time(a, b), 0 <= lateness <= plan.period
  claim last_playable_beat(plan, a, lateness) == last_playable_beat(plan, b, lateness)
}

// The conductor makes the same of a reading, however loud the figures are playing.
pub proof fn ignores_forces(
  conductor: Conductor,
  reading: Reading,
  span: Span,
  a: [Figure],
  b: [Figure],
) {
  require keep_time(a, b)
  claim identical(conductor.watched(reading, span, a), conductor.watched(reading, span, b))

  unfold Conductor.watch
  next = conductor.watched(reading, span, a)
  plan = Plan { ..next.tracked_plan(), beat: conductor.beat }
  same_last_beat(plan, a, b, 0)
  same_last_beat(plan, a, b, plan.period / 2)
}
