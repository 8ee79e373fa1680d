// One mechanical player. It has two arms, which take the notes of its part in turn. A stroke is
// released a wind-up time before its note is due, and from then on only time moves it.

import cost
import ./dynamics { Force, Percent, scaled }
import ./plan { Plan }
import ./samples { Span, max_span }
import ./score { Loudness, Note, Part, WindUpMs, is_in_order, max_wind_up }
import ./synth { Amplitude, Synth, longest, voice_count }

pub const arm_count = 2

// The time until a stroke lands.
type Countdown = Int where 0 <= it < max_wind_up + max_span

// The time from a stroke's release until it lands.
type WindUp = Int where 1 <= it <= max_wind_up

// An arm's height, from 0 where it touches its instrument to full_lift.
pub const full_lift = 1000

pub type Lift = Int where 0 <= it <= full_lift

// A note that sounded `offset` samples after a reading. `index` is its position in its part, and
// `note` is as it's written there.
pub data Strike { index: Size, note: Note, offset: Int, force: Force = 100 }

// The loudness at which the note sounded.
pub fn Strike.loudness(self) -> Loudness {
  claim result == (@note.loudness * @force).ceil_div(100)
  claim 0 < result <= @note.loudness

  @note.loudness_at(@force)
}

// The notes before `played` have sounded, and those from there to `released` are under way. Note n
// belongs to arm n % arm_count. A stroke keeps the wind-up and the force that it was released with.
type Strokes {
  released: Size = 0,
  played: Size = 0,
  countdowns: [Countdown; arm_count] = [0, 0],
  wind_ups: [WindUp; arm_count] = [1, 1],
  forces: [Force; arm_count] = [100, 100],
}

pub type Figure {
  pub readonly part: Part,
  strokes: Strokes = Strokes {},
  // The notes that sounded in the latest span, in order.
  pub readonly strikes: [Strike?; arm_count] = [none; arm_count],
  synth: Synth,
}
  claim is_in_order(@part.notes) and @strokes.fits(@part)

  // All that has ever sounded is the start of the part: nothing twice, out of order or left out.
  claim @synth.started == @part.notes[..@strokes.played]
  claim @synth.instrument == @part.instrument

pub fn Figure.new(take part: Part) -> Figure {
  proved require is_in_order(part.notes)
  claim result.part == old part and result.released() == 0 and result.played() == 0

  Figure { synth: Synth.new(part.instrument), part }
}

// Sets the wind-up of the strokes that haven't been released.
pub fn Figure.set_wind_up(edit self, ms: WindUpMs) {
  claim @is_rewound(old self, ms)

  @part.wind_up_ms = ms
}

pub fn Figure.released(self) -> Size { @strokes.released }
pub fn Figure.played(self) -> Size { @strokes.played }

pub fn Figure.is_finished(self) -> Bool {
  claim result == (@synth.started == @part.notes)

  @played() == @part.notes.size
}

// The first note that hasn't been released.
pub fn Figure.next_note(self) -> Note? {
  claim (result is none) == (@released() == @part.notes.size)
  claim if result is some(note) { note == @part.notes[@released()] }

  try @part.notes.get(@released())
}

// Returns the least time in which that note could sound.
pub fn Figure.time_needed(self) -> Int {
  // That's a whole wind-up, which can't begin until that arm's last stroke has landed. Nor can the
  // note sound before the one ahead of it.
  spec is_busy = @released() - arm_count >= @played()
  spec wait = if is_busy { @strokes.countdowns[@released() % arm_count] } else { 0 }
  claim result == max(wait + @part.wind_up(), @held_until())

  arm_free_in = if @strokes.has_free_arm() { 0 } else { @strokes.lands_in(@played()) }
  max(arm_free_in + @part.wind_up(), @strokes.last_lands_in())
}

// Returns each arm's height. An arm with no stroke under way lies on its instrument.
pub fn Figure.arms(self) -> [Lift; arm_count] {
  claim @holds_arms_at(result)

  var arms = [Lift(0); arm_count]
  for index in @played()..@released() {
    height = cam_height(@strokes.lands_in(index) * 1000 / @strokes.wind_up(index))
    arms[index % arm_count] = scaled(height, @strokes.force(index))
  }

  arms
}

// Takes the thousandths of a stroke that are left. A cam eases the arm up for three quarters of the
// stroke, and then lets it fall.
fn cam_height(left: Int) -> Lift {
  require 0 <= left <= 1000

  // The arm starts and ends on its instrument, and is clear of it for nearly all the time between.
  claim if left == 0 or left == 1000 { result == 0 }
  claim if 0 < left < 985 { result > 0 }
  claim if left == 250 { result == full_lift }

  if left < 250 {
    fallen = 4 * (250 - left)
    full_lift - fallen * fallen / 1000
  } else {
    risen = (1000 - left) * 4 / 3
    risen * risen * (3000 - 2 * risen) / 1_000_000
  }
}

// Moves on by one span. With no plan, the figure only finishes the strokes that are under way.
pub fn Figure.step(edit self, plan: Plan?, span: Span, level: Percent) {
  claim @continues(old self, span)
  claim @obeys(old self, plan, span)
  claim @plays_at(old self, level)
  claim @has_rung(old self, span, rendered: 0)

  if plan is some(current) {
    // Each of these steps is taken once for each arm.
    @strokes.release_if_due(@part, current, span, level)
    @strokes.release_if_due(@part, current, span, level)
  }

  @strikes[0] = @strokes.strike_if_due(@part, edit @synth, span)
  @strikes[1] = @strokes.strike_if_due(@part, edit @synth, span)
  @strokes.count_down(span)
}

// Adds the sound of the latest span to `mix`.
pub fn Figure.render(edit self, edit mix: [Amplitude]) {
  require mix.size <= max_span
  claim @part == old @part and @strokes == old @strokes and @strikes == old @strikes
  claim @synth.is_older_than(old @synth, mix.size)
  claim cost.steps() <= 30 * max_span

  @synth.render(edit mix)
}

fn Strokes.has_free_arm(self) -> Bool { @released - @played < arm_count }
fn Strokes.lands_in(self, index: Size) -> Countdown { @countdowns[index % arm_count] }
fn Strokes.wind_up(self, index: Size) -> WindUp { @wind_ups[index % arm_count] }
fn Strokes.force(self, index: Size) -> Force { @forces[index % arm_count] }

// The time until every stroke that's under way has landed.
fn Strokes.last_lands_in(self) -> Countdown {
  if @played < @released { @lands_in(@released - 1) } else { 0 }
}

// A note that's overdue is released as soon as an arm is free, and lands late. So does one that has
// to wait, lest it overtake a stroke with a longer wind-up.
fn Strokes.release_if_due(edit self, part: Part, plan: Plan, span: Span, level: Percent) {
  note = part.notes.get(@released) else return
  due = max(plan.time_until(note.tick), @last_lands_in())
  delay = max(due - part.wind_up(), 0)
  if delay >= span or not @has_free_arm() { return }

  @countdowns[@released % arm_count] = delay + part.wind_up()
  @wind_ups[@released % arm_count] = part.wind_up()
  @forces[@released % arm_count] = max(part.softest_level, level)
  @released += 1
}

fn Strokes.strike_if_due(edit self, part: Part, edit synth: Synth, span: Span) -> Strike? {
  require @released <= part.notes.size

  index = @played
  offset = @lands_in(index)
  if index >= @released or offset >= span { return none }

  note = part.notes[index]
  force = @force(index)
  synth.start(note, offset, force)
  @played += 1
  Strike { index, note, offset, force }
}

fn Strokes.count_down(edit self, span: Span) {
  require @played >= @released or @lands_in(@played) >= span
  require @played + 1 >= @released or @lands_in(@played + 1) >= span

  if @played < @released { @countdowns[@played % arm_count] -= span }
  if @played + 1 < @released { @countdowns[(@played + 1) % arm_count] -= span }
}

// The time from the start of the latest span until a note landed, or until it will.
pub spec fn Figure.landing(self, before: Figure, index: Int, span: Int) -> Int {
  if index >= @played() { return @strokes.countdowns[index % arm_count] + span }
  if @strikes.get(index - before.played()) is some(some(strike)) { strike.offset } else { -1 }
}

// If the latest stroke has a longer wind-up than the figure now does, the time until it lands.
// Otherwise it holds no note back.
spec fn Figure.held_until(self) -> Int {
  arm = (@released() - 1).floor_mod(arm_count)
  is_slower = @played() < @released() and @strokes.wind_ups[arm] > @part.wind_up()
  if is_slower { @strokes.countdowns[arm] } else { 0 }
}

// The force of a stroke that's under way, or that landed in the latest span.
pub spec fn Figure.force(self, index: Int) -> Int { @strokes.forces[index.floor_mod(arm_count)] }

// Each new stroke takes the level, unless its part's softest is more. The others keep their force.
pub spec fn Figure.plays_at(self, before: Figure, level: Int) -> Bool {
  opaque
  (every index in before.played()..before.released() { @force(index) == before.force(index) })
    and (every index in before.released()..@released() {
      @force(index) == max(@part.softest_level, level)
    })
}

// The figure has a new wind-up, and nothing else about it or its strokes has changed.
pub spec fn Figure.is_rewound(self, before: Figure, ms: WindUpMs) -> Bool {
  identical(@part, Part { ..before.part, wind_up_ms: ms })
    and identical(self, Figure { ..before, part: @part })
}

// What holds from one span to the next, whatever the baton does.
pub spec fn Figure.continues(self, before: Figure, span: Int) -> Bool {
  @part == before.part
    and before.released() <= @released()
    and before.played() <= @played()
    and @released() <= before.played() + arm_count
    and @reports_strikes_from(before.played(), span)
    // A released stroke is never recalled, hurried or held up.
    and (every index in before.played()..before.released() {
      due = before.strokes.countdowns[index % arm_count]
      @landing(before, index, span) == due
        and (index < @played()) == (due < span)
        and @strokes.wind_ups[index % arm_count] == before.strokes.wind_ups[index % arm_count]
    })
    // A new stroke takes the whole wind-up that the figure has now.
    and (every index in before.released()..@released() {
      @landing(before, index, span) >= @part.wind_up()
        and @strokes.wind_ups[index % arm_count] == @part.wind_up()
    })
}

// The strikes are exactly the notes from `first` up to `played`, in order of time.
pub spec fn Figure.reports_strikes_from(self, first: Int, span: Int) -> Bool {
  0 <= first <= @played() <= min(first + arm_count, @part.notes.size)
    and (every slot in 0..arm_count {
      if @strikes[slot] is some(strike) {
        strike.index == first + slot
          and strike.index < @played()
          and strike.note == @part.notes[first + slot]
          and 0 <= strike.offset < span
          and strike.force == @force(first + slot)
      } else {
        first + slot >= @played()
      }
    })
    and (if @strikes[0] is some(a) and @strikes[1] is some(b) { a.offset <= b.offset })
}

// With no plan, nothing is released. With one, each stroke lands on the sample that the plan gives,
// or as soon as it can, and none that's due is kept back from a free arm.
pub spec fn Figure.obeys(self, before: Figure, plan: Plan?, span: Int) -> Bool {
  opaque
  current = plan else return @released() == before.released()
  (every index in before.released()..@released() {
    due = current.time_until(@part.notes[index].tick)
    @landing(before, index, span) == max(max(due, before.held_until()), @part.wind_up())
  })
    and (if @next_note() is some(note) and @released() < before.played() + arm_count {
      max(current.time_until(note.tick), before.held_until()) - @part.wind_up() >= span
    })
}

// Each of the latest notes has rung from the sample at which it landed, without a break, up to
// `rendered` samples into the latest span. It has its stroke's force throughout.
pub spec fn Figure.has_rung(self, before: Figure, span: Int, rendered: Int) -> Bool {
  opaque
  every index in max(@played() - voice_count, 0)..@played() {
    age = if index < before.played() {
      before.synth.age(index)
    } else {
      -@landing(before, index, span)
    }

    force = if index < before.played() { before.synth.force(index) } else { @force(index) }
    @synth.age(index) == min(age + rendered, longest) and @synth.force(index) == force
  }
}

// Each stroke under way has its own arm at the cam's height for what's left of its own wind-up,
// scaled by its force. Other arms are down.
pub spec fn Figure.holds_arms_at(self, heights: [Lift; arm_count]) -> Bool {
  every index in @played()..@played() + arm_count {
    arm = index % arm_count
    if index < @released() {
      left = @strokes.countdowns[arm] * 1000 / @strokes.wind_ups[arm]
      heights[arm] == scaled(cam_height(left), @strokes.forces[arm])
    } else {
      heights[arm] == 0
    }
  }
}

// Between spans, the strokes under way have begun to wind up, and will land in order.
spec fn Strokes.fits(self, part: Part) -> Bool {
  @played <= @released <= min(@played + arm_count, part.notes.size)
    and (every index in @played..@released { @lands_in(index) < @wind_up(index) })
    and (@has_free_arm() or @lands_in(@played) <= @lands_in(@played + 1))
}

// Whether two figures are at the same point of the same part, whatever their strokes' forces.
pub spec fn Figure.keeps_time_with(self, other: Figure) -> Bool {
  @part == other.part
    and @released() == other.released()
    and @played() == other.played()
    and (every index in @played()..@released() {
      @strokes.lands_in(index) == other.strokes.lands_in(index)
    })
}

// Whether the same notes sounded on the same samples in the latest span.
pub spec fn Figure.strikes_with(self, other: Figure) -> Bool {
  every slot in 0..arm_count {
    @strikes[slot]?.index == other.strikes[slot]?.index
      and @strikes[slot]?.offset == other.strikes[slot]?.offset
  }
}

// Figures that keep time, and then follow the same plan, still keep time.
pub proof fn plan_decides_time(
  a: Figure,
  b: Figure,
  next_a: Figure,
  next_b: Figure,
  plan: Plan?,
  span: Span,
) {
  require a.keeps_time_with(b)
  require next_a.continues(a, span) and next_a.obeys(a, plan, span)
  require next_b.continues(b, span) and next_b.obeys(b, plan, span)
  claim next_a.keeps_time_with(next_b) and next_a.strikes_with(next_b)

  // A note that only one of them released was due in this span, so the other couldn't keep it back.
  prove if next_a.released() < next_b.released() {
    next_b.landing(b, next_a.released(), span) < a.part.wind_up() + span
  }

  prove if next_b.released() < next_a.released() {
    next_a.landing(a, next_b.released(), span) < a.part.wind_up() + span
  }

  prove every index in a.played()..next_a.released() {
    next_a.landing(a, index, span) == next_b.landing(b, index, span)
  }
}
