// A toy band of mechanical figures that follows a waved baton.
//
// Make a Band from a score, and call `step` with each of the baton's readings. The band finds the
// beats, predicts the next, and releases each figure's strokes early enough to land on it.

pub module

must not panic

import cost
import ./core/acceleration
import ./core/conductor { Conductor }
import ./core/dynamics { Dynamics }
import ./core/figure { Figure }
import ./core/samples
import ./core/score
import ./core/synth { Amplitude }

pub type Force = dynamics.Force
pub type FullSwingMm = dynamics.FullSwingMm
pub type Instrument = score.Instrument
pub type Lift = figure.Lift
pub type Loudness = score.Loudness
pub type Note = score.Note
pub type Part = score.Part
pub type Percent = dynamics.Percent
pub type Pitch = score.Pitch
pub type Reading = acceleration.Reading
pub type Strike = figure.Strike
pub type WindUpMs = score.WindUpMs

pub const ticks_per_beat = score.ticks_per_beat

// An arm's greatest height. At 0 it touches its instrument.
pub const full_lift = figure.full_lift

// Audio is mono, and every time that the band reports is a count of its samples.
pub const sample_rate = samples.sample_rate

// The most samples from one reading to the next, which is 20 ms.
pub const max_span = samples.max_span

// A note that's earlier than the one before it in its part. Both positions count from 0.
pub data OutOfOrder { part: Int, note: Int }

OutOfOrder is Shown {
  fn text(self) -> Text {
    "note {@note} of part {@part} is earlier than the note before it"
  }
}

// No stroke is released while the band is `waiting`. It's `finished` once every note has sounded,
// though the last ones go on ringing.
pub type State = waiting | following | finished

// What the band made of one reading. Times are measured from that reading.
pub data Frame {
  state: State,
  // If this reading revealed a beat, how long ago that was.
  beat_ago: Int?,
  // While the band is following, the time until the beat that it expects. A beat is only noticed
  // after it has happened, so this goes a little below zero.
  next_beat_in: Int?,
  // With each beat but the first of a count-in, how high the baton rose since the one before.
  swing_mm: Int? = none,
  // The latest such size as a percentage of the full swing. Without both, it's 100.
  level: Percent = 100,
}

// One figure, at the end of the latest step.
pub data Pose {
  // The first arm plays notes 0, 2, 4 and so on, and the second plays the rest.
  arms: [Lift; 2],
  // How many of its notes have been released, and how many of those have sounded.
  released: Size,
  played: Size,
  // The notes that sounded in that step, in order.
  strikes: [Strike?; 2],
}

pub type Band {
  conductor: Conductor,
  dynamics: Dynamics,
  figures: List<Figure>,
  mix: [Amplitude; max_span],
}

// Makes a band with one figure for each part. This is the only call that allocates.
pub fn Band.new(take parts: List<Part>) -> Band fails OutOfOrder {
  claim succeeds == every part in old parts { score.is_in_order(part.notes) }
  claim if succeeds {
    result.size() == (old parts).size and result.time_left() == 0 and every i, part in old parts {
      result.figures[i].part == part and result.figures[i].released() == 0
    }
  }

  // It has heard no beat, so it needs a whole count-in.
  claim if succeeds { result.conductor.since_beat() is none }
  claim if succeeds {
    result.dynamics == Dynamics { full_swing_mm: none, latest_swing_mm: none }
  }

  // It depends on nothing but its parts, and each figure on nothing but its own.
  claim if succeeds {
    identical(result.conductor, Conductor.new())
      and result.mix == [Amplitude(0); max_span]
      and every i, part in old parts { identical(result.figures[i], Figure.new(part)) }
  }

  for index, part in parts {
    if part.misplaced_note() is some(note) { fail OutOfOrder { part: index, note } }
  }

  var figures = List<Figure>()
  for part in take parts { figures.push(Figure.new(part)) }
  Band { conductor: Conductor.new(), dynamics: Dynamics {}, figures, mix: [0; max_span] }
}

pub fn Band.size(self) -> Size { @figures.size }

// Sets the size of swing that plays the notes as they're written, from the next reading on. Smaller
// swings play softer. With none, as in a new band, every swing plays them as written.
pub fn Band.set_full_swing(edit self, mm: FullSwingMm?) {
  claim @dynamics == Dynamics { ..old @dynamics, full_swing_mm: mm }
  claim identical(self, Band { ..old self, dynamics: @dynamics })
  claim never allocates

  @dynamics.full_swing_mm = mm
}

// Gives the figure that plays a part a new wind-up, from the next reading on. The strokes that it
// has already released keep theirs.
pub fn Band.set_wind_up(edit self, part: Size, ms: WindUpMs) {
  require part < @size()
  claim @size() == old @size() and @wind_up_ms(part) == ms
  claim @figures[part].is_rewound(old @figures[part], ms)

  // The other figures, the tempo, the level and the full swing are as they were.
  claim every i in 0..@size() { i == part or identical(@figures[i], old @figures[i]) }
  claim identical(self, Band { ..old self, figures: @figures })

  // The wind-up that it already has changes nothing.
  claim if ms == old @wind_up_ms(part) { identical(self, old self) }
  claim never allocates

  @figures[part].set_wind_up(ms)
}

// Returns the wind-up that the figure was last given, by its part or by `set_wind_up`.
pub fn Band.wind_up_ms(self, part: Size) -> WindUpMs {
  require part < @size()
  claim result == @figures[part].part.wind_up_ms
  claim never allocates

  @figures[part].part.wind_up_ms
}

// Takes one reading, and fills `audio` with the sound from then until the next. Its size is how the
// band tells time, so pass 240 samples if there are 200 readings a second.
pub fn Band.step(edit self, reading: Reading, edit audio: [i16]) -> Frame {
  require 1 <= audio.size <= max_span

  // Each figure goes on through its part in order, and finishes the strokes that it has released.
  claim @size() == old @size()
  claim every i in 0..@size() { @figures[i].continues(old @figures[i], audio.size) }
  claim (result.state is :finished) == every player in @figures { player.is_finished() }
  claim if every player in old @figures { player.is_finished() } { result.state is :finished }

  // Whatever the band's state, each note starts to ring as it lands, and goes on ringing.
  claim every i in 0..@size() {
    @figures[i].has_rung(old @figures[i], audio.size, rendered: audio.size)
  }

  // A waiting band releases nothing. With no beats, its time runs out, and then it waits.
  claim if result.state is :waiting { @released_nothing_since(old self) }
  claim if result.beat_ago is none { @time_left() <= max(old @time_left() - audio.size, 0) }
  claim if result.beat_ago is none and old @time_left() == 0 {
    @released_nothing_since(old self) and result.state is not :following
  }

  // Otherwise each note that's due is released, and lands by the very plan that the frame reports.
  claim if result.state is not :waiting {
    every i in 0..@size() {
      @figures[i].obeys(old @figures[i], @conductor.plan_before(audio.size), audio.size)
    }
  }

  claim if result.state is :following {
    plan = @conductor.plan_before(audio.size)
    result.next_beat_in == plan.period - plan.age
  } else {
    result.next_beat_in is none
  }

  // Between beats the plan stays put, so figures that release at different times land together.
  claim if result.state is :following or not @released_nothing_since(old self) {
    plan = @conductor.plan_before(audio.size)
    if result.beat_ago is some(ago) {
      (old @conductor).leads_to(plan, ago, old @figures)
    } else {
      old @conductor.plan() == plan
    }
  }

  // One beat doesn't wake a band that has no tempo. Each after it does, if it's noticed in time.
  claim if result.beat_ago is some(ago) {
    if (old @conductor).starts_over(ago) {
      result.state is not :following and @conductor.since_beat() == ago + audio.size
    } else if (old @conductor).is_noticed_in_time(ago) {
      result.state is not :waiting
    }
  }

  // A stop lasts until the next beat, and that beat releases nothing, however soon it comes.
  claim if result.state is :waiting and @conductor.knows_tempo() { @conductor.had_stopped(0) }
  claim if result.beat_ago is some(ago) {
    if (old @conductor).had_stopped(ago) {
      @released_nothing_since(old self) and @time_left() == 0 and not @conductor.knows_tempo()
    }
  } else {
    every ago in 0..=samples.max_period - audio.size {
      // It keeps the time at which it began, so a beat that fell before it doesn't follow it.
      if (old @conductor).had_stopped(ago) {
        @conductor.had_stopped(ago + audio.size)
      } else if @conductor.knows_tempo() {
        not @conductor.had_stopped(ago + audio.size)
      }
    }
  }

  // It doesn't forget a beat too soon, or give up early on a baton that's moving.
  claim if result.beat_ago is none and (old @conductor).must_remember(audio.size) {
    old @conductor.since_beat() is some(time) and @conductor.since_beat() == time + audio.size
  }

  claim if result.beat_ago is none and old @time_left() > 0 and not @conductor.looks_still() {
    result.state is not :waiting and @time_left() == max(old @time_left() - audio.size, 0)
  }

  // Each beat but the first of a count-in has a size, which is kept until there's another.
  claim (result.swing_mm is not none)
    == (result.beat_ago is some(ago) and not (old @conductor).starts_over(ago))
  claim if result.swing_mm is some(size) {
    size >= 0 and @dynamics.latest_swing_mm == size
  } else {
    @dynamics.latest_swing_mm == old @dynamics.latest_swing_mm
  }

  // A stroke takes its force from the very level that the frame reports, and keeps it.
  claim @dynamics.full_swing_mm == old @dynamics.full_swing_mm and result.level == @dynamics.level()
  claim every i in 0..@size() { @figures[i].plays_at(old @figures[i], result.level) }

  // The plan comes from the conductor alone, which never sees the level.
  spec watched = (old @conductor).watched(reading, audio.size, old @figures)
  claim identical(@conductor, watched.advanced(audio.size))
  claim every i in 0..@size() {
    @figures[i].obeys(old @figures[i], watched.plan(), audio.size)
  }

  // The memory is fixed, and the work doesn't depend on the score's length or on the past.
  claim never allocates
  claim never frees
  claim cost.steps() <= 5000 + 30_000 * @size()

  span = audio.size
  beat = @conductor.watch(reading, span, @figures)
  swing_mm = beat?.swing_mm
  if swing_mm is not none { @dynamics.latest_swing_mm = swing_mm }
  level = @dynamics.level()
  plan = @conductor.plan()
  @conductor.advance(span)
  prove if plan is some(current) { current == @conductor.plan_before(span) }

  edit mix = @mix[..span]
  mix.fill(0)
  for done, edit player in @figures {
    invariant every i in 0..done { @figures[i].obeys(old @figures[i], plan, span) }
    invariant every i in 0..done { @figures[i].plays_at(old @figures[i], level) }
    invariant every i in 0..done { @figures[i].has_rung(old @figures[i], span, rendered: span) }

    player.step(plan, span, level)
    player.render(edit mix)
  }

  for at, sample in mix { audio[at] = i16(sample.clamp(-32_768, 32_767)) }

  frame = Frame { state: :waiting, beat_ago: beat?.ago, next_beat_in: none, swing_mm, level }
  if @figures.all(player => player.is_finished()) {
    Frame { ..frame, state: :finished }
  } else if plan is some(current) {
    Frame { ..frame, state: :following, next_beat_in: current.period - current.age }
  } else {
    frame
  }
}

// Returns the pose of the figure that plays a part.
pub fn Band.pose(self, part: Size) -> Pose {
  require part < @size()
  claim result.released == @figures[part].released() and result.played == @figures[part].played()
  claim result.strikes == @figures[part].strikes
  claim @figures[part].holds_arms_at(result.arms)
  claim never allocates

  player = @figures[part]
  Pose {
    arms: player.arms(),
    released: player.released(),
    played: player.played(),
    strikes: player.strikes,
  }
}

// How long the band would go on releasing strokes, at most, if no more beats came.
pub spec fn Band.time_left(self) -> Int { @conductor.time_left() }

pub spec fn Band.released_nothing_since(self, before: Band) -> Bool {
  @size() == before.size()
    and every i in 0..@size() { @figures[i].released() == before.figures[i].released() }
}

// Whether two bands differ only in their full swings, and in how loud they are.
spec fn Band.keeps_time_with(self, other: Band) -> Bool {
  identical(@conductor, other.conductor) and conductor.keep_time(@figures, other.figures)
}

// Nothing calls this. It proves that two such bands land every note on the same sample, and are
// still such a pair afterward, whichever full swing each is given before a reading.
fn prove_same_samples(
  edit a: Band,
  edit b: Band,
  swings: (FullSwingMm?, FullSwingMm?),
  reading: Reading,
  edit audio: [i16],
) {
  require 1 <= audio.size <= max_span
  proved require a.keeps_time_with(b)
  claim a.keeps_time_with(b)
  claim every i in 0..a.size() { a.figures[i].strikes_with(b.figures[i]) }

  a.set_full_swing(swings.0)
  b.set_full_swing(swings.1)
  spec (first, second) = (a, b)
  _ = a.step(reading, edit audio)
  _ = b.step(reading, edit audio)

  proof conductor.ignores_forces(
    first.conductor, reading, audio.size, first.figures, second.figures,
  )
  spec plan = first.conductor.watched(reading, audio.size, first.figures).plan()
  prove every i in 0..a.size() {
    a.figures[i].keeps_time_with(b.figures[i]) and a.figures[i].strikes_with(b.figures[i])
  } by {
    figure.plan_decides_time(
      first.figures[i],
      second.figures[i],
      a.figures[i],
      b.figures[i],
      plan,
      audio.size,
    )
  }
}

// Nor does anything call these. This one proves that such a pair is still one after both are given
// the same wind-up.
fn prove_still_in_time(edit a: Band, edit b: Band, part: Size, ms: WindUpMs) {
  require part < a.size()
  proved require a.keeps_time_with(b)
  claim a.keeps_time_with(b)

  a.set_wind_up(part, ms)
  b.set_wind_up(part, ms)
}

// A new band that's given a wind-up is the very band that would have been made with it. So the same
// goes for any number of them.
fn prove_as_if_made(parts: List<Part>, part: Size, ms: WindUpMs) -> ProofOnly<Bool>
    fails OutOfOrder {
  require part < parts.size
  claim if succeeds { result }

  var changed = Band.new(parts), new_parts = parts
  changed.set_wind_up(part, ms)
  new_parts[part].wind_up_ms = ms
  made = Band.new(new_parts)
  proof_only(identical(changed, made))
}

// Of two wind-ups with no reading between, the earlier leaves no trace.
fn prove_later_counts(edit a: Band, edit b: Band, part: Size, earlier: WindUpMs, later: WindUpMs) {
  require part < a.size()
  proved require identical(a, b)
  claim identical(a, b)

  a.set_wind_up(part, earlier)
  a.set_wind_up(part, later)
  b.set_wind_up(part, later)
}
