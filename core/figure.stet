// One mechanical player. It has two arms, which take the notes of its part in turn. A stroke is
// released a wind-up time before its note is due, and from then on only time moves it.

import ./plan { Plan }
import ./samples { Span, max_span }
import ./score { Note, Part, max_wind_up }
import ./synth { Level, Synth }

pub const arm_count = 2

// The time until a stroke lands.
type Countdown = Int where 0 <= it < max_wind_up + max_span

// An arm's height, from 0 where it touches its instrument to full_lift.
pub const full_lift = 1000

pub type Lift = Int where 0 <= it <= full_lift

// A note that sounded `offset` samples after a reading. `index` is its position in its part.
pub data Strike { index: Size, note: Note, offset: Int }

// The notes before `played` have sounded, and those from there to `released` are under way. Note n
// belongs to arm n % arm_count.
pub type Figure {
  pub readonly part: Part,
  pub readonly released: Size = 0,
  pub readonly played: Size = 0,
  countdowns: [Countdown; arm_count] = [0; arm_count],
  // The notes that sounded in the latest span, in order.
  pub readonly strikes: [Strike?; arm_count] = [none; arm_count],
  synth: Synth,
} where played <= released <= part.notes.size and released <= played + arm_count

pub fn Figure.new(take part: Part) -> Figure { Figure { synth: Synth.new(part.instrument), part } }

pub fn Figure.is_finished(self) -> Bool { @played == @part.notes.size }

// The first note that hasn't been released.
pub fn Figure.next_note(self) -> Note? { try @part.notes.get(@released) }

// Returns the least time in which that note could sound.
pub fn Figure.time_needed(self) -> Int {
  is_busy = @released == @played + arm_count
  @part.wind_up() + if is_busy { @countdowns[@played % arm_count] } else { 0 }
}

// Returns each arm's height. An arm with no stroke under way lies on its instrument.
pub fn Figure.arms(self) -> [Lift; arm_count] {
  var arms = [Lift(0); arm_count]
  for index in @played..@released {
    arm = index % arm_count
    arms[arm] = lift(@countdowns[arm] * 1000 / @part.wind_up())
  }

  arms
}

// Takes the thousandths of a stroke that are left. A cam eases the arm up for three quarters of the
// stroke, and then lets it fall.
fn lift(left: Int) -> Lift {
  require 0 <= left <= 1000

  if left < 250 {
    fallen = 4 * (250 - left)
    full_lift - fallen * fallen / 1000
  } else {
    risen = (1000 - left) * 4 / 3
    risen * risen * (3000 - 2 * risen) / 1_000_000
  }
}

// Moves on by one span. With no plan, the figure only finishes the strokes that are under way.
pub fn Figure.step(edit self, plan: Plan?, span: Span) {
  if plan is some(current) {
    for _ in 0..arm_count { @release_if_due(current, span) }
  }

  for i in 0..arm_count { @strikes[i] = @strike_if_due(span) }
  for index in @played..@released { @countdowns[index % arm_count] -= span }
}

// Adds the sound of the latest span to `mix`.
pub fn Figure.render(edit self, edit mix: [Level]) {
  require mix.size <= max_span

  @synth.render(edit mix)
}

// A note that's overdue is released as soon as an arm is free, and lands late.
fn Figure.release_if_due(edit self, plan: Plan, span: Span) {
  note = @next_note() else return
  if @released == @played + arm_count { return }

  delay = max(plan.time_until(note.tick) - @part.wind_up(), 0)
  if delay >= span { return }

  @countdowns[@released % arm_count] = delay + @part.wind_up()
  @released += 1
}

fn Figure.strike_if_due(edit self, span: Span) -> Strike? {
  index = @played
  offset = @countdowns[index % arm_count]
  if index == @released or offset >= span { return none }

  note = @part.notes[index]
  @synth.start(note, offset)
  @played += 1
  Strike { index, note, offset }
}
