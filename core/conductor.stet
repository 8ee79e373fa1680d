// Turns the baton's readings into a plan for the figures, by deciding which beat of the score each
// beat of the baton is.

import ./detector { Detector, Reading }
import ./figure { Figure }
import ./plan { Plan, ScoreBeat }
import ./samples { Span }
import ./tracker { Delay, Tracker }

// A beat that's later than any note.
const past_the_end = 10_000_000

pub type Conductor { detector: Detector, tracker: Tracker, beat: ScoreBeat = 0 }

pub fn Conductor.new() -> Conductor {
  Conductor { detector: Detector.new(), tracker: Tracker.new() }
}

// Returns the plan that the figures should follow now, or none if they should wait.
pub fn Conductor.plan(self) -> Plan? {
  if @tracker.stage is :following { @timing() } else { none }
}

fn Conductor.timing(self) -> Plan {
  Plan { beat: @beat, age: @tracker.age, period: @tracker.period }
}

// Takes a reading. If that reveals a beat, returns how long ago it was.
pub fn Conductor.watch(edit self, reading: Reading, span: Span, figures: [Figure]) -> Delay? {
  delay = try @detector.read(reading, span)
  match @tracker.hear(delay) {
    :ignored => return none
    :first => {}
    :locked => @beat = last_playable_beat(@timing(), figures)
    :followed => @beat = min(@beat + 1, past_the_end)
  }

  delay
}

pub fn Conductor.advance(edit self, span: Span) { @tracker.advance(span) }

// Returns the furthest that the score could be while every figure still has time for its next note.
fn last_playable_beat(plan: Plan, figures: [Figure]) -> ScoreBeat {
  var beat = past_the_end
  for figure in figures {
    note = figure.next_note() else continue
    beat = min(beat, plan.last_beat_allowing(note.tick, figure.time_needed()))
  }

  beat
}
