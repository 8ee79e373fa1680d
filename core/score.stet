// What the band is asked to play.

import ./dynamics { Force, scaled }
import ./samples { per_ms, sample_rate }

// This divides into halves, triplets and quintuplets, and is common in MIDI files.
pub const ticks_per_beat = 480

// A MIDI note number, where 60 is middle C.
pub type Pitch = Int where 0 <= it <= 127

// As a MIDI velocity.
pub type Loudness = Int where 1 <= it <= 127

pub type WindUpMs = Int where 1 <= it <= 65_535

pub type Instrument = bell | xylophone | bass | drum

// Every instrument is struck and then rings by itself, so a note has a start but no length.
pub data Note { tick: u32, pitch: Pitch, loudness: Loudness = 100 }

pub fn Note.loudness_at(self, force: Force) -> Loudness {
  claim result == (@loudness * force).ceil_div(100)

  // No note is louder than it's written, or silent.
  claim 0 < result <= @loudness

  scaled(@loudness, force)
}

// One figure's notes, in order of tick, and the time from the release of its stroke to the sound.
pub data Part {
  instrument: Instrument,
  wind_up_ms: WindUpMs,
  notes: List<Note>,
  // Its strokes have at least this force, however small the swings are.
  softest_level: Force = 20,
}

pub const max_wind_up = 65_535 * per_ms

// In samples.
pub fn Part.wind_up(self) -> Int {
  claim result * 1000 == @wind_up_ms * sample_rate

  @wind_up_ms * per_ms
}

// Returns the index of a note that's earlier than the one before it, if there is one.
pub fn Part.misplaced_note(self) -> Int? {
  claim (result is none) == is_in_order(@notes)
  claim if result is some(i) { 1 <= i < @notes.size and @notes[i].tick < @notes[i - 1].tick }

  for i in 1..@notes.size {
    if @notes[i].tick < @notes[i - 1].tick { return i }
  }

  none
}

pub spec fn is_in_order(notes: [Note]) -> Bool {
  every i in 1..notes.size { notes[i - 1].tick <= notes[i].tick }
}
