// "Broder Jakob", as a round for a bell and a xylophone, with a bass and a drum.

import clockwork { Note, Part, Pitch, ticks_per_beat }

const eighth = ticks_per_beat / 2

// Each phrase is a bar of (pitch, eighths), and is played twice.
const phrases: List<List<(Pitch, Int)>> = [
  [(72, 2), (74, 2), (76, 2), (72, 2)],
  [(76, 2), (77, 2), (79, 4)],
  [(79, 1), (81, 1), (79, 1), (77, 1), (76, 2), (72, 2)],
  [(72, 2), (67, 2), (72, 4)],
]

const beats = 40

pub fn parts() -> List<Part> {
  [
    Part { instrument: :bell, wind_up_ms: 300, notes: melody(first_beat: 0) },
    Part { instrument: :xylophone, wind_up_ms: 120, notes: melody(first_beat: 8) },
    Part { instrument: :bass, wind_up_ms: 650, notes: bass_line() },
    Part { instrument: :drum, wind_up_ms: 200, notes: drumming() },
  ]
}

fn melody(first_beat: Int) -> List<Note> {
  var notes = List<Note>(), tick = first_beat * ticks_per_beat
  for phrase in phrases {
    for (pitch, eighths) in phrase + phrase {
      notes.push(Note { tick: u32(tick), pitch, loudness: 120 })
      tick += eighths * eighth
    }
  }

  notes
}

fn bass_line() -> List<Note> {
  List.filled_by(beats - 1, beat => {
    Note { tick: u32(beat * ticks_per_beat), pitch: if beat % 2 == 0 { 48 } else { 43 } }
  })
}

fn drumming() -> List<Note> {
  var notes = List<Note>()
  for beat in 0..beats - 1 {
    tick = beat * ticks_per_beat
    notes.push(Note { tick: u32(tick), pitch: if beat % 2 == 0 { 41 } else { 53 }, loudness: 90 })
    if beat % 4 == 3 {
      notes.push(Note { tick: u32(tick + eighth), pitch: 53, loudness: 50 })
    }
  }

  notes
}
