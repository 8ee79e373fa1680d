// Times an hour of conducting at 200 readings a second, for ordinary and for very busy bands.

import clockwork { Band, Instrument, Note, Part, sample_rate, ticks_per_beat }
import ../waving { Hand }

const span = sample_rate / 200
const minutes = 60
const beats = 120 * minutes

fn part(instrument: Instrument, notes_per_beat: Int) -> Part {
  notes = List.filled_by(beats * notes_per_beat, i => {
    Note { tick: u32(i * ticks_per_beat / notes_per_beat), pitch: 48 + i % 36 }
  })

  Part { instrument, wind_up_ms: 100, notes }
}

fn time(name: Str, parts: List<Part>) {
  // The readings are made beforehand, so that only the band is timed.
  var hand = Hand.new()
  hand.add_phrase(1.0, List.filled(beats + 2, 0.5))
  readings = List.filled_by((60 * minutes + 3) * 200, i => hand.reading(F64(i) / 200.0))

  var band = Band.new(parts), audio = [i16(0); span], checksum = 0
  start = Clock.monotonic()
  for reading in readings {
    _ = band.step(reading, edit audio)
    checksum += audio[span - 1]
  }

  elapsed = Clock.monotonic() - start
  for index, each_part in parts {
    if band.pose(index).played != each_part.notes.size { panic("a figure didn't finish") }
  }

  nanoseconds = elapsed.micros() * 1000 / readings.size
  Console.print("{name}: {nanoseconds} ns a reading (checksum {checksum})")
}

fn main() {
  time("no figures", [])
  time("4 figures, 2 notes a beat", Instrument.all.map(instrument => part(instrument, 2)))
  time("16 bells, every voice ringing", List.filled(16, part(:bell, 8)))
}
