// Runs a band as a user would, and records what it did. Times are in seconds.

import ../clockwork { Band, FullSwingMm, Note, Part, Reading, State, WindUpMs }
import ../core/synth { Amplitude, Synth }
import ../waving { Hand }
import ./times { seconds }

// The tests' usual rate of 200 readings a second.
pub const span = 240

// A part with a note every `spacing` ticks.
pub fn even_part(wind_up_ms: WindUpMs, spacing: Int, beats: Int) -> Part {
  notes =
    List.filled_by(beats * 480 / spacing, i => Note { tick: u32(i * spacing), pitch: 60 + i % 12 })
  Part { instrument: :drum, wind_up_ms, notes }
}

// A part with a note at each of these ticks.
pub fn part_at(wind_up_ms: WindUpMs, ticks: [Int]) -> Part {
  Part {
    instrument: :bell,
    wind_up_ms,
    notes: ticks.map(tick => Note { tick: u32(tick), pitch: 60 }),
  }
}

// One quick figure, with a note on each beat.
pub fn soloist(beats: Int = 16) -> List<Part> { [even_part(100, 480, beats)] }

// A quick, a middling and a slow figure.
pub fn trio(beats: Int) -> List<Part> {
  [
    even_part(60, 120, beats),
    Part { ..even_part(220, 240, beats), instrument: :xylophone },
    Part { ..even_part(650, 480, beats), instrument: :bass },
  ]
}

// For each part, `releases` has the start of the step in which each note was released, and
// `landings` has when each sounded. `wind_ups` and `forces` have the wind-up and the force that
// each should have, and `loudnesses` has how loud it was. `echoes` has a synthesizer of the stage's
// own for each part, which plays the strikes that the band reports. `heard` has the time of each
// beat that it reported, and `swings` has the size that came with it.
pub data Stage {
  band: Band,
  parts: List<Part>,
  now: Int = 0,
  state: State = :waiting,
  heard: List<F64> = [],
  swings: List<Int?> = [],
  full_swing: FullSwingMm? = none,
  level: Int = 100,
  // When the latest frame said that the next beat would be.
  expected: F64? = none,
  releases: List<List<F64>>,
  landings: List<List<F64>>,
  wind_ups: List<List<F64>>,
  forces: List<List<Int>>,
  loudnesses: List<List<Int>>,
  echoes: List<Synth>,
  sound: List<i16> = [],
}

pub fn Stage.new(parts: List<Part>) -> Stage {
  empty = List.filled(parts.size, List<F64>())
  echoes = parts.map(part => Synth.new(part.instrument))
  forces = List.filled(parts.size, List<Int>())
  Stage {
    band: Band.new(parts),
    parts,
    releases: empty,
    landings: empty,
    wind_ups: empty,
    forces,
    loudnesses: forces,
    echoes,
  }
}

pub fn Stage.set_full_swing(edit self, mm: FullSwingMm?) {
  @full_swing = mm
  @band.set_full_swing(mm)
}

pub fn Stage.set_wind_up(edit self, part: Size, ms: WindUpMs) {
  @parts[part].wind_up_ms = ms
  @band.set_wind_up(part, ms)
}

// The plain version of the level, from the sizes that the band has reported.
fn Stage.plain_level(self) -> Int {
  full = @full_swing else return 100
  for swing in reverse @swings {
    if swing is some(mm) { return min(100 * mm / full, 100) }
  }

  100
}

// Every step also checks the rules that hold whatever the baton does.
pub fn Stage.step(edit self, reading: Reading, size: Size = span) {
  // The buffer isn't silent to begin with, since the band has to overwrite all of it.
  var audio = [i16(1); 960], echo = [Amplitude(0); 960]
  frame = @band.step(reading, edit audio[..size])
  @state = frame.state
  @expected = frame.next_beat_in.map(time => seconds(@now + time))
  if frame.beat_ago is some(ago) {
    @heard.push(seconds(@now - ago))
    @swings.push(frame.swing_mm)
  } else {
    expect frame.swing_mm is none
  }

  @level = frame.level
  expect @level == @plain_level()
  for index, part in @parts {
    expect @band.wind_up_ms(index) == part.wind_up_ms
    pose = @band.pose(index)
    while @releases[index].size < pose.released {
      expect @state != :waiting
      @releases[index].push(seconds(@now))
      @wind_ups[index].push(F64(part.wind_up_ms) / 1000.0)
      @forces[index].push(max(part.softest_level, @level))
    }

    for slot in pose.strikes {
      strike = slot else continue
      expect strike.index == @landings[index].size and strike.note == part.notes[strike.index]
      expect 0 <= strike.offset < size

      landing = seconds(@now + strike.offset)
      extra = landing - @releases[index][strike.index] - @wind_ups[index][strike.index]
      expect -1e-9 < extra < 0.02
      expect @landings[index].last() is not some(previous) or previous <= landing
      @landings[index].push(landing)

      loudness = strike.loudness()
      expect strike.force == @forces[index][strike.index]
      expect loudness == (strike.note.loudness * strike.force).ceil_div(100)
      expect 0 < loudness <= strike.note.loudness
      @loudnesses[index].push(loudness)
      @echoes[index].start(Note { ..strike.note, loudness }, strike.offset, force: 100)
    }

    expect pose.played == @landings[index].size
    if pose.played == pose.released { expect pose.arms == [0, 0] }
    @echoes[index].render(edit echo[..size])
  }

  // What's heard is just the strikes that were reported, each on its part's instrument.
  expect audio[..size] == echo[..size].map(sum => i16(sum.clamp(-32_768, 32_767)))
  @sound.extend(audio[..size])
  @now += size
}

pub fn Stage.follow(edit self, edit hand: Hand, until: F64) {
  while seconds(@now) < until { @step(hand.reading(seconds(@now))) }
}

// Returns how far the worst of some notes was from its place between the baton's beats. `beats[0]`
// is the score's beat `first`, and notes outside of `beats` are left out, as are those that
// sounded before `since`.
pub fn Stage.worst_error(self, beats: [F64], first: Int = 0, since: F64 = 0.0) -> F64 {
  var errors = List<F64>()
  for index, part in @parts {
    for i, note in part.notes {
      beat = Int(note.tick) / 480 - first
      if beat < 0 or beat + 1 >= beats.size or @landings[index][i] < since { continue }
      due = beats[beat] + (beats[beat + 1] - beats[beat]) * F64(note.tick % 480) / 480.0
      errors.push((@landings[index][i] - due).abs())
    }
  }

  errors.max() else panic("no note was compared, so the test would show nothing")
}

// Expects the whole score to have been played, one of its beats to each of the hand's, with no note
// 50 ms off.
pub fn Stage.expect_on_beats(self, beats: [F64]) {
  expect @state == :finished

  first = beats.find_min_by(time => (time - @landings[0][0]).abs()) else panic("no beats")
  expect 2 <= first <= 4 and @worst_error(beats[first..]) < 0.05
}

// Has a hand beat 13 times, going through its heights over and over, and expects the trio to play
// every beat on time. `reading_of` gives the baton's reading at a time.
pub fn expect_trio_on_beats(
  take hand: Hand,
  tempo: Int,
  heights_mm: [Int],
  reading_of: fn(edit Hand, F64) -> Reading = own_reading,
) {
  period = 60.0 / F64(tempo)
  heights = List.filled_by(12, i => F64(heights_mm[i % heights_mm.size]) / 1000.0)
  hand.add_phrase(2.0, List.filled(12, period), heights)

  var stage = Stage.new(trio(8))
  while seconds(stage.now) < 2.0 + 12.5 * period {
    stage.step(reading_of(edit hand, seconds(stage.now)))
  }

  stage.expect_on_beats(hand.beats())
}

pub fn own_reading(edit hand: Hand, time: F64) -> Reading { hand.reading(time) }
