// Makes each figure's sound, in integers. A note is a few partials that fade at their own rates.
// Every sample depends only on the note and its age, so the inner loop runs in vector lanes, and a
// note can start anywhere in a span.

import cost
import ./dynamics { Force }
import ./samples { max_span, per_ms, sample_rate }
import ./score { Instrument, Note }

// The most notes of one figure that ring at once. Another takes the place of the oldest.
pub const voice_count = 8

// No note rings for longer than this.
pub const longest = 2000 * per_ms

// A sum of samples. It saturates, but only far above what a speaker can play.
const loudest = 1 << 30

pub type Amplitude = i32 where -loudest <= it <= loudest

// `ratio` is its frequency as a percentage of the note's, or 0 for noise. `peak` is its amplitude
// at the start of a note of full loudness.
data Partial { ratio: Int, peak: Int, length: Int }
  where 0 <= ratio <= 1000 and 0 <= peak <= 8192 and per_ms <= length <= longest

fn partial(ratio: Int, peak: Int, ms: Int) -> Partial {
  require 0 <= ratio <= 1000, 0 <= peak <= 8192, 1 <= ms <= longest / per_ms

  Partial { ratio, peak, length: ms * per_ms }
}

// Each instrument's peaks add up to at most a quarter of full scale, so four notes can't clip.
table timbre(instrument: Instrument) -> [Partial; 3] {
  :bell      => [partial(100, 4600, 2000), partial(276, 2200, 900), partial(540, 1300, 350)]
  :xylophone => [partial(100, 5600, 700), partial(300, 1700, 220), partial(0, 800, 12)]
  :bass      => [partial(100, 4700, 1300), partial(200, 2300, 800), partial(300, 1100, 400)]
  :drum      => [partial(100, 4300, 300), partial(159, 1600, 160), partial(0, 2200, 130)]
}

// How far each pitch's phase turns in a sample, where 2^32 is a full turn.
const phase_steps: [u32; 128] = equal_temperament() else panic("a pitch is too high")

// This runs as the package is built, so the band itself needs no floats.
fn equal_temperament() -> [u32; 128]? {
  var steps = [u32(0); 128]
  for pitch in 0..128 {
    hertz = 440.0 * F64(2).pow(F64(pitch - 69) / 12.0)
    step = (hertz / F64(sample_rate) * F64(1 << 32)).round()
    steps[pitch] = u32(try step.to_int(0, 0xffff_ffff))
  }

  steps
}

// A voice's age is negative until the sample at which its note starts.
type Age = Int where -max_span < it <= longest
type Voice { note: Note = Note { tick: 0, pitch: 0 }, force: Force = 100, age: Age = longest }

pub type Synth {
  pub readonly instrument: Instrument,
  voices: [Voice; voice_count],
  next: Int = 0,
  // Every note that has ever been given a voice.
  pub readonly started: ProofOnly<List<Note>> = proof_only([]),
} where 0 <= next < voice_count
  // Each of the latest notes has a voice of its own.
  claim @next == @started.size % voice_count
  claim every index in max(@started.size - voice_count, 0)..@started.size {
    @voices[index % voice_count].note == @started[index]
  }

pub fn Synth.new(instrument: Instrument) -> Synth {
  Synth { instrument, voices: [Voice {}; voice_count] }
}

// Starts a note `offset` samples into the next span that's rendered.
pub fn Synth.start(edit self, note: Note, offset: Int, force: Force) {
  require 0 <= offset < max_span
  claim @started == old @started + [note]
  claim @voices[old @next] == Voice { note, force, age: -offset }

  @started = proof_only(@started + [note])
  @voices[@next] = Voice { note, force, age: -offset }
  @next = (@next + 1) % voice_count
}

// Adds the next span of sound to `mix`.
pub fn Synth.render(edit self, edit mix: [Amplitude]) {
  require mix.size <= max_span
  claim @started == old @started
  claim @is_older_than(old self, mix.size)
  claim cost.steps() <= 30 * max_span

  for edit voice in @voices {
    if voice.age == longest { continue }
    for each_partial in timbre(@instrument) { add_partial(edit mix, voice, each_partial) }
    voice.age = min(voice.age + mix.size, longest)
  }
}

simd fn add_partial(edit mix: [Amplitude], voice: Voice, partial: Partial) {
  require mix.size <= max_span
  claim cost.steps() <= max_span + 10

  // A partial above half the sample rate would be heard at a false pitch.
  step = Int(phase_steps[voice.note.pitch]) * partial.ratio / 100
  if step >= 1 << 31 { return }

  peak = i32(partial.peak * voice.note.loudness_at(voice.force) / 127)
  fade = u32((1 << 30) / partial.length)
  (from, to) = (max(-voice.age, 0), min(partial.length - voice.age, mix.size))
  if from >= to { return }

  // Each sample is worked out from its index alone, or the loops wouldn't be vectorized.
  edit out = mix[from..to]
  age = u32(voice.age + from)
  left = u32(partial.length - voice.age - from)
  if partial.ratio == 0 {
    for i in 0..out.size {
      out[i] = mixed(out[i], noise(age + u32(i)), (left - u32(i)) * fade, peak)
    }
  } else {
    for i in 0..out.size {
      out[i] = mixed(out[i], sine((age + u32(i)) *% u32(step)), (left - u32(i)) * fade, peak)
    }
  }
}

type Wave = i32 where -32_768 <= it <= 32_768

// Two parabolas. Their faint odd harmonics suit a toy.
inline fn sine(phase: u32) -> Wave {
  x = i32.wrap(phase) >> 16
  (x * (32_768 - i32(x.abs()))) >> 13
}

inline fn noise(age: u32) -> Wave {
  hash = age *% 0x9e37_79b1
  i32.wrap((hash ^ (hash >> 15)) *% 0x85eb_ca6b) >> 16
}

// `left` runs from 2^30 down to 0 as a partial fades. The envelope is its fourth power, which falls
// much as a real decay does, but ends at exactly zero.
inline fn mixed(sum: Amplitude, wave: Wave, left: u32, peak: i32) -> Amplitude {
  require 0 <= peak <= 8192

  linear = i32(min(left >> 15, 32_768))
  squared = (linear * linear) >> 15
  envelope = (squared * squared) >> 15
  (sum + ((((wave * envelope) >> 15) * peak) >> 15)).clamp(-loudest, loudest)
}

// How much of one of the latest notes has been rendered, by its position in `started`.
pub spec fn Synth.age(self, index: Int) -> Int { @voices[index.floor_mod(voice_count)].age }

pub spec fn Synth.force(self, index: Int) -> Int { @voices[index.floor_mod(voice_count)].force }

// Each voice has the note and the force that it had, and has rung for one more span.
pub spec fn Synth.is_older_than(self, before: Synth, span: Int) -> Bool {
  @instrument == before.instrument and every i in 0..voice_count {
    @voices[i].note == before.voices[i].note
      and @voices[i].force == before.voices[i].force
      and @voices[i].age == min(before.voices[i].age + span, longest)
  }
}
