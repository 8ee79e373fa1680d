import ./samples { Span }
import ./score { Loudness, Pitch }

fn rendered(edit synth: Synth, size: Size, span: Span) -> List<Amplitude> {
  var out = List<Amplitude>.filled(size, 0)
  for at in 0..size by span { synth.render(edit out[at..min(at + span, size)]) }
  out
}

fn sound_of(instrument: Instrument, note: Note, size: Size) -> List<Amplitude> {
  var synth = Synth.new(instrument)
  synth.start(note, 0, force: 100)
  rendered(edit synth, size, 240)
}

// The plain version, which works out one sample in floats.
fn plain_sample(instrument: Instrument, note: Note, age: Int) -> F64 {
  var total = 0.0
  for part in timbre(instrument) {
    hertz = 440.0 * F64(2).pow(F64(note.pitch - 69) / 12.0) * F64(part.ratio) / 100.0
    if age < 0 or age >= part.length or hertz >= 24_000.0 { continue }

    turns = hertz * F64(age) / 48_000.0
    x = turns - turns.round()
    wave = if part.ratio == 0 {
      F64(noise(u32(age))) / 32_768.0
    } else {
      8.0 * x * (1.0 - 2.0 * x.abs())
    }

    envelope = (1.0 - F64(age) / F64(part.length)).powi(4)
    total += wave * envelope * F64(part.peak * note.loudness) / 127.0
  }

  total
}

type Offset = Int where 0 <= it < max_span

test "a note matches the plain version closely, however it's cut up" (
  instrument: Instrument,
  note: Note,
  offset: Offset,
  span: Span,
) {
  var synth = Synth.new(instrument)
  synth.start(note, offset, force: 100)
  for at, sample in rendered(edit synth, 2000, span) {
    expect (F64(sample) - plain_sample(instrument, note, at - offset)).abs() < 8.0
  }
}

test "a note matches the plain version to its end, and is then silent" {
  (instrument, note) = (each(Instrument.all), Note { tick: 0, pitch: 69, loudness: 127 })
  sound = sound_of(instrument, note, longest + 1000)
  for at in 0..sound.size by 7 {
    expect (F64(sound[at]) - plain_sample(instrument, note, at)).abs() < 8.0
  }

  expect sound[2000 * per_ms..].all(sample => sample == 0)
}

test "the A above middle C rings at 440 Hz" {
  // A quarter of a second, from the middle of a cycle, after the overtones have faded.
  tail = sound_of(:bell, Note { tick: 0, pitch: 69 }, 60_055)[48_055..]
  var rises = 0
  for i in 1..tail.size { rises += Int(tail[i - 1] < 0 and tail[i] >= 0) }
  expect rises == 110
}

// The plain version borrows `noise`, so it can't tell if that's wrong.
test "noise is spread evenly over the whole range, and one sample doesn't predict the next" {
  var pairs = [0; 16]
  for age in u32(0)..16_000 {
    (first, second) = (Int(noise(age)) + 32_768, Int(noise(age + 1)) + 32_768)
    pairs[first / 16_384 * 4 + second / 16_384] += 1
  }

  expect pairs.all(count => 900 < count < 1100)
}

test "notes ring together, and a ninth replaces the oldest" {
  var synth = Synth.new(:bell)
  notes = List.filled_by(9, i => Note { tick: 0, pitch: 60 + i })
  for note in notes { synth.start(note, 0, force: 100) }

  alone = notes[1..].map(note => sound_of(:bell, note, 500))
  for at, sample in rendered(edit synth, 500, 240) {
    expect sample == alone.sum(sound => sound[at])
  }
}

test "no instrument is louder than a quarter of full scale" {
  expect timbre(each(Instrument.all)).sum(part => part.peak) <= 8192
}
