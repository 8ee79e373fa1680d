# clockwork
A toy band of mechanical figures that follows a waved baton. Give it a score and an accelerometer's readings. It finds the beats, predicts the next with an integer filter, and releases each figure's stroke early enough to land on it. Big swings can play loud, and small ones soft. It returns arm positions and sound, and uses no ports.

Add it with `stet add PATH/TO/THIS/FOLDER toys/clockwork`.

```stet
import toys/clockwork { Band, Note, Part, sample_rate, ticks_per_beat }
import toys/clockwork/waving { Hand }

fn main() {
  notes = List.filled_by(4, beat => Note { tick: u32(beat * ticks_per_beat), pitch: 72 + 2 * beat })
  var band = Band.new([Part { instrument: :bell, wind_up_ms: 300, notes }])

  // This stands in for a sensor. It beats at 1 s, and then five more times, 0.5 s apart.
  var hand = Hand.new()
  hand.add_phrase(1.0, List.filled(5, 0.5))

  var audio = [i16(0); 240]  // At 200 readings a second, each one lasts 240 samples.
  for now in 0..5 * sample_rate by audio.size {
    frame = band.step(hand.reading(F64(now) / F64(sample_rate)), edit audio)

    // A real program would now play `audio`, and draw `pose.arms`.
    pose = band.pose(0)
    for slot in pose.strikes {
      strike = slot else continue
      time = F64(now + strike.offset) / F64(sample_rate)
      Console.print("pitch {strike.note.pitch} at {time.to_fixed(1)} s")
    }

    if frame.state is :finished { break }
  }
}
```
It prints four notes, at 2.0, 2.5, 3.0 and 3.5 s. The first two beats count the band in.

| Call | What it does |
|-|-|
| `Band.new(parts)` | Makes a figure for each part. A part has an instrument (`bell`, `xylophone`, `bass` or `drum`), a wind-up time, notes and a softest level. It fails with `OutOfOrder` unless the notes are in order of tick. |
| `band.step(reading, edit audio)` | Takes a `Reading { x, y, z }` in thousandths of g, gravity included, and fills `audio` with 48 kHz mono sound. It returns the band's state, any beat that it found and the size of its swing, the time until the next, and the level. |
| `band.set_full_swing(mm)` | Sets the size of swing that plays the notes as they're written, from 50 to 1000 mm, or removes it with `none`. Call it between any two readings. |
| `band.set_wind_up(part, ms)` | Gives one figure a new wind-up, from 1 to 65,535 ms. Call it between any two readings. |
| `band.wind_up_ms(part)` | Returns the wind-up that a figure was last given, by its part or by `set_wind_up`. |
| `band.pose(part)` | Returns a figure's two arm heights, from 0 to `full_lift`, and the notes that it has just struck. |

The size of `audio` is the time until the next reading. It may vary, but has to be from 1 to 960 samples (20 ms). If a reading is lost, pass the last one again. The last notes ring for up to 2 s after `:finished`, so keep stepping to hear them out.

Set the sensor's range to 16 g, since one that clips can lose quick beats, or add false ones. Its noise should have a standard deviation of at most 0.08 g. More than that can start a resting band, and the fewer readings there are a second, the less it takes.

A figure's two arms take its notes in turn, and an arm is free from the reading after its stroke lands. So leave at least the wind-up plus the time between readings from each note to the next but one, at the fastest tempo that you expect. With a 500 ms wind-up, even notes can be 260 ms apart at 50 readings a second, or 253 ms at 200. Closer ones sound late, so one figure can't play a chord of three notes. The band repeats a beat if, as it notices one, a figure's next note would be over half a beat late. Other notes can be later than that.

## Conducting
- Wave up and down at 30 to 240 beats a minute, holding the baton at any angle. The beat is the bottom of the swing. Slow beats need a wide swing or a flick, since a beat takes 0.1 g on the way down, or 0.05 g if the fall is long, and then a push of 0.15 g. The first beat can be missed if the band is brand new, or the baton has just been turned.
- The hand may move at an even speed between its turns. Steady, upright swings of 15 to 40 cm at 60 to 130 a minute, with turns of 0.1 s or more, get every beat reported from the first of a count-in, and every note within 50 ms. *Even swings and lifts*, below, has the limits.
- The swing may slant. Along a line up to 45° from upright, swings of 20 to 40 cm at 80 to 140 a minute get every beat played, in any style and any order. A size is still how high the baton rose, so a slanted swing plays softer than an upright one of the same length.
- Waving from side to side isn't conducting, but a hard sideways swing may be taken for beats. At 120 swings a minute, 1 g is ignored, 2 g (25 cm wide) can give a few false beats, and 3 g (37 cm) conducts the band at double speed.
- One beat that's far off moves the band's beat, and leaves its tempo. To change the tempo by more than a quarter at once, beat twice at the new one. A gap of over one and a half periods is a stop.
- Among steady beats at 60 to 130 a minute, one that's up to 30% early or late costs no beat, with swings of 15 to 40 cm and up to 0.04 g of noise. A smaller swing or a noisier sensor can stop the band, most often for a slow, bouncing hand. At 60 a minute, a beat that's 30% off does so about one time in 10 at 12 cm. With 0.08 g it's one in 10 at 15 cm, and one in 200 at 20 cm.
- Stop, and the figures finish the strokes that they've released. For a hand that keeps moving at an ordinary tempo, the band can tell in about a third of a second. For a very slow or shaky one, or one that rests between beats, it may take until the next beat is half a period overdue. So it may if the baton has just been turned by over 60°, as it is in a wide swing from the elbow, since that feels the same as a slanted bounce in flight.
- Beat twice to start again, at any tempo. The band goes on from its first unplayed note, and takes more beats if a slow figure needs them. That holds after any stop, however short, so an arm that drops while the band waits plays nothing. It does count as the first of the two beats, if another comes within 2.4 s.
- Raising the baton to get ready isn't a beat, if it has rested for 0.3 s or more. That's so after a finished swing, another lift or a turn of the baton, within the limits below. After a shorter rest it can be a beat, and then it's half of a count-in, as a dropped arm is. So may an arm be that's lowered at an even speed.
- An arm that drops before the band can tell of a stop may still pass for a beat, and then the band plays on until it can tell.

## Even swings and lifts
A baton that moves at an even speed feels just like one at rest, so the band goes by what came before. **If the readings show it starting down, and nothing that stops it, it needn't count as resting,** and the next push can be a beat. That includes a made-up jolt, or a downswing that's cut off. The band believes in such a fall for up to 2.4 s, so after one, allow 2.7 s of rest before a lift.

The limits are for 200 readings a second, a calibrated sensor, and up to 0.04 g of noise. Even then, noise fools the band now and then. This is how often it did in simulated runs, with up to 0.04 g unless another is given. The *slowest* even hand waves 15 cm at 60 a minute with turns of 0.1 s, and is the hardest to tell from a rest.

| The sensor | Lifts after a rest that are beats | Starts in which an even hand loses beats | The same for the slowest |
|-|-|-|-|
| Calibrated | about 1 in 10,000 | under 1 in 10,000 | up to 1 in 1,000 |
| 1% to 3% low | up to 1 in 100 | under 1 in 1,000 | under 1 in 1,000 |
| 5% low | 2 in 5 | under 1 in 1,000 | under 1 in 1,000 |
| 1% high | up to 1 in 500 | up to 1 in 100 | up to 1 in 4 |
| 3% high | up to 1 in 70 | up to 1 in 70 | up to 1 in 3 |
| 5% high | up to 1 in 7 | up to 1 in 30 | 1 in 2 |
| 0.08 g of noise | up to 1 in 60 | up to 1 in 300 | up to 1 in 10 |
| 50 readings a second | up to 1 in 50 | up to 1 in 50 | 1 in 3 |

- A hand that's taken to be resting as it falls may go unheard until she swings bigger, faster or rounder, or rests for 2.4 s. Straight after a very gentle lowering of the arm, or swings too small to be heard, that happens to the slowest hand up to about one time in 80.
- The band learns what the sensor reads at rest, so a few seconds of rest before the first swing help one that reads off.
- A new band can't know how the baton was already moving. If a lift or a swing begins in its first half second, up to one in 20 of the lifts that follow it are beats.

## Loud and soft
A new band plays every note as it's written. Give it a *full swing* to suit the child's arm, and smaller swings play softer.

```stet
import toys/clockwork { Band, Note, Part, sample_rate, ticks_per_beat }
import toys/clockwork/waving { Hand }

fn main() {
  notes = List.filled_by(6, beat => Note { tick: u32(beat * ticks_per_beat), pitch: 48 })
  var band = Band.new([Part { instrument: :bass, wind_up_ms: 300, notes, softest_level: 40 }])
  band.set_full_swing(300)

  // Three swings of 35 cm, and then four of 10 cm.
  var hand = Hand.new()
  hand.add_phrase(1.0, List.filled(7, 0.5), List.filled(3, 0.35) + List.filled(4, 0.1))

  var audio = [i16(0); 240]
  for now in 0..5 * sample_rate by audio.size {
    frame = band.step(hand.reading(F64(now) / F64(sample_rate)), edit audio)
    if frame.swing_mm is some(mm) { Console.print("{mm} mm makes the level {frame.level}") }
    for slot in band.pose(0).strikes {
      if slot is some(strike) { Console.print("a note at loudness {strike.loudness()}") }
    }
  }
}
```
It prints three notes at loudness 100, and then three at 40, since the level has fallen below the bass's softest.

- `frame.swing_mm` comes with each beat but the first of a count-in, with or without a full swing. It's how high the baton rose since the last beat that was reported, or about the mean of the rise and the fall if they differ.
- `frame.level` is the latest size as a percentage of the full swing, rounded down, and at most 100. It's kept through a stop. With no full swing, or no size yet, it's 100.
- A stroke's *force* is the level as it's released, or its part's `softest_level` if that's more. That's from 1 to 100, and 20 unless given. The force is the percentage of the note's loudness and of the arm's height that's played, rounded up.
- A strike has the `note` as it's written, its `force`, and the `loudness()` at which it sounded.

**How soon a change is heard.** A swing is measured once the beat that ends it is noticed. That takes under 0.1 s for a bouncing or a flicking hand, and for a smooth one about 0.16 s at 100 a minute, or 0.25 s at 60. Strokes that are already released keep their force, so each figure follows one wind-up after that. At 100 a minute, a figure of 100 ms plays the next beat at the new level, and one of 650 ms the beat after. A new full swing applies from the next reading, so it takes just the wind-up.

**Accents.** Swings of 15 to 30 cm can be mixed in any order and any style. At a steady 60 to 130 a minute, notes still land within 50 ms of the beat, with wind-ups of up to 650 ms.
- Noise can hide a slight accent in a smooth hand's count-in. At worst, with swings near 15 cm, under 75 a minute and 0.04 g of noise, about one start in 500 has a note up to 80 ms off.
- With swings of 15 to 40 cm, notes land within about 60 ms. With 10 to 40 cm, a smooth hand's can be 0.25 s off, though a bouncing or a flicking hand's stay within 50 ms.
- A smooth hand's accents need 200 readings a second, and a sensor that's within 1%. Notes can be 90 ms off at 3%, and 160 ms at 50 readings a second.

**The smallest swing that's heard.** Below these sizes the band can miss beats, and then waits as it does at a stop. So choose a full swing that's well above them. Straight after much bigger swings, allow 2 cm more, or 3 cm more for a flick.

| Beats a minute | Smooth | Bouncing | Flicking |
|-|-|-|-|
| 60 | 9 cm | 9 cm | 1 cm |
| 100 | 4 cm | 4 cm | 1 cm |

**A sensor that reads a few percent off** misjudges gravity, so calibrate it to read 1000 at rest.
- One that reads high makes swings seem smaller, and one that reads low makes them seem bigger. For each 1%, a 20 cm swing is off by about 10 mm at 60 a minute, or 2.5 mm at 100. The error grows with the square of the gap, so at 60 a minute and 5% it measures about 15 or 25 cm.
- Up to 3%, a stop is noticed about as soon on average, though now and then nearly 0.2 s later. At 5% it takes up to about 50 ms longer on average, and now and then a third of a second longer. But at 5% low, a slow, bouncing hand at rest seems to be still floating, and its stop may go unnoticed until the beat is half a period overdue. At 10% a resting baton hardly looks still, so the band plays on until its beat is half a period overdue.
- One that reads high also loses gentle beats. At 5%, a bouncing hand at 60 a minute needs 15 cm.

**A swing from the elbow** turns the sensor as it goes, so the readings can't say exactly how high it rose. For steady arcs of 10 to 40 cm at 60 to 130 a minute, with a 30 cm forearm centred within 30° of level, each size from the fifth on is 0.5 to 1.8 times the true rise. Wide arcs are furthest off: quick ones below level measure least, and slow ones above it most. An arc twice as wide always measures more.

Turning the baton in the hand upsets the sizes for a few seconds, until the band has learned which way is up again.

## Changing a wind-up
A real figure slows as its spring runs down. Measure it, and tell the band, which carries on with the song.

```stet
import toys/clockwork { Band, Note, Part, sample_rate, ticks_per_beat }
import toys/clockwork/waving { Hand }

fn main() {
  notes = List.filled_by(4, beat => Note { tick: u32(beat * ticks_per_beat), pitch: 72 })
  var band = Band.new([Part { instrument: :bell, wind_up_ms: 100, notes }]), hand = Hand.new()
  hand.add_phrase(1.0, List.filled(5, 0.5))

  var audio = [i16(0); 240], released = 0
  for now in 0..5 * sample_rate by audio.size {
    // At 2.6 s, the bell turns out to take 300 ms.
    if now == 2600 * sample_rate / 1000 { band.set_wind_up(0, 300) }

    time = F64(now) / F64(sample_rate)
    _ = band.step(hand.reading(time), edit audio)
    if band.pose(0).released > released {
      Console.print("released at {time.to_fixed(1)} s, to take {band.wind_up_ms(0)} ms")
      released = band.pose(0).released
    }
  }
}
```
It prints releases at 1.9 and 2.4 s that take 100 ms, and at 2.7 and 3.2 s that take 300 ms. So the notes still sound at 2.0, 2.5, 3.0 and 3.5 s.

- A wind-up counts from the next reading. If it's set twice before then, only the later counts. A stroke that's already released keeps its own wind-up, and its arm moves as it would have.
- If a longer wind-up leaves too little time for a note, that note sounds late. If it would be over half a beat late, the band may repeat beats, as it does for any figure that can't keep up.
- A shorter wind-up never lets a note overtake a slower stroke that's under way. The note is released later, and lands together with that stroke.
- Nor does it win back beats that the band has already chosen to repeat. So a wind-up that's far too long can hold the band up for about twice that time, even if it's soon corrected. A stop and a new count-in cut that short, though released strokes still have to land.
- A count-in allows for the wind-ups that the figures have when its second beat is noticed.
- A change doesn't start or stop the band, and leaves the tempo, the level and the full swing as they were.

## The demo
`stet build demo/main.stet -o tmp/demo && tmp/demo tmp/band.wav` has a simulated child conduct "Broder Jakob", with a soft passage and then a pause. It saves the sound, and prints a chart in which `v` is a beat, `*` is a note, and the bars are arms winding up. They drop to half their height as the soft passage begins:

```text
4 s
  baton                     v          v          v          v         v          v         v
  bell 300 ms          ▁▃▆▇▆*     ▁▃▅▇▇*     ▁▄▆▇▅*      ▁▂▃▂*     ▁▂▃▃ *     ▂▃▃▂*     ▁▂▃▂*     ▁
  xylophone 120 ms                                                              ▁▃*        ▃*
  bass 650 ms      ▂▃▄▆▆▇▇▇▅▁*▂▃▄▅▆▇▇▇▅▂*▂▃▄▆▇▇▇▇▅▁*▃▄▅▆▇▇▇▆▃* ▁▁▂▂▃▃▃▂▁*▁▁▂▃▃▃▃▃▂ *▁▂▂▃▃▃▃▂ *▁▂▂▃▃
  drum 200 ms            ▂▆▇* ▁▄▇▄* ▂▅█*       ▃▆▇*       ▁▃▂*       ▂▃▁* ▂▃▁* ▁▃▂*      ▁▂▃*
```

bench/main.stet times an hour of conducting. On one x86-64 core, a 5 ms reading takes about 3 µs for four figures, and 33 µs for sixteen with every voice ringing.

## What's proved
These hold for every score and every series of readings, however the wind-ups are changed between them.

A *beat* here is one that the band heard, at the time that it heard it fall. Hearing the child's beats, and telling that her baton is at rest, are only tested. A swing can be missed, mistimed or heard as two beats, and a band that heard none would keep every rule below. So it isn't proved that notes land on *her* beat.

A *period* is the time that the band expects from one beat to the next. A *count-in* is the two beats that start it.

**Notes**
- Each figure plays its notes in the order of its part, and never repeats or skips one, whatever stops there were. The strikes that it reports are exactly those notes.
- A stroke takes at least the wind-up that its figure had as it was released. Nothing moves or recalls it afterward.
- Unless the band is waiting, each note that's due is released, as long as its arm is free and it wouldn't overtake a slower stroke. An arm is free from the reading after its stroke lands.
- A note lands on the very sample that the band predicted for it as it was released. For a note on the next beat, that's the frame's `next_beat_in`, and other ticks are in proportion. A note that can't land so soon lands as soon as its wind-up, and the stroke before it, allow.
- The prediction changes only at a beat. So notes of the same tick land on the same sample, if they're released in time and with no beat between them. A note that was released before a beat is off by as much as that beat changed the prediction, which can be whole beats if the band goes back for a slow figure.

**Loud and soft**
- No note is louder than it's written, and none has a loudness of 0. A strike's loudness is the written one times its force, divided by 100 and rounded up.
- A stroke's force is the larger of its part's softest level and the level in the frame that released it. Nothing changes it afterward, and the arm, the strike and the ringing note all have that force.
- Whatever full swings are set, changed or removed, the same readings and wind-ups land every note on the same sample.
- Each beat but the first of a count-in comes with a size, which is never below 0. That it's the right number of millimetres is only tested.
- The level is the latest size as a percentage of the full swing, rounded down, and at most 100. Without both, it's 100. Only a new size or `set_full_swing` changes it.

**Changing a wind-up**
- `set_wind_up` changes that one figure's wind-up, and nothing else in the band or in the strokes under way. `wind_up_ms` reads it back, and no reading changes it.
- Giving a figure the wind-up that it already has changes nothing. If it's given two with no reading between, only the later counts.
- A band whose wind-ups are changed before its first reading is identical to one that was made with them.

**Starting and stopping**

A beat is noticed a little after it falls. Where a rule says that a beat starts the band, that delay has to be no longer than the gap since the beat before.
- A waiting band releases nothing, and only a beat starts it.
- With no more beats, the band waits once the next is half a period overdue. It waits sooner only if the baton seems still.
- In a new band, or after a stop, the first beat to fall releases nothing. A second, 0.2 to 2.4 s later, starts the band, and the gap between them becomes the period.
- A beat that fell before the stop, but is noticed after it, starts the band again at once. It has to be noticed within two periods of the last, and the next rule still applies to it.
- Beats that come too soon are ignored, a gap over 2.4 s begins a new count-in, and the tempo changes, by the rules in NOTES.md. A beat that comes exactly as predicted leaves the tempo as it was.
- Among steady beats, one odd beat changes the period by less than a tenth, unless it begins a new count-in. Beats are steady if the last one ended a count-in or was within a quarter of a period, and no beat was ignored just before it or since.
- A count-in leaves every figure time for its next note, with the wind-ups that they have when its second beat is noticed. It adds no more beats than that needs. If both of a figure's arms are still busy, its note can be up to one reading late.
- Each later beat moves the score on by one, unless a figure's next note would then be more than half a beat late. Then the band goes no further back than it has to. It looks only at each figure's next unreleased note, and only at a beat, so other notes can be later than that.
- The band is finished exactly when every note has been struck, and then stays so.

**Arms and sound**
- An arm with no stroke under way is at 0. Any other arm's height follows one curve, the *cam*, stretched over its stroke's own wind-up, scaled by its force and rounded up. The cam's shape is only tested.
- Each of a figure's latest eight notes rings on its part's instrument, from the sample where it landed, whatever the band's state. What it sounds like, and that the sound reaches `audio`, are only tested.

**Memory and time**
- `step`, `pose`, `set_full_swing`, `set_wind_up` and `wind_up_ms` never allocate, and never panic if the audio's size, the part's number, the full swing and the wind-up are in range. Allocation is checked for this package's native build, and not for JavaScript.
- The work of `step` has a limit that depends only on the number of figures. That's a count of operations, and not of seconds.

## What's checked at run time
A call panics if the audio's size, the part's number, a full swing or a wind-up is out of range, and so does making a note or a part with a pitch, a loudness, a wind-up or a softest level that's out of range. To test a number first, use `FullSwingMm.of`, `WindUpMs.of` or `Force.of`. `Band.new` checks the order of the notes, and is proved to refuse just the scores that are out of order.

## What's only tested
These use the simulated hand in waving.stet, in three styles, the motions in tests/motions.tests, and made-up pulses. Nothing has been tried with a real sensor.
- Finding the beats in noise, at any angle, even if the hand is already waving when the band is made, and passing over a weak push, the ringing after a strong one, or one wild reading.
- That a hand that moves at an even speed, or nearly so, has every beat reported, sized and played.
- That raising a rested baton isn't a beat, straight up or from the elbow, after any swing, lift, jolt or turn that doesn't leave it seeming to fall.
- Noticing a still baton before its beat is overdue, however it's held unless it has just turned by over 60°, and not taking a hand's usual rests or a slanted bounce for a stop. A swing that's barely strong enough to be heard can still be taken for one now and then, and then the band waits for a count-in.
- The quality of the prediction. With 200 readings a second and 0.04 g of noise, notes land within about 25 ms of a steady beat at 60 to 240 a minute, with wind-ups of up to 2.6 s, and for quick figures within 100 ms at 30. While the tempo changes by 2% a beat, they land within 90 ms, with wind-ups of up to 650 ms.
- That among steady beats at 60 to 130 a minute, one that's up to 30% of a period early or late costs no beat. That's with swings of 15 to 40 cm, up to 0.04 g of noise, and wind-ups of 60, 220 and 650 ms, and for any beat after the count-in's two.
- The size of a swing. For steady swings of 15 to 40 cm at 60 to 130 a minute, with 200 readings a second, it's right to within 15% plus 15 mm, for an even hand too. The bouncing hand comes nearest to that limit, since it really rises up to 13% less than its `height`.
- That notes stay on a steady beat when big and small swings are mixed.
- The sizes of swings from the elbow, and that one twice as wide never plays softer.
- The smallest swing that's heard, and what a sensor that reads off does to sizes and to noticing a stop.
- That steady beats get a whole score played, even after the wind-ups have changed, and that the band stays together at a tempo that's too fast for one figure.
- The shape of the cam and the sound of a note, which are compared with plain versions in floats.
- That `audio` is exactly the clipped sum of the strikes that were reported, each at its reported loudness. This is compared at every step of the tests that use tests/stage.tests.
