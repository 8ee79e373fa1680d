# clockwork
This package is a toy band of mechanical figures that a child conducts with a baton. Each figure needs time to wind up before it strikes, and can't take a stroke back. So the band finds the beats in the baton's motion, predicts the next one, and releases each stroke early enough to land on it.

You give it a score and an accelerometer's readings, and it gives you arm positions and sound. It uses fixed memory and no ports. It has only been tried with a simulated hand, so read *Limits* before you build a real toy.

## Conducting a band
Add the package with `stet add PATH/TO/THIS/FOLDER toys/clockwork`, and run this program.

```stet
import toys/clockwork { Band, Note, Part, sample_rate, ticks_per_beat }
import toys/clockwork/waving { Hand }

fn main() {
  notes = List.filled_by(4, beat => Note { tick: u32(beat * ticks_per_beat), pitch: 72 + 2 * beat })
  var band = Band.new([Part { instrument: :bell, wind_up_ms: 300, notes }])

  // This stands in for a sensor. It beats at 1 s, and then five more times, 0.5 s apart.
  var hand = Hand.new()
  hand.add_phrase(1.0, List.filled(5, 0.5))

  var audio = [i16(0); 240]  // At 200 readings a second, each one lasts 240 samples.
  for now in 0..5 * sample_rate by audio.size {
    frame = band.step(hand.reading(F64(now) / F64(sample_rate)), edit audio)

    // A real program would now play `audio`, and draw `pose.arms`.
    pose = band.pose(0)
    for slot in pose.strikes {
      strike = slot else continue
      time = F64(now + strike.offset) / F64(sample_rate)
      Console.print("pitch {strike.note.pitch} at {time.to_fixed(1)} s")
    }

    if frame.state is :finished { break }
  }
}
```
It prints four notes, at 2.0, 2.5, 3.0 and 3.5 s.

`Band.new` makes a figure for each part of the score. A part has an instrument (`bell`, `xylophone`, `bass` or `drum`), a wind-up time, and notes in order of tick. A figure has two arms, which take its notes in turn.

Call `band.step` with each reading of a three-axis accelerometer, in thousandths of g with gravity left in. If a reading is lost, pass the last one again. The call fills `audio` with 48 kHz mono sound, and the size of `audio` tells the band how long it is until the next reading. That may vary, from 1 to 960 samples (20 ms). The frame that it returns has the band's state, any beat that it has just noticed, and the time until the next.

`band.pose(part)` returns a figure's two arm heights, from 0 to `full_lift`, and the notes that it has just struck. The last notes ring for up to 2 s after the band is `:finished`, so keep stepping to hear them out. To play again, make a new band.

### Waving the baton
Make the band while the baton rests. Then wave up and down at 30 to 240 beats a minute, holding the baton at any angle. The beat is the bottom of the swing. A hand may swing smoothly, bounce, flick or move at an even speed. A *lift*, which raises a rested baton to get ready, isn't a beat.

The first two beats are a *count-in*, which sets the tempo and starts the band. It takes more beats before the first note if a slow figure needs them. From then on the band follows the hand. One beat that's far off moves the band's beat and leaves its tempo, so to change the tempo by more than a quarter at once, beat twice at the new one.

When the baton stops, the figures finish the strokes that they've released, and then wait. A new count-in, at any tempo, takes the band on from its first unplayed note.

### Playing loud and soft
A new band plays every note as it's written. Call `band.set_full_swing(300)`, and swings of under 300 mm play softer. A *full swing* is from 50 to 1000 mm, and `none` removes it. You can change it between any two readings, and it applies from the next.

`frame.swing_mm` is the *size* of the swing that has just ended, which is how high the baton rose since the last beat that was reported. It comes with or without a full swing. `frame.level` is the latest size as a percentage of the full swing, and is kept through a stop. A stroke's *force* is the level as it's released, or its part's `softest_level` if that's more. That's from 1 to 100, and 20 unless you give it. The force scales the arm's height and the note's loudness, which `strike.loudness()` returns.

### Changing a wind-up
A real figure slows as its spring runs down. Call `band.set_wind_up(part, ms)` between any two readings, with 1 to 65,535 ms, and the band carries on with the song. The new wind-up counts from the next reading, and `band.wind_up_ms(part)` reads it back.

If a longer wind-up leaves too little time for a note, that note sounds late. A shorter one never lets a note overtake a slower stroke that's under way. The note is released later instead, and lands together with that stroke.

### The demo
`stet build demo/main.stet -o tmp/demo && tmp/demo tmp/band.wav` has a simulated child conduct "Broder Jakob". It saves the sound, and prints a chart in which `v` is a beat, `*` is a note, and the bars are arms winding up. Here they drop to half their height as a soft passage begins.

```text
4 s
  baton                     v          v          v          v         v          v         v
  bell 300 ms          ▁▃▆▇▆*     ▁▃▅▇▇*     ▁▄▆▇▅*      ▁▂▃▂*     ▁▂▃▃ *     ▂▃▃▂*     ▁▂▃▂*     ▁
  xylophone 120 ms                                                              ▁▃*        ▃*
  bass 650 ms      ▂▃▄▆▆▇▇▇▅▁*▂▃▄▅▆▇▇▇▅▂*▂▃▄▆▇▇▇▇▅▁*▃▄▅▆▇▇▇▆▃* ▁▁▂▂▃▃▃▂▁*▁▁▂▃▃▃▃▃▂ *▁▂▂▃▃▃▃▂ *▁▂▂▃▃
  drum 200 ms            ▂▆▇* ▁▄▇▄* ▂▅█*       ▃▆▇*       ▁▃▂*       ▂▃▁* ▂▃▁* ▁▃▂*      ▁▂▃*
```

bench/main.stet times an hour of conducting. On one x86-64 core, a 5 ms reading takes about 3 µs for four figures, and about 30 µs for sixteen with every voice ringing.

## What's proved
These rules hold for every score and every series of readings, however the wind-ups are changed between them.

A *beat* here is one that the band heard, at the time that it heard it fall. A swing can be missed, mistimed or heard as two beats, and a band that heard none would keep every rule below. So it isn't proved that notes land on the child's own beat. A *period* is the time that the band expects from one beat to the next.

**Notes**
- `Band.new` fails with `OutOfOrder` for just the scores that are out of order.
- Each figure plays its notes in order, and never repeats or skips one, whatever stops there were. The strikes that it reports are exactly those notes. The band is finished exactly when every note has been struck, and then stays so.
- A stroke takes at least the wind-up that its figure had as it was released. Nothing moves or recalls it afterward.
- Unless the band is waiting, each note that's due is released, as long as its arm is free and it wouldn't overtake a slower stroke. An arm is free from the reading after its stroke lands.
- A note lands on the very sample that the band predicted for it as it was released, which for the next beat is the frame's `next_beat_in`. A note that can't land so soon lands as soon as its wind-up, and the stroke before it, allow.
- The prediction changes only at a beat. So notes of the same tick land on the same sample, if they're released in time and with no beat between them.

**Starting and stopping**

A beat is noticed a little after it falls. It's only proved to start the band if that delay is no longer than the gap since the beat before.
- A waiting band releases nothing, and only a beat starts it. With no more beats, the band waits once the next is half a period overdue, and sooner only if the baton seems still.
- In a new band, or after a stop, the first beat to fall releases nothing. A second, 0.2 to 2.4 s later, starts the band, and the gap between them becomes the period.
- A beat that fell before the stop, but is noticed after it, starts the band again at once. It has to be noticed within two periods of the last, and not be ignored by the next rule.
- Beats that come too soon are ignored, and the tempo changes, by the rules under *Following the tempo* in NOTES.md. A beat that comes exactly as predicted leaves the tempo as it was.
- One odd beat changes the period by less than a tenth, unless it begins a new count-in. That's so if the last beat ended a count-in or was within a quarter of a period, and none was ignored just before it or since.
- A count-in leaves every figure time for its next note, with the wind-ups that they have when its second beat is noticed, and adds no more beats than that needs. If both of a figure's arms are still busy, its note can be up to one reading late.
- Each later beat moves the score on by one, unless a figure's next unreleased note would then be more than half a beat late. Then the band repeats beats, and goes no further back than it has to.

**Loud and soft**
- Each beat but the first of a count-in comes with a size, in whole millimetres and never below 0.
- The level is the latest size as a percentage of the full swing, rounded down, and at most 100. Without both, it's 100. Only a new size or `set_full_swing` changes it.
- A stroke's force is the larger of its part's softest level and the level in the frame that released it. The arm, the strike and the ringing note all keep that force.
- A strike's loudness is the written one times its force, divided by 100 and rounded up. So no note is louder than it's written, and none has a loudness of 0.
- Whatever full swings are set, the same readings and wind-ups land every note on the same sample.

**Wind-ups**
- `set_wind_up` changes that one figure's wind-up, and nothing else in the band or in the strokes under way. No reading changes a wind-up.
- Giving a figure the wind-up that it already has changes nothing. If it's given two with no reading between, only the later counts.
- A band whose wind-ups are changed before its first reading is identical to one that was made with them.

**Arms and sound**
- An arm with no stroke under way is at 0. Any other arm's height follows one curve, the *cam*, stretched over its stroke's own wind-up, scaled by its force and rounded up.
- Each of a figure's latest eight notes rings on its part's instrument, from the sample where it landed, whatever the band's state.

**Memory and time**
- `step`, `pose`, `set_full_swing`, `set_wind_up` and `wind_up_ms` never allocate in a native build, and never panic if their arguments are in range.
- The number of operations in a `step` has a limit that depends only on the number of figures.

Ranges are checked on every call. An audio size, a part's number, a full swing, a wind-up, a pitch, a loudness or a softest level that's out of range panics. To test a number first, use `FullSwingMm.of`, `WindUpMs.of` or `Force.of`.

## What's only tested
Everything about hearing the hand is only tested, with the simulated hand in waving.stet, the motions in tests/motions.tests, and made-up pulses. The tests cover these jobs.
- The band finds the beats in noise, in any style, at any angle and along a slant, and passes over a lift, a weak push or a wild reading.
- It notices a still baton before its beat is overdue, and doesn't take a hand's usual pauses for a stop.
- Notes land near the hand's beat through accents, an odd beat or a changing tempo, and steady beats get a whole score played.
- A size is about the right number of millimetres, and from the elbow a swing that's twice as wide never plays softer.

The shape of the cam and the sound of a note are only tested too, against plain versions in floats. So is the rule that `audio` is exactly the clipped sum of the strikes that were reported.

## Limits
These figures come from simulations. Unless a line says otherwise, they're for 200 readings a second, a calibrated sensor, and noise of up to 0.04 g.

### The sensor
- Set its range to 16 g, since one that clips can lose quick beats or add false ones. Keep its noise to a standard deviation of at most 0.08 g. More can start a resting band, and the fewer readings there are a second, the less it takes.
- Calibrate it to read 1000 at rest. The band also learns that reading, so a few seconds of rest before the first swing help.
- A sensor that reads high makes swings seem smaller, and one that reads low makes them seem bigger. For each 1%, a 20 cm swing is off by about 10 mm at 60 a minute, or 2.5 mm at 100. At 5% high, a bouncing hand at 60 a minute needs 15 cm to be heard.
- A sensor that's 3% off now and then notices a stop 0.2 s later, and one that's 5% off a third of a second later. At 10% off, or at 5% low with a slow, bouncing hand, the band may play on until its beat is half a period overdue.

### Hearing a swing
- A beat takes 0.1 g on the way down, or 0.05 g if the fall is long, and then a push of 0.15 g. So a smooth or bouncing swing needs 9 cm at 60 a minute and 4 cm at 100, while a flick needs 1 cm. Choose a full swing that's well above that, since a swing that's barely heard can be taken for a stop.
- It takes more straight after much bigger swings, usually 2 cm more, or 3 cm for a flick. Even that can be too little: at 100 a minute, a smooth 6 cm straight after 60 cm loses a beat.
- A new band can miss its first beat, and one that's made while the hand moves at over 3.5 m/s can mistime it.
- A steady, upright hand that moves at an even speed is followed at 15 to 40 cm and 60 to 130 a minute, with turns of 0.1 s or more. If it's taken for a resting one, it may go unheard until it swings bigger, faster or rounder, or rests for 2.4 s.
- A swing may slant by up to 45°, at 20 to 40 cm and 80 to 140 a minute. It then plays softer, since it rises less.
- Waving from side to side can pass for beats. At 120 swings a minute, 1 g is ignored, 2 g (25 cm wide) can give a few false beats, and 3 g (37 cm) conducts the band at double speed.
- Turning the baton in the hand can lose a beat, and upsets the sizes for a few seconds. In mid-song, a turn of 60° or a change of style can stop the band.

### Landing on the beat
- Notes usually land within 25 ms of a steady beat at 60 to 240 a minute, and within 50 ms for an even hand. At 30 a minute, a quick figure's land within 100 ms. A slow figure has to predict further ahead, so at 60 a minute one of 2.6 s lands up to 73 ms off a steady 10 cm beat, and 36 ms at 20 cm.
- While the tempo changes by 2% a beat, figures of up to 650 ms land within 90 ms. Doubling the tempo takes three beats. A note that was released before a beat is off by as much as that beat changed the prediction.
- With swings of 15 to 30 cm mixed in any order, at 60 to 130 a minute, figures of up to 650 ms land within 50 ms. With 15 to 40 cm it's about 60 ms, and with 10 to 40 cm a smooth hand's notes can be 0.25 s off.
- A smooth hand's accents are the hardest. With slow swings near 15 cm, about one start in 500 has a note up to 80 ms off. Notes can be 90 ms off with a sensor that's 3% off, and 160 ms at 50 readings a second.
- At 60 to 130 a minute, one beat that's up to 30% early or late costs no beat, with swings of 15 to 40 cm and figures of up to 650 ms. With less swing or more noise it can stop the band. For a bouncing hand at 60 a minute, that happens about one time in 10 at 12 cm. With 0.08 g of noise it's one in 10 at 15 cm, and one in 200 at 20 cm.

### Stops and lifts
- The band can usually tell of a stop in about a third of a second. It may take until the next beat is half a period overdue if the hand is very slow or shaky, if it's still between beats, or if the baton has just been turned by over 60°.
- An arm that drops, or is lowered at an even speed, can be a beat. Before the band can tell of a stop, that keeps it playing a little longer. Afterward it's half of a count-in, so if the child starts within 2.4 s, the band starts on her first beat at the wrong tempo, and takes a few more to find hers.
- After a stop, one flick can release a stroke if the baton has just been turned by 160°. Raising an arm that hangs 30° behind the vertical can be a beat.
- A lift needs 0.3 s of rest before it, or it can be a beat. After a jolt or a cut-off downswing that leaves the baton seeming to fall, it needs 2.7 s.
- A new band can't know how the baton was already moving. If a lift begins in its first 0.1 s, about 1 in 6 of the lifts that follow are beats, and one swing can then start the band. Later in its first half second, a lift or a swing makes that roughly 1 in 20.

Noise and a sensor's error also confuse lifts with even swings now and then. The rates below are rough, and those for lifts are hopeful. With a sensor that's 3% off, about 1 lift in 20 is a beat after smooth swings and a rest of just 0.3 s.

| The sensor | Rested lifts that are beats | Starts in which an even hand loses beats | The same for the slowest even hand |
|-|-|-|-|
| Calibrated | 1 in 10,000 | under 1 in 10,000 | 1 in 1,000 |
| 1% to 3% low | 1 in 100 | under 1 in 1,000 | under 1 in 1,000 |
| 5% low | 2 in 5 | under 1 in 1,000 | under 1 in 1,000 |
| 1% high | 1 in 500 | 1 in 100 | 1 in 4 |
| 3% high | 1 in 70 | 1 in 70 | 1 in 3 |
| 5% high | 1 in 7 | 1 in 30 | 1 in 2 |
| 0.08 g of noise | 1 in 60 | 1 in 300 | 1 in 10 |
| 50 readings a second | 1 in 50 | 1 in 50 | 1 in 3 |

The slowest even hand waves 15 cm at 60 a minute, with turns of 0.1 s. Straight after a very gentle lowering of the arm, or swings too small to be heard, it loses beats in about 1 start in 80.

### Sizes
- For steady swings of 15 to 40 cm at 60 to 130 a minute, in any style, a size is right to within 15% plus 15 mm. If the rise and the fall differ, it's about their mean.
- At 50 readings a second, flicks of 20 cm measure 149 to 257 mm. With 0.08 g of noise, flicks of 15 cm measure 107 to 194 mm.
- A swing from the elbow turns the sensor as it goes, so each size from the fifth on is 0.5 to 1.8 times the true rise. That's for steady arcs of 10 to 40 cm at 60 to 130 a minute, with a 30 cm forearm centred within 30° of level.
- A size comes when its beat is noticed. That takes under 0.1 s for a bounce or a flick, and for a smooth swing about 0.16 s at 100 a minute, or 0.25 s at 60. Each figure plays at the new level one wind-up after that.

### Figures that can't keep up
- Leave at least the wind-up plus the time between readings from each note to the next but one, at the fastest tempo that you expect. With a 500 ms wind-up, even notes can be 253 ms apart, or 260 ms at 50 readings a second. Closer ones aren't dropped, but sound late, so one figure can't play a chord of three notes.
- The band repeats beats for a figure that has fallen behind, but it looks only at each figure's next note, and only at a beat. Other notes can be over half a beat late.
- A shorter wind-up doesn't win back beats that the band has already chosen to repeat. So one that's far too long can hold the band up for about twice that time, even if it's soon corrected. A stop and a new count-in cut that short, though released strokes still have to land.

### The simulated hand
`Hand.add_phrase` panics if a phrase overlaps the one before it. It also does so for some that join exactly, such as eight gaps of 0.4 s from 2 s and then a start at 5.6 s, so start such a phrase a microsecond later.
