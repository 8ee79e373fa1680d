# Reviews

## 2027-01-09, of 6cffbe9
I drove the package from a program that imports it. I tried:
- steady beats in each style, at 30 to 240 a minute and 10 to 60 cm, with 50 to 1,000 readings a second, and a few at 48,000 or at uneven times
- 28,000 runs with one odd beat, and 6,000 that checked the sizes of swings
- jumps between eight tempos, accents, sudden soft swings, and a baton that's turned
- freezes with a sensor that reads off, a dropped arm, sideways swings, and 32 hours of a resting baton
- chords, wind-ups that are far too long, 1,000 figures, and four hours of a score of a million notes
- the demo, and README.md's three examples

Nothing panicked or ran slowly. All four bugs are in how the hand's beats are heard, which isn't proved.

Below, the hand is waving.stet's, with its default manner and seed unless others are given, and there are 200 readings a second. The trio is `trio(16)` in tests/stage.tests.

### Bugs
**1. One odd beat stops the band, if the swing is a little smaller or the sensor is quiet.**
- Input: the trio, and a bouncing hand of 15 cm that beats at 2, 3, ... 25 s, except that the beat of 11 s comes at 11.3 s.
- Right: the bass's last note is at 19 s, as it is at 20 cm. Rule 8 in NOTES.md says that such a beat costs no beat, and README.md says that 12 cm is enough at this tempo.
- Seen: the band misses that beat, waits from 10.7 to 13.1 s, and ends at 22 s. Of seeds 1 to 100, 88 lose beats, and as many do if the beat comes at 10.7 s.
- It also happens at the 20 cm for which README.md gives the rule. The band ends at 21 s for every seed with `noise: 2.0`, and for 33 of the 100 with `noise: 5.0`. With `noise: 80.0` it's 5 of them, and with the default noise at 50 readings a second, seed 4 ends at 22 s.

**2. Mixing big and small swings pulls the notes off a steady beat.**
- Input: figures of 60 and 650 ms, with a note on each of 16 beats. A smooth hand beats exactly once a second from 2 s, in a waltz: `add_phrase(2.0, List.filled(24, 1.0), heights)`, where the heights are 0.3, 0.15, 0.15 over and over.
- Right: both play at 4, 5, 6 s and so on, as they do if every height is 0.15. README.md gives about 25 ms for a steady beat, rule 5 has the figures land together, and changing the size is how a child plays loud and soft.
- Seen: the slow figure plays at 3.91, 4.86, 6.04, 6.96, 7.99 and 9.05 s, and the quick one's second note is at 4.96 s. Two notes in three stay about 40 to 50 ms off to the end. Each beat between swings of different sizes is reported about 45 ms early or late.
- With heights of 0.4, 0.1, 0.1, 0.1, the trio's bass is up to 219 ms off at 60 a minute, and 135 ms at 100. A single change from 40 to 15 cm at 60 a minute puts a note 69 ms off.

**3. After a stop, one flick releases a stroke if the baton has just been turned over.**
- Input: the trio, and readings of `x = u sin(a)`, `y = 0` and `z = u cos(a)`, with no noise. `u` is 1000 plus the hand's upward acceleration: a smooth 20 cm that beats at 2, 2.6, ... 5 s, and then one flick of 20 cm at 9.8 s. The angle `a` turns from 0 to 180° between 9 and 9.5 s, along half a cosine.
- Right: nothing is released after the stop, by rule 7. That's so if the baton isn't turned. README.md warns only that a beat can be missed after a turn.
- Seen: beats are reported at 9.69 and 9.91 s, the band starts, and the bass plays at 10.78 s. A flick at 9.7, 9.9 or 10 s does the same. In random trials it happened in every style at 160°, and now and then at 135°, but never at 90°.

**4. Two of the smallest swings that README.md gives aren't heard.**
- Input: a figure of 100 ms with a note on each of 38 beats, and a bouncing hand of 12 cm with `noise: 2.0`, which beats once a second from 2 to 41 s.
- Right: all 38 notes are played. README.md's table gives 12 cm, and asks for no least amount of noise.
- Seen: 3 of the 40 beats are heard, and nothing is played. With `noise: 3.0`, the band stops five times. At 12.5 cm it plays every note.
- Also, a smooth hand beats every 0.6 s from 2 s, with eight swings of 60 cm and then swings of 6 cm. That's the table's 4 cm, plus the 2 cm that it allows after much bigger swings. The beat of 7.4 s is missed, and the band waits from 7.6 to 8.8 s. From 50 cm it isn't missed.

### For the owner to decide
README.md or NOTES.md allows for each of these, but a user could be hurt by it.
- **A chord of three notes breaks up, even at an easy tempo.** At 100 a minute, give one figure a triad on every second beat, and a quick one a note on each beat. With a wind-up of 400 ms, the third note is 400 ms late. With 550 ms, the first two sound a whole beat before the quick figure's note, and the band adds a beat for every chord. `Band.new` accepts such a score without a word. Should it?
- **A wrong wind-up holds the band up long after it's corrected.** Two figures of 100 ms play on each beat at 100 a minute. The second is given 3,000 ms at 4.5 s, and 100 ms again at 5.5 s. The first is silent from 4.4 to 9.2 s, though the slow strokes have landed by 7.5 s. With 65,535 ms, it's silent until 134.6 s.
- **Turning the baton in mid-song can stop the band.** A smooth 20 cm hand at 100 a minute turns it by 90° between 6 and 6.5 s. The band misses a beat, takes a new count-in, and ends two beats late. At 60°, that happens at 60 and 80 a minute. README.md warns only of sizes, and of a missed first beat.
- **A dropped arm spoils the next start.** The hand stops at 5 s, drops 40 cm from 7.5 to 8.1 s, and beats every 0.6 s from 10 s. Figures of 60 and 650 ms play their next note 0.6 s apart, and are together again only from 13.6 s.
- **A stop in a written rest removes the rest of it.** With notes on beats 0 to 3, 12 and 13, and a stop after beat 3, the note of beat 12 comes straight after the count-in.
- **A band that's made during a very hard flick can start wrong.** That's a hand of over 3.5 m/s, which only NOTES.md mentions. With flicks of 40 cm once a second from -0.05 s, the first beat is reported 94 ms early, and the first size is 278 mm.
- **Sizes can pass their limit at the most noise that's allowed.** With `noise: 80.0`, flicks of 15 cm at 60 a minute measured 110 to 197 mm, in 3 of 3,000 mixed runs. The limit is 112 to 188 mm.
- **A band can play by itself.** A resting baton with 0.1 g of noise, at 50 readings a second, played 3 notes in an hour, and none at 0.08 g. A sideways swing of 3 g played the trio's whole score.
