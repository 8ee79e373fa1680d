# Reviews

## 2027-01-09, of 6cffbe9
I drove the package from a program that imports it. I tried:
- steady beats in each style, at 30 to 240 a minute and 10 to 60 cm, with 50 to 1,000 readings a second, and a few at 48,000 or at uneven times
- 28,000 runs with one odd beat, and 6,000 that checked the sizes of swings
- jumps between eight tempos, accents, sudden soft swings, and a baton that's turned
- freezes with a sensor that reads off, a dropped arm, sideways swings, and 32 hours of a resting baton
- chords, wind-ups that are far too long, 1,000 figures, and four hours of a score of a million notes
- the demo, and README.md's three examples

Nothing panicked or ran slowly. All four bugs are in how the hand's beats are heard, which isn't proved.

Below, the hand is waving.stet's, with its default manner and seed unless others are given, and there are 200 readings a second. The trio is `trio(16)` in tests/stage.tests.

### Bugs
**1. One odd beat stops the band, if the swing is a little smaller or the sensor is quiet.**
- Input: the trio, and a bouncing hand of 15 cm that beats at 2, 3, ... 25 s, except that the beat of 11 s comes at 11.3 s.
- Right: the bass's last note is at 19 s, as it is at 20 cm. Rule 8 in NOTES.md says that such a beat costs no beat, and README.md says that 12 cm is enough at this tempo.
- Seen: the band misses that beat, waits from 10.7 to 13.1 s, and ends at 22 s. Of seeds 1 to 100, 88 lose beats, and as many do if the beat comes at 10.7 s.
- It also happens at the 20 cm for which README.md gives the rule. The band ends at 21 s for every seed with `noise: 2.0`, and for 33 of the 100 with `noise: 5.0`. With `noise: 80.0` it's 5 of them, and with the default noise at 50 readings a second, seed 4 ends at 22 s.

**2. Mixing big and small swings pulls the notes off a steady beat.**
- Input: figures of 60 and 650 ms, with a note on each of 16 beats. A smooth hand beats exactly once a second from 2 s, in a waltz: `add_phrase(2.0, List.filled(24, 1.0), heights)`, where the heights are 0.3, 0.15, 0.15 over and over.
- Right: both play at 4, 5, 6 s and so on, as they do if every height is 0.15. README.md gives about 25 ms for a steady beat, rule 5 has the figures land together, and changing the size is how a child plays loud and soft.
- Seen: the slow figure plays at 3.91, 4.86, 6.04, 6.96, 7.99 and 9.05 s, and the quick one's second note is at 4.96 s. Two notes in three stay about 40 to 50 ms off to the end. Each beat between swings of different sizes is reported about 45 ms early or late.
- With heights of 0.4, 0.1, 0.1, 0.1, the trio's bass is up to 219 ms off at 60 a minute, and 135 ms at 100. A single change from 40 to 15 cm at 60 a minute puts a note 69 ms off.

**3. After a stop, one flick releases a stroke if the baton has just been turned over.**
- Input: the trio, and readings of `x = u sin(a)`, `y = 0` and `z = u cos(a)`, with no noise. `u` is 1000 plus the hand's upward acceleration: a smooth 20 cm that beats at 2, 2.6, ... 5 s, and then one flick of 20 cm at 9.8 s. The angle `a` turns from 0 to 180° between 9 and 9.5 s, along half a cosine.
- Right: nothing is released after the stop, by rule 7. That's so if the baton isn't turned. README.md warns only that a beat can be missed after a turn.
- Seen: beats are reported at 9.69 and 9.91 s, the band starts, and the bass plays at 10.78 s. A flick at 9.7, 9.9 or 10 s does the same. In random trials it happened in every style at 160°, and now and then at 135°, but never at 90°.

**4. Two of the smallest swings that README.md gives aren't heard.**
- Input: a figure of 100 ms with a note on each of 38 beats, and a bouncing hand of 12 cm with `noise: 2.0`, which beats once a second from 2 to 41 s.
- Right: all 38 notes are played. README.md's table gives 12 cm, and asks for no least amount of noise.
- Seen: 3 of the 40 beats are heard, and nothing is played. With `noise: 3.0`, the band stops five times. At 12.5 cm it plays every note.
- Also, a smooth hand beats every 0.6 s from 2 s, with eight swings of 60 cm and then swings of 6 cm. That's the table's 4 cm, plus the 2 cm that it allows after much bigger swings. The beat of 7.4 s is missed, and the band waits from 7.6 to 8.8 s. From 50 cm it isn't missed.

### For the owner to decide
README.md or NOTES.md allows for each of these, but a user could be hurt by it.
- **A chord of three notes breaks up, even at an easy tempo.** At 100 a minute, give one figure a triad on every second beat, and a quick one a note on each beat. With a wind-up of 400 ms, the third note is 400 ms late. With 550 ms, the first two sound a whole beat before the quick figure's note, and the band adds a beat for every chord. `Band.new` accepts such a score without a word. Should it?
- **A wrong wind-up holds the band up long after it's corrected.** Two figures of 100 ms play on each beat at 100 a minute. The second is given 3,000 ms at 4.5 s, and 100 ms again at 5.5 s. The first is silent from 4.4 to 9.2 s, though the slow strokes have landed by 7.5 s. With 65,535 ms, it's silent until 134.6 s.
- **Turning the baton in mid-song can stop the band.** A smooth 20 cm hand at 100 a minute turns it by 90° between 6 and 6.5 s. The band misses a beat, takes a new count-in, and ends two beats late. At 60°, that happens at 60 and 80 a minute. README.md warns only of sizes, and of a missed first beat.
- **A dropped arm spoils the next start.** The hand stops at 5 s, drops 40 cm from 7.5 to 8.1 s, and beats every 0.6 s from 10 s. Figures of 60 and 650 ms play their next note 0.6 s apart, and are together again only from 13.6 s.
- **A stop in a written rest removes the rest of it.** With notes on beats 0 to 3, 12 and 13, and a stop after beat 3, the note of beat 12 comes straight after the count-in.
- **A band that's made during a very hard flick can start wrong.** That's a hand of over 3.5 m/s, which only NOTES.md mentions. With flicks of 40 cm once a second from -0.05 s, the first beat is reported 94 ms early, and the first size is 278 mm.
- **Sizes can pass their limit at the most noise that's allowed.** With `noise: 80.0`, flicks of 15 cm at 60 a minute measured 110 to 197 mm, in 3 of 3,000 mixed runs. The limit is 112 to 188 mm.
- **A band can play by itself.** A resting baton with 0.1 g of noise, at 50 readings a second, played 3 notes in an hour, and none at 0.08 g. A sideways swing of 3 g played the trio's whole score.

## 2027-01-09, of 658ec61
The code is as it was for the review above, so its findings stand, and I didn't repeat them. It mostly used waving.stet's hand, which moves straight up and down. From a program that imports the package, I tried:
- an arm that pivots at the wrist, the elbow or the shoulder, slanted swings, circles, and beats that also go from side to side
- raising the arm after a stop, and one swing alone, in an arc or through the most noise that's allowed
- a change of style in mid-song, 5% of readings lost, and sizes at 50 and 100 readings a second
- long wind-ups under 100 seeds, and 210 hours of a resting baton with 0.08 g of noise and up to 5% of offset, which played nothing
- phrases that are joined in waving.stet, the benchmark, the demo, and the tests of wind-ups and sound as JavaScript

I found five bugs, and none is in what's proved. Below, there are 200 readings a second, and the hand and the trio are as above. The *soloist* is a figure of 100 ms with a note of loudness 100 on each of 16 beats.

### Bugs
**1. When the child swings from her elbow, a bigger swing can play softer.**
- Input: the soloist, with a full swing of 200 mm. The sensor is at the end of a forearm of `L` = 0.3 m, which swings through an arc of `s` metres at 120 a minute. From 1.75 s its angle above level is `a = -30° - s / 2L × cos(2π (t - 2) / 0.5)`, and before that it rests at the top. The readings are `x = 1000 (sin a - L a'² / 9.81)`, `y = 0` and `z = 1000 (cos a + L a'' / 9.81)`, with no noise.
- Right: with `s` = 0.4 the baton rises 321 mm, so every note has a loudness of 100. A size is how high the baton rose, and README.md lets her hold it at any angle. It warns only of a few seconds after a turn.
- Seen: the sizes are 238, 123, 73, 47 mm and so on, down to 6 mm. From the fifth note on, the loudness is 20, the softest. With `s` = 0.15, which rises 129 mm, it stays above 50. Every beat is heard on time.
- With a level forearm at 140 a minute, an arc of 20 cm plays at about 95, and one of 40 cm at about 50. With the forearm 30° up at 60 a minute, a rise of 170 mm measures 260, and one of 321 mm measures 730.

**2. A bouncing hand that swings at a slant is taken to have stopped, in the middle of a big swing.**
- Input: the soloist, and a bouncing hand that beats 24 times from 2 s at 140 a minute, with heights of 0.3, 0.3, 0.3 and 0.38 over and over. It moves along a line that's 30° from upright. So if `u` is its acceleration in thousandths of g, the readings are `x = u sin 30°`, `y = 0` and `z = 1000 + u cos 30°`, with no noise.
- Right: a note on each beat, and the end at 9.28 s, as there is with no slant. The beat is steady, and the baton never rests.
- Seen: the band stops in every bar, at 3.57, 5.29, 7.00, 8.72 and 10.44 s, and takes a new count-in each time. It plays 13 of the 16 notes before the hand ends, though it hears all 24 beats.
- At 45°, one change from 20 to 30 cm stops it too. With 0.04 g of noise and heights that vary by 10%, it stopped in 12 of 12 runs at 120 a minute, 45° and 40 cm, and at 140 a minute, 20° and 40 cm. It never did with no slant, or at 100 a minute.

**3. After a stop, raising the arm counts as a beat, so one swing releases strokes.**
- Input: the trio, and a smooth hand with `tilt: 0.0` that beats at 2, 2.6, ... 5 s and stops. The band waits from 5.54 s. From 6 to 6.5 s the arm rises 15 cm along half a cosine, and stays up. From 7.5 to 8.1 s it makes one smooth swing of 20 cm, down and up.
- Right: nothing is released after the stop, by rule 7, and that's so without the rise. NOTES.md says that only a down-and-up swing is meant to be a beat, and excuses only an arm that drops.
- Seen: a beat is reported at 6.08 s. The band follows from 7.96 to 10.27 s, and plays three more notes. A rise that begins at 5.6, 5.8 or 6.3 s starts it too, and one at 6.8 s doesn't.
- A new band needs no swing at all. Raise the baton 15 cm in that way at 2, 3 and 4 s, and the trio releases seven strokes.

**4. Joining two phrases of the simulated hand can panic.**
- Input: `hand.add_phrase(2.0, List.filled(8, 0.4))`, and then `hand.add_phrase(5.6, List.filled(4, 0.4))`.
- Right: the hand beats on without a break. The first phrase's last rise ends at 5.4 s, just as the second's fall begins, which the `require` allows. It works with seven gaps and 5.2, and with eight and 5.600001.
- Seen: the program stops with "The call doesn't meet the function's `require` clause". So did 3 of the 35 such joins that I tried.

**5. A slow figure misses a soft, steady beat by up to three times what README.md says.**
- Input: a figure of 2,600 ms with notes on beats 0, 8 and 16, and a smooth hand of 10 cm with seed 66, which beats once a second from 2 to 26 s.
- Right: within about 25 ms of the beat. README.md gives that for this tempo, noise and wind-up, and its smallest swing here is 9 cm.
- Seen: a note is 73 ms off. Of seeds 1 to 100, 33 are over 25 ms. At 20 cm it's 6 of them, and the worst is 36 ms.

### For the owner to decide
NOTES.md allows for each of these, but README.md doesn't warn of them.
- **Changing style at a steady tempo can stop the band.** At 20 cm and 60 a minute, a hand flicks until 9 s and is smooth from 10 s. The band misses the beat of 10 s, and waits from 10.5 to 12.25 s. Going from bouncing to flicking stops it too, at 60 and at 80 a minute.
- **Doubling the tempo takes three beats, where README.md says to beat twice.** A bouncing hand beats once a second until 7 s, and then every 0.5 s. The soloist has no note at 7.5 s, and the one for 8.5 s sounds at 8.67 s.
- **At 50 readings a second, even flicks get uneven sizes, and so false accents.** Flicks of 20 cm at 97 a minute mostly measure 145 to 170 mm, but now and then 250. At 200 readings a second it's 190 to 215. If 5% of the 50 are lost, and the last is passed again as README.md says, it's 102 to 252 mm.
