# Notes

## Open questions
None.

## Rules that must always hold
1. No note is played twice, and each figure plays its notes in the order of the score.
2. When I stop the baton, the figures finish the strokes that they've released, and then wait.
3. When I start again, no note is skipped.
4. A stroke takes the whole wind-up that its figure had as it was released, and nothing recalls or moves it afterward.
5. When I keep a beat, slow and quick figures all land on it together, whether I swing big or small, upright or at a slant, and even if my hand moves at an even speed.
6. However I shake the baton, and for however long, the band doesn't crash, take more memory or need more work for a reading.
7. Once I've stopped, one beat alone never releases a stroke, even if I raise my arm first.
8. Among steady beats at 60 to 130 a minute, in any of the three styles, one that's up to 30% of a period early or late costs the tests' trio no beat. That's for swings of 15 to 40 cm, with any noise from none to 0.04 g.
9. However I swing, no note is louder than it's written, and none has a loudness of 0.
10. Once a stroke is released, nothing changes its force.
11. With or without a full swing, the same readings land every note on the same sample.
12. Giving a figure the wind-up that it already has changes nothing.
13. A band whose wind-ups are changed before its first reading plays exactly as one that was made with them.
14. From the elbow too, swinging twice as wide never plays softer.

## Other rules that a user would notice
- The baton has a three-axis accelerometer, and only a down-and-up swing is meant to be a beat.
- No program can know of a stop at the instant that it happens, so a stroke that's released before the band can tell is still played.
- Each figure has two arms, which take its notes in turn. An arm is free from the reading after its stroke lands.
- Any one figure can be given a new wind-up, of 1 to 65,535 ms, between any two readings. It counts from the next reading, and the latest that was given can be read back. A stroke that's under way keeps its own, and its arm moves as it would have.
- If a longer wind-up leaves too little time for a note, that note sounds late, as for any figure that can't keep up.
- A shorter wind-up never lets a note overtake the one before it (rule 1). Such a note is released later, so that it takes the new wind-up and lands on the same sample as that one. The band allows for this delay as for any other, in a count-in and when it repeats a beat.
- A shorter wind-up doesn't win back beats that the band has already added to a count-in, or chosen to repeat. Only a new count-in does.
- A count-in allows for the wind-ups that the figures have when its second beat is noticed.
- A count-in leads straight to the first unplayed note, so a rest for the whole band is left out at the start of the score, or if the baton stopped in it.
- Slow figures release earlier, so at a stop they may have played further than quick ones. On resuming, they rest until the others catch up.
- The baton has stopped once it has rested too long, or when no beat falls within one and a half periods of the filter's estimate of the last. After any stop it takes a count-in of two beats, and the first is never a wobble.
- A dropped arm feels like a beat, so it's half of a count-in. If the child starts again within 2.4 s of the drop, the band starts on her first beat, at the wrong tempo, and takes a few more to find hers.
- A beat that fell within one and a half periods, with no such rest before it, doesn't follow a stop, even if the band has begun to wait. The band goes on at once if it notices that beat within two periods. Any later, the beat begins a count-in.
- If a child conducts faster than a figure can play, no note is dropped. That figure plays late, and the band waits for it by whole beats: it repeats a beat when a figure's next note would be more than half a beat late.
- A new band spends 0.75 s learning which way is up, and misses a beat whose downswing is over by then. That's long enough for a hand that's already waving at up to 3.5 m/s.
- The baton is still while it feels within 0.1 g of 1 g, at any angle. One that's about 78° or more from the band's estimate of up doesn't count, since a hard or slanted downswing feels the same.
- A rest is a stop once it's 150 ms longer than both twice the longest rest in the beat before and all of that beat's rests together. A beat that came more than an eighth of a period early doesn't lower that limit.
- The baton also has to be held up for over 120 ms of that rest, since a hand that floats between slow bounces can look still. It's held up while it feels at least 0.94 g, or up to 0.958 g after a gentle swing. A quarter of any other time in the rest counts against the 120 ms.
- A push is a lift, and not a beat, if the baton has rested since it last went down. That's so whether or not the band is waiting. Here a rest is feeling within 0.05 g of 1 g for about 0.2 s, or for a third as long as the push if that's longer. Time spent feeling lighter counts against it, and a baton that's falling isn't resting.
- The baton is falling if its readings add up to over 16 cm/s downward after a dip of 0.2 g, or to over 40 cm/s without one. It takes more after hard motion, or if the baton has been turning. A fall is forgotten after 2.4 s, or a turn of over 25°.
- Falling bears only on what's a lift. A stop is judged by stillness alone, so an even hand counts as one that rests between its beats.
- One wild reading between ordinary ones is dropped.
- A beat's time is the centre of its push. If the push is more lopsided than the sensor's noise could explain, as it is between a big swing and a small one, the beat is moved toward the moment that the baton turned.
- A push is ignored as ringing if it's under a quarter as strong as the last beat, whose memory fades to about a third each second.
- A beat that comes before 60% of the period is ignored as a wobble, unless there was another in this beat or the last. One within 200 ms of the last is always ignored, and a gap over 2.4 s starts a new count-in. The 60% is measured from the filter's estimate of the last beat. The other two limits hold both from that estimate and from the beat as it was heard.
- A beat that's more than a quarter of a period off moves the band's beat to where it fell, and leaves the tempo as it was. If the next is that far off in the same direction, its gap becomes the period, and counting starts afresh. Smaller errors are smoothed.
- A wobble in this beat or the last counts as the first of two early beats, even if it has just helped to set a new tempo.
- A wobble can't be the second of two early beats. A child who speeds up with one gap of 70% of a period, and then one of 55%, has that second beat ignored.
- A swing's size is how high the baton rose between two reported beats, in whole millimetres, and never below 0. If the rise and the fall differ, it's about their mean, and leans toward whichever took less time. An ignored beat gives no size and doesn't split a swing, and the first beat of a count-in gives none.
- For steady swings of 15 to 40 cm at 60 to 130 a minute, in any of the three styles or at an even speed, at 200 readings a second, a size is right to within 15% plus 15 mm.
- Any steady acceleration over a swing and the one before it is taken to be false, and all but 0.06 g of it is left out of the size. The first size after a count-in has no swing before it, and isn't corrected.
- The level is the latest size as a percentage of the full swing, rounded down, and at most 100. With no full swing, or no size yet, it's 100. The latest size is kept through a stop.
- A full swing is from 50 to 1000 mm, and can be set, changed or removed between any two readings. A new band has none.
- A stroke's force is the larger of its part's softest level (1 to 100, and 20 unless given) and the level reported for the reading that releases it. Its note's loudness and its arm's height are multiplied by the force, divided by 100 and rounded up.
- Each figure rings eight notes at once, and a ninth cuts off the oldest. More than four loud notes together may clip.
- A finished band stays finished. To play again, make a new one.
