# Notes

## Open questions
None.

## Rules that must always hold
Rules 4 to 6 and 8 depend on hearing the hand. README.md gives the limits of that under *Limits*, with the known cases in which they fail.

1. Each figure plays its notes in the order of the score. None is played twice, and none is skipped when I start again after a stop.
2. When I stop the baton, the figures finish the strokes that they released before the band could tell, and then wait.
3. A stroke takes the whole wind-up that its figure had as it was released. Nothing recalls it, moves it or changes its force afterward.
4. When I keep a beat, slow and quick figures all land on it together, whether I swing big or small, upright or at a slant, and even if my hand moves at an even speed.
5. Among steady beats at 60 to 130 a minute, in any of the three styles, one that's up to 30% of a period early or late costs the tests' trio no beat. That's for swings of 15 to 40 cm, with any noise from none to 0.04 g.
6. Once I've stopped, one beat alone never releases a stroke, even if I raise my arm first.
7. However I swing, no note is louder than it's written, and none has a loudness of 0.
8. From the elbow too, swinging twice as wide never plays softer.
9. With or without a full swing, the same readings land every note on the same sample.
10. Giving a figure the wind-up that it already has changes nothing, and a band whose wind-ups are changed before its first reading plays exactly as one that was made with them.
11. However I shake the baton, and for however long, the band doesn't crash, take more memory or need more work for a reading.

## Other rules that a user would notice

### Hearing a beat
- Only a down-and-up swing is meant to be a beat. Its time is the centre of its push. If the push is more lopsided than the sensor's noise could explain, as it is between a big swing and a small one, the beat is moved toward the moment that the baton turned.
- A new band spends 0.75 s learning which way is up, and misses a beat whose downswing is over by then.
- One wild reading between ordinary ones is dropped.
- A push is ignored as ringing if it's under a quarter as strong as the last beat, whose memory fades to about a third each second.
- A push is a lift, and not a beat, if the baton has rested since it last went down, whether or not the band is waiting. The baton has *rested* once it has felt within 0.05 g of 1 g for about 0.2 s, or for a third as long as the push if that's longer. Time spent feeling lighter counts against that, and a baton that's falling isn't resting.
- The baton is *falling* if its readings add up to over 16 cm/s downward after a dip of 0.2 g, or to over 40 cm/s without one. It takes more after hard motion, or if the baton has been turning. A fall is forgotten after 2.4 s, or a turn of over 25°.

### Following the tempo
- A beat within 200 ms of the last is always ignored, and a gap over 2.4 s starts a new count-in. Both limits hold from the filter's estimate of the last beat, and from that beat as it was heard.
- A beat that comes before 60% of the period, measured from the filter's estimate, is ignored as a *wobble*, unless there was another in this beat or the last. The first beat after a stop is never a wobble.
- A beat that's more than a quarter of a period off moves the band's beat to where it fell, and leaves the tempo as it was. If the next is that far off in the same direction, its gap becomes the period, and counting starts afresh. Smaller errors are smoothed.
- A wobble in this beat or the last counts as the first of two early beats, even if it has just helped to set a new tempo. It can't be the second, so a child who speeds up with one gap of 70% of a period, and then one of 55%, has that second beat ignored.

### Stopping and starting again
- The baton has stopped once it has been still for too long, or when no beat falls within one and a half periods of the filter's estimate of the last. A beat that fell before either doesn't follow a stop, even if the band has begun to wait. The band goes on at once if it notices that beat within two periods. Any later, the beat begins a count-in.
- The baton is *still* while it feels within 0.1 g of 1 g, at any angle, so a hand that moves at an even speed is still between its turns. A baton that's about 78° or more from the band's estimate of up doesn't count, since a hard or slanted downswing feels the same.
- A still spell is too long once it's 150 ms longer than both twice the longest in the beat before and all of that beat's spells together. A beat that came more than an eighth of a period early doesn't lower that limit.
- The baton also has to be held up for over 120 ms of that spell, since a hand that floats between slow bounces can look still. It's held up while it feels at least 0.94 g, or up to 0.958 g after a gentle swing. A quarter of any other time in the spell counts against the 120 ms.
- A count-in leads straight to the first unplayed note, so a rest for the whole band is left out at the start of the score, or if the baton stopped in it.
- Slow figures release earlier, so at a stop they may have played further than quick ones. On resuming, they rest until the others catch up.
- A note that's held back behind a slower stroke is allowed for as any other delay is, in a count-in and when the band repeats a beat. A shorter wind-up doesn't win back the beats that were added to a count-in.

### Sizes and sound
- If a swing's rise and fall differ, its size leans toward whichever took less time. An ignored beat gives no size, and doesn't split a swing.
- Any steady acceleration over a swing and the one before it is taken to be false, and all but 0.06 g of it is left out of the size. The first size after a count-in has no swing before it, and isn't corrected.
- Each figure rings eight notes at once, and a ninth cuts off the oldest. More than four loud notes together may clip.
