# Notes

## Open questions
- **What does the baton measure?** The spec says "motion readings". I chose a three-axis accelerometer, held at any angle. A beat is the bottom of a down-and-up swing, so waving only from side to side isn't conducting.
- **When has the baton stopped?** No program can know at the instant that it happens, and a stroke that's released before the band can tell is still played. README.md says how soon the band can tell.
- **How many strokes can a figure have under way?** I gave each figure two arms, which take its notes in turn.
- **What if a child conducts faster than a figure can play?** No note is dropped. That figure plays late, and the band waits for it by whole beats.

## Rules that must always hold
1. No note is played twice, and each figure plays its notes in the order of the score.
2. When I stop the baton, the figures finish the strokes that they've released, and then wait.
3. When I start again, no note is skipped.
4. A stroke takes its figure's whole wind-up time, and nothing recalls or moves it once it's released.
5. When I keep a beat, slow and quick figures all land on it together.
6. However I shake the baton, and for however long, the band doesn't crash, take more memory or need more work for a reading.
