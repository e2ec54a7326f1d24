# Notes

## Open questions
- **What is a chord's drift?** SPEC.md doesn't say. Here it's the mean of the chord's offsets: how far the choir as a whole is from the pitch that it was given. So a voice that sings alone is kept within the drift bound too, even if its held note has to slide. The mean also changes with the voicing, and no comma is needed for that: C major and then its E held alone, over and over, sinks by 9.78 cents each time until it meets the bound. The alternative is to measure the drift of each chord's root, which the caller would have to name.
- **Should seconds and tritones weigh a little?** Here they weigh 0, so at the drift bound a voice that has only those is sent as far as `max_offset` to balance the others, and nothing is reported. With a `max_drift` of 0, a D under two held Es that are 9.78 flat goes 19.56 sharp. A small weight would resist that, but would list those intervals as given up in ordinary seventh chords.
- **Which minor seventh is pure?** Here it's 9:5, which agrees with pure thirds and fifths in both dominant and minor seventh chords. The barbershop seventh, 7:4, isn't offered.
- **Should the choir return to pitch where nothing is held?** Here it stays at the drift that it had reached, even over a rest, since singers have nothing to take a new pitch from.
- **Should the pure intervals add up exactly?** Here each is the nearest hundredth of a cent, so the two thirds miss the fifth by 0.01. A tolerance of 0 then reports a loss in every major or minor triad, and a cycle with no comma can creep by a hundredth a lap. Deriving them all from the fifth and the major third would make them add up, but would put some over a hundredth out, such as 17.61 for the minor seventh's 17.596.

## What must always hold
1. Every voice in every chord gets exactly one offset.
2. Nobody is asked to sing further from equal temperament than the stated maximum.
3. The choir's drift never passes the stated bound, at any chord.
4. Any whole number of semitones, even a negative one, reduces to a class from 0 to 11 that's a whole number of octaves away.
5. The weighting callback can look at the progression, and can never alter it.
6. A chord is tuned as well as its weights and the limits allow: no interval is given up, and no held note moved, for nothing.
7. The plan tells the truth: each drift is that of the offsets, and every wanted interval that's out of tune is listed.

## Other rules
- The planner doesn't look ahead, so a chord's offsets depend only on its own weights and the chords before it. The choir may sink all the way to the bound before anything is given up.
- The first chord is centered on the given pitch, unless `max_offset` makes that costly.
- A note counts as held only if it's marked so. One that's sung again, or passed to another voice, is tuned afresh.
- Where the weights leave a choice, each voice stays as near as it can to the drift of the chord before.
- Rounding to hundredths of a cent can leave a pure interval a hundredth or two out, which a tolerance of 0 reports.
- Past about 100 voices, the floats' own rounding can move the choir by a hundredth of a cent or more with each chord.
