# Notes

## Open questions
- **What is a chord's drift?** SPEC.md doesn't say. Here it's the mean of the chord's offsets: how far the choir as a whole is from the pitch that it was given. So a voice that sings alone is kept within the drift bound too.
- **Which minor seventh is pure?** Here it's 9:5, which agrees with pure thirds and fifths in both dominant and minor seventh chords. The barbershop seventh, 7:4, isn't offered.
- **Should the choir return to pitch where nothing is held?** Here it stays at the drift that it had reached, even over a rest, since singers have nothing to take a new pitch from.

## What must always hold
1. Every voice in every chord gets exactly one offset.
2. Nobody is asked to sing further from equal temperament than the stated maximum.
3. The choir's drift never passes the stated bound, at any chord.
4. Any whole number of semitones, even a negative one, reduces to a class from 0 to 11 that's a whole number of octaves away.
5. The weighting callback can look at the progression, and can never alter it.
6. A chord is tuned as well as its weights and the limits allow: no interval is given up, and no held note moved, for nothing.
7. The plan tells the truth: each drift is that of the offsets, and every wanted interval that's out of tune is listed.

## Other rules
- The planner doesn't look ahead, so a chord's offsets depend only on its own weights and the chords before it. The choir may sink all the way to the bound before anything is given up.
- The first chord is centered on the given pitch, unless `max_offset` makes that costly.
- A note counts as held only if it's marked so. One that's sung again, or passed to another voice, is tuned afresh.
- Where the weights leave a choice, each voice stays as near as it can to the drift of the chord before.
- Rounding to hundredths of a cent can leave a pure interval a hundredth or two out, which a tolerance of 0 reports.
