# Notes

## Open questions
None.

## What must always hold
1. Every voice in every chord gets exactly one offset.
2. Nobody is asked to sing further from equal temperament than the stated maximum.
3. The choir's drift never passes the stated bound, at any chord.
4. Any whole number of semitones, even a negative one, reduces to a class from 0 to 11 that's a whole number of octaves away.
5. The weighting callback can look at the progression, and can never alter it.
6. A chord is tuned as well as its weights and the limits allow: no interval is given up, and no held note moved, for nothing.
7. The plan tells the truth: each drift is that of the offsets, and every wanted interval that's out of tune is listed.
8. A chord that has notes and holds none of them is tuned the same, whatever came before it.

## Other rules
- The planner doesn't look ahead, so a chord's offsets depend only on its own weights and the chords before it. The choir may sink all the way to the bound before anything is given up.
- The first chord, like any that holds nothing, is centered on the given pitch, unless `max_offset` makes that costly.
- Where the weights leave a choice, each voice stays as near as it can to the drift of the chord before, or to equal temperament if the chord holds nothing.
- Rounding to hundredths of a cent can leave a pure interval a hundredth or two out, which a tolerance of 0 reports.
- Past about 100 voices, the floats' own rounding can move the choir by a hundredth of a cent or more with each chord that holds a note.
