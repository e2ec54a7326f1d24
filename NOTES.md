# Notes

## What must always hold
1. Every voice in every chord gets exactly one offset.
2. Nobody is asked to sing further from equal temperament than the stated maximum.
3. The choir's drift never passes the stated bound, at any chord.
4. Any whole number of semitones, even a negative one, reduces to a class from 0 to 11 that's a whole number of octaves away.
5. The weighting callback can look at the progression, and can never alter it.
6. A chord, or a phrase if it's planned ahead, is tuned as well as its weights, its fixed notes and the limits allow: no interval is given up, and no held note moved, for nothing. So no phrase costs more planned ahead than chord by chord, apart from rounding, by its weights as they're brought into range for the whole phrase.
7. The plan tells the truth. Each drift is that of the offsets, and every wanted interval that's out of tune is listed. Every held note that moves by more than the tolerance is listed with its real slide, and no other note is.
8. A phrase is tuned exactly the same, whatever comes before or after it. One begins at every chord that has notes and holds none of them.
9. In every plan, each fixed note has exactly its given offset.
10. Planning ahead takes about as long with a drift bound of 0, or with fixed notes, as without. But where a fixed note pushes a phrase against its limits, it may take as long as any phrase that they press on. Whatever the chords and the limits, the time grows in step with a phrase's length.
11. Beside huge weights of one or two sizes, the standard weights keep their ratios to one another.

## Other rules
- Chord by chord, the first chord, like any that holds nothing, is centered on equal temperament, unless it has a fixed note or `max_offset` makes that costly.
- Chord by chord, where the weights leave a choice, each voice stays as near as it can to the drift of the chord before, or to equal temperament if the chord holds nothing.
- Losses and slides go by the rounded offsets. Rounding to hundredths of a cent can leave a pure interval a hundredth or two out, or move a held note by a hundredth, which a tolerance of 0 reports.
- Chord by chord, past about 100 voices, the floats' own rounding can move the choir by a hundredth of a cent or more with each chord that holds a note.
