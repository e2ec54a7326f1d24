# Notes

## Open questions
- How close is "about as long" in rule 14? A fixed note can push a phrase against limits that it would otherwise have kept clear of. It then takes as long as any phrase that the limits press on, which is usually up to 10 times as long. That's taken to be within the rule, since the time still grows only in step with the length.

## What must always hold
1. Every voice in every chord gets exactly one offset.
2. Nobody is asked to sing further from equal temperament than the stated maximum.
3. The choir's drift never passes the stated bound, at any chord.
4. Any whole number of semitones, even a negative one, reduces to a class from 0 to 11 that's a whole number of octaves away.
5. The weighting callback can look at the progression, and can never alter it.
6. A chord, or a phrase if it's planned ahead, is tuned as well as its weights, its fixed notes and the limits allow: no interval is given up, and no held note moved, for nothing.
7. The plan tells the truth: each drift is that of the offsets, and every wanted interval that's out of tune is listed.
8. A chord that has notes and holds none of them is tuned the same, whatever came before it.
9. Planned ahead, no phrase costs more than it does chord by chord, apart from rounding. Its cost goes by its weights as they're brought into range for the whole phrase.
10. A phrase is tuned exactly the same, whatever comes before or after it.
11. Every held note that moves by more than the tolerance is listed with its real slide, and no other note is.
12. In every plan, each fixed note has exactly its given offset.
13. Where weights span a million to one or less, plans stay as they are from one version to the next: exactly chord by chord, and to a hundredth of a cent planned ahead.
14. Planning ahead takes about as long with a drift bound of 0, or with fixed notes, as without. Whatever the chords and the limits, its time grows in step with a phrase's length.
15. Beside huge weights of one or two sizes, the standard weights keep their ratios to one another.

## Other rules
- A phrase begins at each chord that has notes and holds none, and goes on through each chord that holds one, whatever the hold weighs. A rest is in no phrase.
- Planned ahead, a phrase's chords are tuned together, and its weights are brought into range together. Of its cheapest tunings, it gets the one with the least sum of squared offsets.
- A note is fixed in its own chord alone, and fixing it doesn't begin or end a phrase. Otherwise it's an ordinary note: it counts in the drift, its intervals are weighed and listed, and it may be held and slide.
- Planned ahead, a phrase's earlier chords prepare for a fixed note. Chord by chord, they don't.
- Fixed notes are refused only if no offsets for their chord's other notes could keep the limits. Otherwise those notes go as far as it takes, whatever that gives up.
- A slide goes by the rounded offsets, and is listed whatever the hold weighs.
- Chord by chord, a chord's offsets depend only on its own weights and the chords before it. The choir may sink all the way to the bound before anything is given up.
- Chord by chord, the first chord, like any that holds nothing, is centered on the given pitch, unless it has a fixed note or `max_offset` makes that costly.
- Chord by chord, where the weights leave a choice, each voice stays as near as it can to the drift of the chord before, or to equal temperament if the chord holds nothing.
- Rounding to hundredths of a cent can leave a pure interval a hundredth or two out, or move a held note by a hundredth, which a tolerance of 0 reports.
- Chord by chord, past about 100 voices, the floats' own rounding can move the choir by a hundredth of a cent or more with each chord that holds a note.
