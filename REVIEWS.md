# Reviews

## 2027-01-07, after fixed notes were added
Pitches go from the lowest voice up, ~ marks a held note, and @ gives a fixed offset. Each case has the standard weights, hold weight and tolerance, a maximum offset of 30 and a drift bound of 10, unless it says otherwise.

### Bug: one fixed note can make `plan_ahead` hundreds of times slower on a long phrase
The ticket says that planning "should stay about as fast, with fixed notes or without", and README.md that "both take about as long with fixed notes as without". So each pair of times below should be close. Instead, the time with the fixed note grows about fourfold whenever the phrase doubles, and reaches minutes.

Each piece is one phrase, in which a voice holds any note that it has in two chords running. Only the first chord's lowest note is fixed.

| Piece | Fixed at | Drift bound | Chords | Not fixed | Fixed |
|-|-|-|-|-|-|
| README.md's C, Am, Dm, G, over and over, ending on C | 0 | 5 | 1,001 | 0.003 s | 0.04 s |
| | | | 4,001 | 0.014 s | 0.75 s |
| | | | 20,001 | 0.1 s | 23 s |
| `48 55 64`, held throughout | 7.85 | 0 | 1,000 | 0.002 s | 0.4 s |
| | | | 4,000 | 0.008 s | 7 s |
| | | | 20,000 | 0.04 s | 234 s |
| C major in 24 voices, held throughout | 0 | 0 | 1,000 | 0.12 s | 59 s |

The first piece's chords are `48 55 64 72`, `45 57 64 72`, `50 57 65 74` and `43 55 71 74`. The 24 voices are, in order, `48 52 52 60 52 60 72 72 72 76 67 79 64 60 67 76 67 55 60 52 55 72 60 60`. That piece also passes the 15 seconds that README.md gives for 1,000 chords of forty voices.

It takes a tight drift bound and a very long phrase: the first piece is quick with a bound of 10. Short versions of the first two get the right offsets, and `plan` stays quick on all three. The times are from a `stet build`, with other runs going on beside it.

### For the owner to decide
The documents name each of these, so they aren't counted as bugs.
- **A voice with only seconds or tritones can be sent far off, and nothing is listed.** `60@20 72 66` gives 20, 20, -10 in both ways, so the tritone is 30 cents narrower than on a piano, with nothing given up. An organ does it too: `60@7.85 72@7.85 66` with a drift bound of 0 sends the third voice to -15.70.
- **Two huge weights can flatten the standard ones, with no warning.** Take `48 55 62 64 72`, `48~ 55 62 64 72`, with octaves weighing 1e9. With a hold weight of 16, the second chord's fifth from 55 to 62 is about 3.97 narrow. With a hold weight of 1e6 it's 9.06 narrow, in both ways, though the hold pulls on no interval. README.md allows that, but also says that beside a weight of 1e9 the standard ones are "still balanced as usual".
- **One fixed note can refuse a whole piece.** A solo `57@7.85` with a drift bound of 5 gets no plan. This is the open question in NOTES.md.

### What else was tried, and found right
- The ticket's eight cases, and README.md's figures for 250 rounds of the comma.
- About 265,000 random pieces of up to 60 chords and 8 voices, 1,900 of up to 40 voices, and 76 phrases of 200 chords, against a separate solver with 130 digits. Between them they had both ways of planning, rests, shuffled voices, fixed notes at the limits, limits from 0 up, and weights from 0 to a million to one. No offset was more than 0.016 cent from the exact one, including where costs tie.
- 260,000 pieces with weights from the smallest float to about the largest, the largest limits, and notes fixed a billion cents off. None panicked, was refused or took over 0.3 s.
- Fixed notes at the maximum offset and a hundredth past it, and a held chord of 200 voices, which didn't creep in 200 chords.

## 2027-01-07, a second look at the same code
The notation and the standard settings are as above. In each piece, a voice holds any note that it has in two chords running, and no note is fixed. The times are from a `stet build`, with other runs going on beside it.

### Bug: with a drift bound of 0, `plan_ahead` can take minutes with no fixed note
The piece is `48 57 65 72` once, and then `52 55 64 72` held to the end. A bound of 0 should take about as long as one of 0.01, whose offsets are nearly the same. Instead it's up to 3,000 times slower, and the time grows about fourfold whenever the phrase doubles.

| Voices | Chords | Bound of 0.01 | Bound of 0 |
|-|-|-|-|
| 4 | 1,000 | 0.006 s | 0.76 s |
| 4 | 4,000 | 0.03 s | 13 s |
| 4 | 20,000 | 0.12 s, 58 MB | 346 s, 1.7 GB |
| 24, which is those four six times over | 1,000 | 0.2 s | 34 s |

It isn't a rare pair of chords. Of about 1,600 random pairs of triads in C major, with one of the two held for 499 chords and a bound of 0, a fifth took 0.1 to 0.27 s. With bounds of 1 to 5, none took 0.01 s. `plan` stays quick on the pieces in the table.

This may be the bug above by another route. But that one was reported as needing a fixed note, so a fix should be tried on both.

### Lesser bug: forty voices can take far longer than README.md's 15 seconds
The piece is the C, Am, Dm and G above, with their four voices ten times over. Each chord is sung 50 times, round and round for 1,000 chords. It's planned ahead, with a drift bound of 1. `plan` takes under 3 s for each row.

| Maximum offset | Weights | Hold weight of 16 | Hold weight of 1e6 |
|-|-|-|-|
| 4 | standard | 11 s | 41 s |
| 2 | 1 for every interval | 25 s | 109 s |

It takes very tight limits. With 30 and 10, the standard weights and the heavy hold, it's 1.9 s.

### For the owner to decide
- **A pedal note can move a long way with no slide listed.** Take the first 16 chords of `48 65 60 69`, `48 65 67 74`, `48 62 67 71`, over and over. The bass holds one note throughout, and `plan` takes it from 4.40 down to -4.40, and `plan_ahead` from 5.93 to -0.15. Neither lists any slide, at a tolerance of 1, because each step is under a cent. README.md does say that a slide is measured from the chord before, but a director could read an empty list as "the pedal stays still".

### What else was tried, and found right
- About 144,000 pieces of 4 to 1,000 chords, planned ahead both as written and with their chords and voices in reverse order. Most repeat their chords, so that many costs and limits tie, and some have fixed notes or huge weights. The two plans never differed by more than 0.01 cent.
- About 12,000 pedal notes and held chords, each sung for 300 laps with `plan`. None crept for good: the 51 that moved by over 0.05 cent after lap 100 were sung on, and had the same offsets at laps 2,500 and 5,000.
- 2,200 pieces of forty voices with `plan`, some with up to half of them fixed at the maximum offset. None panicked, or took a second for 100 chords.
- The smallest and largest pitches, the largest limits and tolerance, weights of -0.0 and near the smallest float, and empty or accented voice names.
- README.md's first example in a new project, through `stet add`, `stet release` and `stet prove deps`.

Builds for JavaScript and WebAssembly weren't tried.
