# choir
This is a Stet package for choir directors and arranging tools. It works out how an unaccompanied choir can sing its chords purely, without sinking in pitch over a piece. You give it a chord progression, and it says how sharp or flat each voice should sing each note.

## Cents, commas and drift
A piano is tuned in **equal temperament**, which divides the octave into twelve equal semitones. A **cent** is a hundredth of one of those semitones. A note's **offset** is how many cents it's sung above the piano's note, and is negative if it's sung below.

An interval is **pure** when its two frequencies are in a simple ratio, such as 3:2 for a fifth or 5:4 for a major third. Singing that way is called just intonation. A pure fifth is about 2 cents wider than the piano's, and a pure major third is about 14 cents narrower.

Pure intervals don't always add up. Suppose that a choir sings C, A minor, D minor, G and C, tunes every chord purely, and keeps each held note still. It ends about 21.5 cents flatter than it began. That gap is called a **comma**, and the choir loses another each time round.

The choir's **drift** is how far it has moved from equal temperament as a whole, which is the mean of a chord's offsets. You set a bound on the drift, and a plan never passes it. Where that leaves no way to keep every interval pure and every held note still, the plan shares out the loss by how much each one matters, and tells you what it gave up.

## Planning a progression
Add the package to your program with `stet add PATH/TO/THIS/FOLDER music/choir`. If you don't have a program yet, `stet new app tool empty` makes one in the folder app.

This example plans two chords, in which the altos hold their E. Pitches are MIDI numbers, so 60 is middle C. No voice may be more than 30 cents from the piano, and the choir may drift by 10. Save it as src/main.stet, and run `stet run`.

```stet
import music/choir { Chord, Limits, Note }

fn main() {
  c_major = Chord {
    notes: [
      Note { voice: "bass", pitch: 48 },
      Note { voice: "tenor", pitch: 55 },
      Note { voice: "alto", pitch: 64 },
    ],
  }

  a_minor = Chord {
    notes: [
      Note { voice: "bass", pitch: 45 },
      Note { voice: "tenor", pitch: 60 },
      Note { voice: "alto", pitch: 64, is_held: true },
    ],
  }

  limits = Limits { max_offset: 30, max_drift: 10 }
  for tuned in choir.plan([c_major, a_minor], limits, choir.standard_weight) {
    Console.print("{tuned.offsets}, drift {tuned.drift}, {tuned.given_up.size} given up")
  }
}
```
```
[3.91, 5.87, -9.78], drift 0.00, 0 given up
[-11.74, 3.91, -9.78], drift -5.87, 0 given up
```
Each line has the offsets of the bass, the tenor and the alto. Both chords are pure, and the altos stay 9.78 cents flat. To fit around them, the choir as a whole sinks by 5.87 cents.

demo/main.stet is a longer example, in which the choir meets its bound. Build it with `stet build demo/main.stet -o tmp/demo`, and run tmp/demo.

## The calls
`plan(progression, limits, weigh, hold_weight = 16.0, tolerance = 1)` tunes one chord at a time, and `plan_ahead` tunes each phrase as a whole. A phrase is a run of chords that are joined by held notes. Both take the same arguments, with the same defaults:

| Argument | What it is |
|-|-|
| `progression` | The chords. A note has a voice's name, a pitch in semitones such as a MIDI number, whether it's held, and any `fixed_offset`. Leave out a voice that's silent. A chord with no notes is a rest. |
| `limits` | How far one voice (`max_offset`) and the choir as a whole (`max_drift`) may be from equal temperament, sharp or flat. A `max_offset` above a billion cents counts as a billion. |
| `weigh` | How much it matters that two notes are pure. It's called once for each pair in each chord. A weight is finite, and 0 or more. |
| `hold_weight` | How much it matters that a held note keeps its pitch, on the same scale. |
| `tolerance` | How many cents from pure an interval may be before it's reported as given up, and how far a held note may move before it's reported as a slide. It doesn't change the offsets. |

They return a `Tuning` for each chord. Cents are exact decimals with two places.

| Field | What it is |
|-|-|
| `offsets` | One for each note, in the order of the chord's notes. Sharp is positive. |
| `drift` | The mean of the offsets, so it can change with the voicing alone. A rest keeps the drift of the chord before it. |
| `given_up` | Each interval that has a weight above 0 and is past the tolerance, and how much too wide it is. |
| `slides` | Each held note whose offset is more than the tolerance from its voice's in the chord before, whatever the hold weighs. A `Slide` has the position of the `note` in its chord, and the `cents` that it moved, with sharper positive. They're in the order of the chord's notes. |

They fail with an `InvalidNote`, which names the chord, the voice and one of these mistakes. If there are several, it names the first, and looks at each of a chord's notes before its drift.

| Mistake | What it is |
|-|-|
| `repeated_voice` | A voice has two notes in one chord. |
| `nothing_to_hold` | A voice holds a note that it didn't sing in the chord just before. |
| `fixed_past_max_offset` | A note is fixed further from equal temperament than `max_offset`. |
| `fixed_past_max_drift` | A chord's fixed notes put its drift past `max_drift`, even with its other notes as far the other way as `max_offset` allows. It names the chord's first fixed note. |

`interval_class(semitones)` reduces any interval, rising or falling, to a class from 0 to 11.

## Chord by chord, or ahead?
Both planners look for the offsets within the limits that have the lowest **cost**. That adds up the square of each interval's error and of each held note's slide, each multiplied by its weight. `plan` does so for each chord in order, and `plan_ahead` for all of a phrase's chords together.

`plan` is a choir that sings as it reads: it starts on pitch, centered on equal temperament, sinks with each comma, and pays all at once when it meets the drift bound. `plan_ahead` is one that has rehearsed: it can start a phrase sharp, so that there's room to sink.

- Choose `plan_ahead` if you can give the choir its starting pitch for each phrase, or fix a note to the pitch that you have. No phrase costs more that way, apart from rounding. But its first chord may be off pitch, or give up an interval, for the sake of a later one, and changing one chord can retune the whole phrase.
- Choose `plan` if each phrase has to start on pitch, or if the chords that are already planned mustn't change as you add more.

This is C, Am, Dm, G, C within 10 cents, in both ways:

```stet
import music/choir { Chord, Limits, Note, Tuning }

const voices = ["bass", "tenor", "alto", "soprano"]
const pitches = [
  [48, 55, 64, 72],
  [45, 57, 64, 72],
  [50, 57, 65, 74],
  [43, 55, 71, 74],
  [48, 55, 64, 72],
]

fn show(title: Str, tunings: [Tuning]) {
  lost = tunings.sum(tuned => tuned.given_up.size)
  Console.print("{title}: drifts {tunings.map(tuned => tuned.drift)}, {lost} given up")
  for at, tuned in tunings {
    for slide in tuned.slides {
      Console.print("  in chord {at + 1}, the {voices[slide.note]} slides {slide.cents}")
    }
  }
}

fn main() {
  // A voice holds any note that it has in two chords running.
  chords = List.filled_by(pitches.size, at => Chord {
    notes: List.filled_by(voices.size, i => Note {
      voice: voices[i],
      pitch: pitches[at][i],
      is_held: at > 0 and pitches[at - 1][i] == pitches[at][i],
    }),
  })

  limits = Limits { max_offset: 30, max_drift: 10 }
  show("Chord by chord", choir.plan(chords, limits, choir.standard_weight))
  show("Ahead", choir.plan_ahead(chords, limits, choir.standard_weight))
}
```
```
Chord by chord: drifts [0.00, -8.31, -10.00, -10.00, -10.00], 5 given up
  in chord 4, the soprano slides 4.80
Ahead: drifts [10.00, 1.91, 0.41, -8.45, -10.00], 0 given up
```

**Where commas pile up past what the bound can take, planning ahead spreads the loss. So it may list more intervals as given up, by smaller amounts.** Compare the sizes of the losses, and not their number. If the last four chords above are sung 250 times, `plan` gives up 2,495 intervals, the worst by 7.17 cents, and `plan_ahead` gives up 5,244, the worst by 4.25.

A phrase begins at each chord that has notes and holds none of them. It goes on through each following chord that has a note marked as held, whatever the hold weighs. A rest is in no phrase. In both ways, a phrase is tuned exactly the same, whatever comes before or after it.

Planned ahead, a phrase gets the offsets within the limits that have the lowest cost over all its chords, around any fixed notes. Of the tunings that cost the least, it gets the one with the least sum of squared offsets, which also settles a voice with no weighted interval, and a hold that weighs 0. So a phrase of one chord is tuned alike in both ways, to within rounding.

## Held notes
With `plan`, the choir returns to pitch where nothing is held. A chord that has notes, none of them marked as held, gets exactly the offsets that it would get, with the same weights and limits, if it opened the piece. That goes for a chord after a rest, and for one that strikes the same notes again or passes them to other voices. So to keep a pitch, mark it as held.

A chord with a note marked as held is tuned from the chord before it, and carries that chord's drift on even if `hold_weight` is 0. The drift bound applies to a solo too, so a note that's held alone slides if it's past `max_drift`.

**Steps within the tolerance can add up unlisted.** A slide is measured from the chord just before, so a pedal note that moves by under a cent in each chord may end up many cents from where it began, with no slide listed. To see how far it has gone, compare its offsets, or pass a tolerance of 0.

## Fixed notes
A pitch pipe, an organ or a bell can't retune. Give a note a `fixed_offset`, and in both ways of planning it's sung at exactly that many cents from equal temperament, whatever the weights. That's 0 for a pitch pipe, and 7.85 for an organ at A = 442. The other notes are tuned around it, at the lowest cost.

Here the basses take their first note from a pitch pipe. Without it, they'd be asked to start 6.84 cents sharp.

```stet
import music/choir { Chord, Limits, Note }

const pitch_pipe: choir.Cents = 0

fn main() {
  c_major = Chord {
    notes: [
      Note { voice: "bass", pitch: 48, fixed_offset: pitch_pipe },
      Note { voice: "tenor", pitch: 55 },
      Note { voice: "alto", pitch: 64 },
    ],
  }

  a_minor = Chord {
    notes: [
      Note { voice: "bass", pitch: 45 },
      Note { voice: "tenor", pitch: 60 },
      Note { voice: "alto", pitch: 64, is_held: true },
    ],
  }

  limits = Limits { max_offset: 30, max_drift: 10 }
  for tuned in choir.plan_ahead([c_major, a_minor], limits, choir.standard_weight) {
    Console.print("{tuned.offsets}, drift {tuned.drift}, {tuned.given_up.size} given up")
  }
}
```
```
[0.00, 1.96, -13.69], drift -3.91, 0 given up
[-15.64, 0.00, -13.69], drift -9.78, 0 given up
```

- Any number of a chord's notes may be fixed. They count in its drift, and their intervals are weighed and listed as given up, even between two fixed notes.
- A note is fixed in its own chord alone. If it's held into the next, it's an ordinary held note there, unless it's fixed there too.
- A note that's both held and fixed is sung at its fixed offset, and is listed as a slide if that moves it by more than the tolerance.
- Fixing a note doesn't begin or end a phrase. With `plan_ahead`, the phrase's earlier chords prepare for it, and with `plan` they don't.

**The limits apply to fixed notes too, so leave room for your instrument.** The other voices go as far as `max_offset` to keep the drift within its bound, whatever that gives up. If even that isn't enough, or a note is fixed past `max_offset`, the progression is refused. So a solo with an organ at A = 442 needs both limits to be at least 7.85.

## Weights
`standard_weight` uses this table. An interval that's wider than an octave counts as the one inside it, so an octave is a unison.

| Kinds | Pure ratios | Weight |
|-|-|-|
| `unison` | 1:1 | 8 |
| `fifth`, `fourth` | 3:2, 4:3 | 4 |
| `major_third`, `minor_third`, `major_sixth`, `minor_sixth` | 5:4, 6:5, 5:3, 8:5 | 2 |
| `major_seventh`, `minor_seventh` | 15:8, 9:5 | 1 |
| `major_second`, `minor_second`, `tritone` | 9:8, 16:15, 45:32 | 0 |

The pure minor seventh is 9:5, and the barbershop seventh, 7:4, isn't offered. Each pure interval is taken to its nearest hundredth of a cent, so they don't add up exactly: the two thirds miss the fifth by 0.01, and a tolerance of 0 reports a loss in every major or minor triad.

To keep seconds and tritones in tune, give them a weight. At 0 they're never reported, and at the drift bound a voice that has only those can be sent as far as `max_offset` to balance the others. With a weight, they may be listed as given up in ordinary seventh chords.

For weights of your own, pass a callback. It's given the progression, which it can only read, and an `Interval`, which has the `kind`, and the positions of the `chord` and of its `lower` and `upper` notes. This one cares most about fifths, and about the last chord:

```stet
tunings = choir.plan([c_major, a_minor], limits, (chords, interval) => {
  weight = if interval.kind == :fifth { 10.0 } else { interval.kind.standard_weight }
  if interval.chord == chords.size - 1 { 5.0 * weight } else { weight }
})
```

Only the ratios between a chord's weights matter, and a huge one means "almost never give this up". With `plan_ahead`, weights count across a phrase, so a chord that weighs more is kept purer at its neighbors' expense. If your weights span more than a million to one, read "Huge weights" below.

## What's proved
It's proved that a plan keeps your limits and fixed notes, and reports what it gives up. That it's as well tuned as it could be is only tested.

For both `plan` and `plan_ahead`, whatever weights the callback gives:
- A progression is refused only for the four mistakes above, and always for those. The refusal names the first of them, with the right chord and voice.
- Each fixed note has exactly its given offset. Fixed notes are never refused if any offsets at all could keep both them and the limits.
- Every voice in every chord has exactly one offset, and none is past `max_offset`.
- No chord's drift is past `max_drift`, either as it's reported or as the exact mean of its offsets. Apart from a rest's, the reported drift is that mean to the nearest hundredth of a cent.
- A rest keeps the drift of the chord before it, and one that opens the piece has a drift of 0.
- `given_up` has exactly the intervals that weigh more than 0 and are past the tolerance, once each and with their real errors. An error is measured from the package's table of pure intervals, in hundredths of a cent.
- `slides` has exactly the held notes that move by more than the tolerance, once each, in order and with their real slides.
- Planning finishes, if the callback does and memory doesn't run out.
- Planning doesn't panic, unless the callback does or the check on floats in the next section fails.

For `plan`, it's also proved that a chord that has notes and holds none of them gets the same offsets and drift as it would, with the same weights and limits, at the opening of a piece.

That rule and the one on `given_up` are proved for a callback that always gives an interval the same weight. They hold for any other callback too as long as it's asked about each interval just once, which is only tested. The proofs for all callbacks are in proved.stet.

It's also proved that `interval_class` always returns a class from 0 to 11, which is a whole number of octaves from its argument.

The compiler refuses a callback that would change the progression, and test/callback.sh checks that it still does.

## What's checked at run time
Every call checks that the search's floats are finite and fit in `Cents`, and would panic if they didn't. That they always do is only tested, with extreme weights and limits, and with pieces that push the voices apart.

A weight that's negative or isn't finite panics where your code makes it, as does a negative limit or tolerance.

## What's only tested
- That the offsets have the lowest cost, so that no interval is given up and no held note moved for nothing. The proofs above would allow a plan that ignored the weights and the held notes, as long as it listed every loss and slide. Plans are compared with an independent model, on random progressions, with ordinary weights and with huge ones of one or two sizes.
- That the other notes are tuned around the fixed ones at the lowest cost. The model's random progressions are each tried with fixed notes and without.
- That weights are brought into range by the rule under "Huge weights", and that the standard ones keep their ratios beside huge ones.
- That 400 random pieces get exactly the plans that were recorded for them with `plan`, and that 100 get their recorded offsets to a hundredth of a cent with `plan_ahead`.
- That a phrase that's planned ahead has the lowest cost, costs no more than it does chord by chord, and is the nearest to equal temperament of those that cost as little.
- That a phrase is tuned exactly the same, whatever comes before or after it. Only a phrase's first chord is proved to be, and only with `plan`. For `plan_ahead`, it's also only tested that phrases begin and end where this page says.
- That the table of pure intervals and the standard weights are those above. A test reads them from this page.
- That the examples on this page run, and print what it says, and that the package exports just the functions that it describes.
- That with `plan`, a chord with a held note carries on the drift of the chord before it, whatever the hold weighs.
- That a chord's offsets don't depend on the key or the tolerance, or with `plan` on later chords.
- That the choir doesn't creep while it repeats an interval or holds a pedal note. With `plan`, around a cycle of chords that each hold a note, rounding can move it by about a hundredth of a cent a lap, within the bound.

Nothing about speed is proved. Scripts time large pieces and long phrases, with fixed notes and without, and fail if planning ahead is too slow.

## Huge weights
Leaving out those of 0, **weights count as given if they span up to a trillion (1e12) to one,** the hold weight among them. If they span more, the widest gaps between one weight and the next are all narrowed to the same ratio, just enough to fit, and the other gaps stay as they are.

So beside huge weights of one or two sizes, however large, the standard ones keep their ratios to one another, and a gap that's narrowed is still at least 250,000 to 1. With more sizes the gaps get narrower, and nothing is promised beyond that rule. With `plan`, a hold may count as only a million times its chord's heaviest interval, which is enough to keep it still.

With `plan_ahead`, weights are brought into range in the same way, but for the whole phrase at once, and it's by those weights that its cost is lowest. So if a phrase's weights span more than a trillion to one, a chord may be balanced less finely than `plan` would balance it.

## Speed
`plan` takes about half a second for 100,000 chords of four voices, and under 2 seconds for 1,000 chords of forty. Weights that are more uneven than 100 to 1 take two or three times as long, and occasionally more. The time grows with up to the fourth power of the number of voices, so give a section one voice, and not each singer: one chord of 320 can take 10 seconds.

`plan_ahead` takes about a twentieth of a second for a phrase of 1,000 four-voice chords with the limits pressing on most of them, and a quarter of a second for 20,000 in phrases of ten. The time grows in step with a phrase's length. The slowest phrases that were found, with very uneven weights, took 3 seconds for 20,000 chords of four voices, and 11 for 1,000 chords of forty. So allow 15 seconds for forty voices.

Both take about as long with fixed notes as without, and `plan_ahead` takes about as long with a drift bound of 0 as with one of 0.01. What slows it is limits that press on a phrase: that usually takes up to 10 times as long as when there's room to spare, and occasionally over 30. A fixed note can bring that on, if it pushes the phrase against a limit that it would otherwise have kept clear of.

These times are for a program that's built with `stet build`. The first two for each planner come from test/large.stet, and the others were measured by hand.

## Working on the package
Start at choir.stet, which has both planners. searches.stet says which search tunes what, and why.

| Where | What belongs there |
|-|-|
| A .tests file beside a module | Tests of that module, which can see its private names. choir.tests has the planners' basic examples. |
| tests/ | Tests of whole plans, which see only what a caller does, with a file for each topic. They share helpers.tests, random_pieces.tests and the independent model in model.tests. |
| test/ | Scripts, for checks that need the compiler, a built program or a real clock. `stet test --scripts` runs them along with the tests. |
| bench/ | Programs whose times only count if they're built with `stet build`. A script in test/ builds and runs each one. |
| proofs/ | Lemmas, and in proofs/found/ the proofs that `stet prove` has saved. |
