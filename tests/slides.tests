// A plan lists each held note that it moves.

import choir { Chord, Limits, Note, Slide, Tuning, Weight }
import ./notation { chord }

fn sing(
  rows: [Str],
  max_drift: choir.Limit = 10,
  hold_weight: Weight = 16.0,
  tolerance: choir.Limit = 1,
) -> List<List<Slide>> {
  limits = Limits { max_offset: 30, max_drift }
  slides(choir.plan(rows.map(chord), limits, choir.standard_weight, hold_weight, tolerance))
}

fn slides(tunings: [Tuning]) -> List<List<Slide>> { tunings.map(tuned => tuned.slides) }

test "the soprano's slide is listed, where the choir pays for a comma all at once" {
  listed = sing(["48 55 64 72", "45 57 64~ 72~", "50 57~ 65 74", "43 55 71 74~", "48 55~ 64 72"])
  expect listed == [[], [], [], [Slide { note: 3, cents: 4.80 }], []]
}

test "a solo that's held past the drift bound slides, and is named by its place in its chord" {
  expect sing(["48 55 64", "- - 64~"], max_drift: 5) == [[], [Slide { note: 0, cents: 4.78 }]]
}

test "a slide is listed even if the hold weighs nothing, but only past the tolerance" {
  rows: List<Str> = ["48 55 64", "45 60 64~"]
  listed = sing(rows, hold_weight: 0.0, tolerance: each(1, 5.86))
  expect listed == [[], [Slide { note: 2, cents: 5.87 }]]
  expect sing(rows, hold_weight: 0.0, tolerance: each(5.87, 6)) == [[], []]
}

test "a note that's struck again isn't a slide, however far it moves" {
  expect sing(["48 55 64", "45 60 64"]) == [[], []]
}

test "slides follow their voices, and are in the order of their own chord's notes" {
  first = chord("48 55")
  second = Chord { notes: first.notes.reversed().map(note => Note { ..note, is_held: true }) }
  tunings = choir.plan(
    [first, second],
    Limits { max_offset: 30, max_drift: 10 },
    (_, interval) => if interval.chord == 0 { 1.0 } else { 0.0 },
    hold_weight: 0.0,
    tolerance: 0.5,
  )

  expect tunings[0].offsets == [-0.98, 0.98]
  expect tunings[1].slides == [Slide { note: 0, cents: -0.98 }, Slide { note: 1, cents: 0.98 }]
}
