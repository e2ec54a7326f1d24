// A plan lists each held note that it moves.

import choir { Cents, Chord, Limits, Note, Slide }
import ./helpers { Way, chord, comma_pump, hold_still, slides, usual }

test "the soprano's slide is listed, where the choir pays for a comma all at once" {
  tunings = Way.by_chord.sing(comma_pump(1))
  expect slides(tunings) == [[], [], [], [Slide { note: 3, cents: 4.80 }], []]
}

test "a solo that's held past the drift bound slides, and is named by its place in its chord" {
  tunings = Way.by_chord.sing(["48 55 64", "- - 64~"], Limits { ..usual, max_drift: 5 })
  expect slides(tunings) == [[], [Slide { note: 0, cents: 4.78 }]]
}

test "a slide is listed even if the hold weighs nothing, but only past the tolerance" {
  rows: List<Str> = ["48 55 64", "45 60 64~"]
  strict = Way.by_chord.sing(rows, hold_weight: 0.0, tolerance: each(1, 5.86))
  expect slides(strict) == [[], [Slide { note: 2, cents: 5.87 }]]

  lenient = Way.by_chord.sing(rows, hold_weight: 0.0, tolerance: each(5.87, 6))
  expect slides(lenient) == [[], []]
}

test "a note that's struck again isn't a slide, however far it moves" {
  expect slides(Way.by_chord.sing(["48 55 64", "45 60 64"])) == [[], []]
}

test "slides follow their voices, and are in the order of their own chord's notes" {
  first = chord("48 55")
  second = Chord { notes: first.notes.reversed().map(note => Note { ..note, is_held: true }) }
  tunings = choir.plan(
    [first, second],
    usual,
    (_, interval) => if interval.chord == 0 { 1.0 } else { 0.0 },
    hold_weight: 0.0,
    tolerance: 0.5,
  )

  expect tunings[0].offsets == [-0.98, 0.98]
  expect tunings[1].slides == [Slide { note: 0, cents: -0.98 }, Slide { note: 1, cents: 0.98 }]
}

test "a pedal note can move a long way by steps that are each too small to list" {
  (way, first, last) =
    each((Way.by_chord, Cents(4.40), Cents(-4.40)), (Way.ahead, Cents(5.93), Cents(-0.15)))
  lap: List<Str> = ["48~ 65~ 67 74", "48~ 62 67~ 71", "48~ 65 60 69"]
  tunings = way.sing(["48 65 60 69"] + List.filled_by(15, at => lap[at % 3]))
  expect tunings[0].offsets[0] == first and tunings[15].offsets[0] == last
  expect hold_still(tunings)
}
