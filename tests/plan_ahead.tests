// Planned ahead, the chords of a phrase are tuned together.

import choir { Cents, InvalidNote, Limits, Slide, Tuning }
import ./helpers {
  Way, are_near, chord, comma_pump, drifts, errors, kinds, lose_nothing, offsets, slid, slides,
  usual,
}

const c_to_a_minor: List<Str> = ["48 55 64", "45 60 64~"]

test "a pure phrase is centered on equal temperament" {
  tunings = Way.ahead.sing(c_to_a_minor)
  expect are_near(offsets(tunings), [6.84, 8.80, -6.84, -8.80, 6.84, -6.84])
  expect are_near(drifts(tunings), [2.93, -2.93]) and lose_nothing(tunings)
}

test "a voice with no weighted interval sings in equal temperament" {
  tunings = Way.ahead.sing(["48 55 64", "- 62 64~"])
  expect are_near(offsets(tunings), [6.35, 8.31, -7.33, 0, -7.33]) and lose_nothing(tunings)
}

test "a phrase that sinks by a comma starts sharp, and then nothing is lost" {
  tunings = Way.ahead.sing(comma_pump(1))
  expect are_near(drifts(tunings), [10, 1.90, 0.40, -8.45, -10]) and lose_nothing(tunings)
  expect are_near(tunings[0].offsets, [12.89, 14.84, -0.68, 12.94])
  expect are_near(tunings[4].offsets, [-7.04, -5.24, -20.68, -7.04])
}

test "a phrase moves as a whole to keep one voice within the maximum offset" {
  rows: List<Str> = ["48 55 64 72", "50 57 65 72~", "43 59 65~ 74", "48 60 64 72"]
  roomy = Way.ahead.sing(rows)
  expect are_near(drifts(roomy), [7.01, 1.14, -8.15, 0]) and lose_nothing(roomy)
  expect are_near(roomy[2].offsets, [-9.62, -23.30, 7.98, -7.66])

  tight = Way.ahead.sing(rows, Limits { ..usual, max_offset: 21 })
  expect are_near(drifts(tight), [9.31, 3.44, -5.85, 0]) and lose_nothing(tight)
  expect are_near(tight[2].offsets, [-7.31, -21, 10.29, -5.36])
}

test "a rest and a chord that holds nothing each end a phrase" {
  tunings = Way.ahead.sing(c_to_a_minor + ["", "48 55 64"] + c_to_a_minor)
  expect are_near(drifts(tunings), [2.93, -2.93, -2.93, 0, 2.93, -2.93]) and lose_nothing(tunings)
  expect offsets(tunings[4..]) == offsets(tunings[..2]) and tunings[2].offsets.is_empty()
}

test "a note can't be held over a rest" {
  expect Way.ahead.sing(c_to_a_minor + ["", "48 55 64~"] + c_to_a_minor) fails InvalidNote(refusal)
    and refusal == InvalidNote { chord: 3, voice: "2", mistake: :nothing_to_hold }
}

test "a piece with no notes has nothing to tune" {
  expect Way.ahead.sing([]).is_empty()
  expect drifts(Way.ahead.sing(["", ""])) == [0, 0]
}

test "a chord makes room for the solo that's held from it" {
  tunings = Way.ahead.sing(["48 55 64", "- - 64~"], Limits { ..usual, max_drift: 5 })
  expect are_near(offsets(tunings), [8.69, 10.64, -5, -5]) and lose_nothing(tunings)
}

test "with no room to drift, both chords and the held note share the loss" {
  tunings = Way.ahead.sing(c_to_a_minor, Limits { ..usual, max_drift: 0 })
  expect are_near(offsets(tunings), [2.61, 4.57, -7.18, -5.35, 11.07, -5.72])
  expect kinds(tunings[0]) == [:major_third, :major_sixth]
  expect are_near(errors(tunings[0]), [3.89, 3.89]) and tunings[0].slides.is_empty()
  expect kinds(tunings[1]) == [:fifth, :major_third]
    and are_near(errors(tunings[1]), [-2.34, -3.11])
  expect tunings[1].slides is [Slide { note: 2, cents }] and are_near([cents], [1.46])
}

test "a chord that weighs more is kept purer at its neighbor's expense" {
  limits = Limits { ..usual, max_drift: 0 }
  tunings = choir.plan_ahead(c_to_a_minor.map(chord), limits, (_, interval) => {
    interval.kind.standard_weight * if interval.chord == 1 { 100.0 } else { 1.0 }
  })

  expect are_near(offsets(tunings), [2.04, 4.00, -6.04, -5.86, 9.80, -3.94])
  expect kinds(tunings[0]) == [:major_third, :major_sixth]
  expect are_near(errors(tunings[0]), [5.60, 5.60]) and tunings[1].given_up.is_empty()
  expect tunings[1].slides is [Slide { note: 2, cents }] and are_near([cents], [2.10])
}

test "a hold that weighs nothing leaves each chord centered, in both ways of planning" {
  tunings = each(Way.all).sing(c_to_a_minor, hold_weight: 0.0)
  expect offsets(tunings) == [3.91, 5.87, -9.78, -5.87, 9.78, -3.91]
  expect slides(tunings) == [[], [Slide { note: 2, cents: 5.87 }]]
  expect lose_nothing(Way.ahead.sing(c_to_a_minor, hold_weight: 0.0, tolerance: 6))
}

// Returns the largest error and the largest slide.
fn worst(tunings: [Tuning]) -> [Cents; 2] {
  losses = tunings.flat_map(errors).map(error => error.abs())
  moves = tunings.flat_map(slid).map(cents => cents.abs())
  [losses.max() else 0, moves.max() else 0]
}

test "where commas pile up past the bound, the loss is spread over the phrase" {
  rows = comma_pump(250)
  (ahead, by_chord) =
    (Way.ahead.sing(rows), choir.plan(rows.map(chord), usual, choir.standard_weight))
  expect are_near(worst(ahead), [4.25, 1.88]) and worst(by_chord) == [7.17, 5.31]
  expect ahead.flat_map(errors).size == 5244 and by_chord.flat_map(errors).size == 2495
}
