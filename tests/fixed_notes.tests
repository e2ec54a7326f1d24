// A note can be fixed to a pitch pipe or an organ, and the others are tuned around it.

import choir { Cents, InvalidNote, Limits, Mistake, Slide }
import ./helpers {
  Way, are_near, are_pure, drifts, errors, hold_still, kinds, lose_nothing, offsets, slid, slides,
  usual,
}

test "a chord is tuned around its fixed note, which counts in its drift" {
  tunings = each(Way.all).sing(["48@0 55 64", "57@7.85 61 64", "60@5 62"])
  expect tunings.map(tuned => tuned.offsets[0]) == [0, 7.85, 5] and are_pure(tunings)
  expect are_near(offsets(tunings), [0, 1.96, -13.69, 7.85, -5.84, 9.81, 5, 0])
  expect are_near(drifts(tunings), [-3.91, 3.94, 2.5])
}

test "an interval is given up even between two fixed notes, and every note may be fixed" {
  tunings = each(Way.all).sing(["48@0 55 64@0", "48@0 55@0 64@0"])
  expect tunings[0].offsets is [0, tenor, 0] and are_near([tenor], [6.52])
  expect tunings[1].offsets == [0, 0, 0]
  expect tunings.all(tuned => kinds(tuned) == [:fifth, :major_third, :major_sixth])
  expect are_near(tunings.flat_map(errors), [4.56, 13.69, 9.12, -1.96, 13.69, 15.64])
}

test "an earlier chord prepares for a fixed note only if it's planned ahead" {
  rows: List<Str> = ["48 55 64", "45 60@0 64~"]
  ahead = Way.ahead.sing(rows)
  expect are_near(offsets(ahead), [0, 1.96, -13.69, -15.64, 0, -13.69]) and are_pure(ahead)

  by_chord = Way.by_chord.sing(rows)
  expect are_near(offsets(by_chord), [3.91, 5.87, -9.78, -13.49, 0, -10.45])
  expect are_pure(by_chord[..1]) and kinds(by_chord[1]) == [:minor_third, :fifth, :major_third]
  expect are_near(errors(by_chord[1]), [-2.15, 1.08, 3.24])
  expect ahead[1].offsets[1] == 0 and by_chord[1].offsets[1] == 0 and hold_still(ahead + by_chord)
}

test "a note that's held and fixed slides to its offset, unless the chord before prepared for it" {
  rows: List<Str> = ["48 55 64", "45 60 64~@-5"]
  ahead = Way.ahead.sing(rows)
  expect are_near(offsets(ahead), [8.69, 10.64, -5, -6.96, 8.69, -5]) and hold_still(ahead)

  by_chord = Way.by_chord.sing(rows)
  expect are_near(offsets(by_chord), [3.91, 5.87, -9.78, -6.96, 8.69, -5])
  expect are_near(by_chord.flat_map(slid), [4.78]) and by_chord[1].slides[0].note == 2
  expect ahead[1].offsets[2] == -5 and by_chord[1].offsets[2] == -5 and are_pure(ahead + by_chord)
}

test "a note that's fixed in two chords slides from one offset to the other, whatever it weighs" {
  hold_weight = each(16.0, 0.0, F64.max_value())
  tunings = each(Way.all).sing(["48 55 64@-5", "45 60 64~@-8"], hold_weight: hold_weight)
  expect are_near(offsets(tunings), [8.69, 10.64, -5, -9.96, 5.69, -8]) and are_pure(tunings)
  expect tunings.map(tuned => tuned.offsets[2]) == [-5, -8]
  expect slides(tunings) == [[], [Slide { note: 2, cents: -3 }]]
}

test "a note is fixed in one chord alone, and is an ordinary held note in the next" {
  (way, second, slide) = each(
    (Way.ahead, [Cents(-5.87), 9.78, -3.91], Cents(1.09)),
    (Way.by_chord, [Cents(-1.09), 14.56, 0.87], Cents(5.87)),
  )

  tunings = way.sing(["48 55 64@-5", "45 60 64~"], hold_weight: 0.0)
  expect are_near(tunings[0].offsets, [8.69, 10.64, -5]) and tunings[0].offsets[2] == -5
  expect are_near(tunings[1].offsets, second) and are_pure(tunings)
  expect are_near(tunings.flat_map(slid), [slide])
}

test "a rest keeps a fixed note's drift, and the next phrase doesn't" {
  way = each(Way.all)
  phrase: List<Str> = ["48 55 64", "45 60 64~"]
  tunings = way.sing(["48 55 64@-5", ""] + phrase)
  expect are_near(drifts(tunings[..2]), [4.78, 4.78]) and tunings[0].offsets[2] == -5
  expect tunings[2..] == way.sing(phrase) and are_pure(tunings) and hold_still(tunings)
}

test "a phrase that begins and ends on the pitch pipe spreads its comma" {
  tunings = Way.ahead.sing([
    "48@0 55 64 72", "45 57 64~ 72~", "50 57~ 65 74", "43 55 71 74~", "48@0 55~ 64 72",
  ])

  expect are_near(drifts(tunings), [-1.36, -6.75, -3.38, -7.60, -4.48])
  expect are_near(tunings[0].offsets, [0, 3.32, -10.58, 1.84]) and tunings[0].offsets[0] == 0
  expect are_near(tunings[4].offsets, [0, -1.47, -15.23, -1.20]) and tunings[4].offsets[0] == 0
  expect tunings.all(tuned => not tuned.given_up.is_empty())
  expect are_near([tunings.flat_map(errors).map(error => error.abs()).max() else 0], [3.56])
  expect hold_still(tunings[..2]) and tunings[2..].all(tuned => are_near(slid(tuned), [1.65]))
}

test "the free voices go as far as it takes to keep the drift, whatever that gives up" {
  tunings = each(Way.all).sing(["48@30 60@30 72", "48@-30 60 72", "48@10", "48@-30 60@10"])
  expect offsets(tunings) == [30, 30, -30, -30, 0, 0, 10, -30, 10]
  expect drifts(tunings) == [10, -10, 10, -10]
}

test "a voice with only tritones balances a fixed note, and nothing is listed" {
  tunings = each(Way.all).sing(["60@20 72 66"])
  expect offsets(tunings) == [20, 20, -10] and drifts(tunings) == [10] and lose_nothing(tunings)
}

fn Way.expect_refusal(
  self,
  rows: [Str],
  at: Size,
  voice: Str,
  mistake: Mistake,
  limits: Limits = usual,
) {
  expect @sing(rows, limits) fails InvalidNote(refusal)
    and refusal == InvalidNote { chord: at, voice, mistake }
}

test "a note that's fixed past the maximum offset is refused" {
  offset = each(Cents(30.01), -30.01, Cents.units(Int.max_value()), -Cents.units(Int.max_value()))
  each(Way.all).expect_refusal(["48", "48@0 55@{offset} 64 72"], 1, "1", :fixed_past_max_offset)
}

test "so is one that's past a billion cents, whatever the maximum" {
  (way, most) = (each(Way.all), Cents.units(Int.max_value()))
  limits = Limits { max_offset: most, max_drift: most }
  expect offsets(way.sing(["48@-1000000000 55"], limits)) == [-1_000_000_000, -999_999_998.04]
  way.expect_refusal(["48@-1000000000.01 55"], 0, "0", :fixed_past_max_offset, limits)
}

test "fixed notes that no other voice can balance are refused" {
  row = each("- 48@10.01", "- 48@-10.01", "- 48@7.85 55@12.16")
  way = each(Way.all)
  way.expect_refusal(["48", row], 1, "1", :fixed_past_max_drift)
  way.expect_refusal(["48 55@15 64@15.01"], 0, "1", :fixed_past_max_drift, Limits {
    ..usual,
    max_drift: 0,
  })
}

test "a refusal names the first mistake, and looks at a chord's notes before its drift" {
  way = each(Way.all)
  way.expect_refusal(["48@11", "50~"], 0, "0", :fixed_past_max_drift)
  way.expect_refusal(["50~", "48@31"], 0, "0", :nothing_to_hold)
  way.expect_refusal(["48@31 55~"], 0, "0", :fixed_past_max_offset)
  way.expect_refusal(["48~@31"], 0, "0", :nothing_to_hold)
  way.expect_refusal(["48@30 55@30 64~@30"], 0, "2", :nothing_to_hold)
}
