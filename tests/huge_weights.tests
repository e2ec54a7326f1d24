// Beside huge weights of one or two sizes, the standard weights keep their ratios.

import choir { Cents, Limits, Tuning, Weight }
import ./notation { chord }

type Way = by_chord | ahead

// Octaves weigh 1e9, and the other intervals have their standard weights, apart from the fifths and
// fourths.
fn Way.sing(self, rows: [Str], fifths: Weight, hold_weight: Weight) -> List<Tuning> {
  (chords, limits) = (rows.map(chord), Limits { max_offset: 30, max_drift: 10 })
  weights = choir.IntervalKind.all.map(kind => match kind {
    :unison => 1e9
    :fifth | :fourth => fifths
    else => kind.standard_weight
  })

  match self {
    :by_chord => choir.plan(chords, limits, (_, pair) => weights[Int(pair.kind)], hold_weight)
    :ahead => choir.plan_ahead(chords, limits, (_, pair) => weights[Int(pair.kind)], hold_weight)
  }
}

fn are_near(found: [Cents], expected: [Cents]) -> Bool {
  found.size == expected.size and every i, cents in expected { (found[i] - cents).abs() <= 0.02 }
}

test "a hold that pulls on no interval changes nothing, however heavy it is beside huge octaves" {
  tunings = each(Way.all).sing(["48 55 62 64 72", "48~ 55 62 64 72"], 4.0, each(16.0, 1e3, 1e6))
  for tuned in tunings {
    expect are_near(tuned.offsets, [3.15, 3.41, 1.40, -11.11, 3.15])
  }
}

test "thirds still outweigh sevenths, beside huge octaves and heavy fifths" {
  tunings = each(Way.all).sing(["48 52 62 72 77"], 1e6, 16.0)
  expect are_near(tunings[0].offsets, [6.42, -10.66, -6.65, 6.42, 4.46])
}
