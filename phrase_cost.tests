fn are_near(found: [Wide], expected: [F64]) -> Bool {
  found.size == expected.size and every i, pull in expected { (found[i].high - pull).abs() < 1e-9 }
}

// A third, whose upper note is held as the lower note of a fifth.
fn two_duets(third: Weight, fifth: Weight, hold: Weight) -> PhraseCost {
  first = Stretch { lower: 0, upper: 1, cents: -14.0, weight: third }
  second = Stretch { lower: 0, upper: 1, cents: 2.0, weight: fifth }
  demands = [
    Demand { fixed: [none, none], stretches: [first], ties: [] },
    Demand { fixed: [none, none], stretches: [second], ties: [Tie { note: 0, from: 1 }] },
  ]

  PhraseCost.of_phrase(demands, hold)
}

test "each chord has places for its offsets, and then one for their total" {
  cost = two_duets(1.0, 1.0, 1.0)
  expect cost.spans == [Span { first: 0, total: 2 }, Span { first: 3, total: 5 }]
  expect cost.places == 6
}

test "each miss pulls by its weight, against the middle of the whole phrase's weights" {
  scale = each(1.0, 1e-300, 1e300)
  cost = two_duets(0.5 * scale, scale, 4.0 * scale)
  expect are_near(cost.downhill([0.0, -14.0, 0.0, -14.0, -12.0, 0.0]), [0.0; 6])

  middle = F64(0.5 * 4.0).sqrt()
  pulls = [7.0, -3.0, 0.0, -7.0, 3.0, 0.0].map(pull => pull / middle)
  expect are_near(cost.downhill([0.0, 0.0, 0.0, 1.0, 0.0, 0.0]), pulls)
}

test "a huge weight in one chord leaves the rest of the phrase its ratios" {
  pulls = two_duets(1e300, 1.0, 4.0).downhill([14.0, 0.0, 0.0, 1.0, 0.0, 0.0])
  expect are_near(pulls, [0.0, 4e-6, 0.0, -7e-6, 3e-6, 0.0])
}

test "the curvature is how the pull changes" {
  cost = two_duets(0.5, 1.0, 4.0)
  moved = each(0, 1, 3, 4)
  before = cost.downhill([0.0; 6])
  after = cost.downhill(List.filled_by(6, place => if place == moved { 1.0 } else { 0.0 }))
  for voice in [0, 1, 3, 4].filter(voice => voice <= moved) {
    entry = cost.curvature().rows[moved].get(moved - voice) else Wide(0.0)
    expect are_near([before[voice].minus(after[voice])], [entry.high])
  }
}

test "with no weight on anything, a voice is still drawn to equal temperament" {
  pulls = two_duets(0.0, 0.0, 0.0).downhill([5.0, -5.0, 0.0, 0.0, 0.0, 0.0])
  expect pulls[0].high < 0.0 < pulls[1].high and pulls[3].high == 0.0
}
