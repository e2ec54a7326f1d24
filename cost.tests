fn is_near(a: F64, b: F64) -> Bool { (a - b).abs() < 1e-6 }

// For tests that try one cost with its voices free, and then with some fixed.
pub fn with_fixed(cost: Cost, fixed: [Cents?]) -> Cost { Cost { ..cost, fixed } }

// A third and a fifth above voice 0, which holds a note at 5 cents.
fn triad(scale: F64) -> Cost {
  stretches: List<Stretch> = [
    Stretch { lower: 0, upper: 1, cents: -14.0, weight: 0.5 * scale },
    Stretch { lower: 0, upper: 2, cents: 2.0, weight: scale },
  ]

  hold = Anchor { voice: 0, cents: 5.0, weight: 0.25 * scale }
  Cost.new([none, none, none], Terms { stretches, anchors: [hold] }, 0.0)
}

test "the cost adds up each squared miss by its weight, whatever the weights' scale" {
  cost = triad(each(1.0, 1e-300, F64.max_value()))
  expect is_near(cost.at([5.0, -9.0, 7.0]), 0.0)
  expect is_near(cost.at([0.0, 0.0, 0.0]), 0.5 * 196.0 + 4.0 + 0.25 * 25.0)
}

test "the gradient says which way each voice should move" {
  gradient = triad(1.0).gradient([0.0, 0.0, 0.0])
  for voice, slope in [-12.5, 14.0, -4.0] { expect is_near(gradient[voice], slope) }
}

test "the curvature is how the gradient changes" {
  cost = triad(1.0)
  moved = each(0..3)
  before = cost.gradient([0.0, 0.0, 0.0])
  after = cost.gradient(List.filled_by(3, voice => if voice == moved { 1.0 } else { 0.0 }))
  for voice, slope in cost.curvature()[moved] {
    expect is_near(after[voice] - before[voice], slope)
  }
}

test "a hold counts as at most a million times the heaviest interval" {
  stretch = Stretch { lower: 0, upper: 1, cents: 0.0, weight: 2.0 }
  (weight, counted) = each((1e6, 5e5), (2e6, 1e6), (1e9, 1e6))
  hold = Anchor { voice: 0, cents: 1.0, weight }
  cost = Cost.new([none, none], Terms { stretches: [stretch], anchors: [hold] }, 0.0)
  expect is_near(cost.at([0.0, 0.0]), counted)
}

test "with no weight on anything, a voice is still drawn to the choir's level" {
  hold = Anchor { voice: 0, cents: 9.0, weight: 0.0 }
  cost = Cost.new([none], Terms { stretches: [], anchors: [hold] }, -4.0)
  expect cost.gradient([-4.0]) == [0.0]
  expect cost.gradient([0.0])[0] > 0.0
}

test "weights are too uneven if one is above 0 and under a millionth of the heaviest interval" {
  (weight, is_uneven) = each((0.0, false), (2.0, false), (1.9, true), (5e-324, true))
  heavy = Stretch { lower: 0, upper: 1, cents: 0.0, weight: 2e6 }
  hold = Anchor { voice: 0, cents: 0.0, weight }
  light = Stretch { ..heavy, weight }
  firm_hold = Anchor { ..hold, weight: 1e300 }
  expect are_too_uneven(Terms { stretches: [heavy, light], anchors: [] }) == is_uneven
  expect are_too_uneven(Terms { stretches: [heavy], anchors: [hold] }) == is_uneven
  expect not are_too_uneven(Terms { stretches: [], anchors: [hold] })
  expect not are_too_uneven(Terms { stretches: [heavy], anchors: [firm_hold] })
}
