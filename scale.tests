// The first weight is a hold's, and the others are intervals'.
fn counts_as(weights: [Weight], expected: [F64]) -> Bool {
  scale = Scale.new(weights[1..], weights[..1])
  every i, weight in weights { (scale.count(weight) / expected[i] - 1.0).abs() < 1e-9 }
}

test "weights that fit keep their ratios, however wide a gap they have" {
  expect counts_as([16.0, 8.0, 1.0], [2.0, 1.0, 0.125])
  expect counts_as([2.0, 1e6, 1.0], [2e-6, 1.0, 1e-6])
}

test "the weights on each side of a huge gap keep their ratios" {
  huge = each(1e9, F64.max_value())
  expect counts_as([16.0, huge, huge / 2.0, 2.0, 1.0], [16e-6, 1.0, 0.5, 2e-6, 1e-6])
}

test "a negligible weight doesn't disturb the others, and nor does a huge hold" {
  expect counts_as([16.0, 8.0, 1.0, 5e-324], [2.0, 1.0, 0.125, 1e-6])
  expect counts_as([1e300, 1e9, 2.0, 1.0], [1e6, 1.0, 2e-6, 1e-6])
}

test "a gap stays decisive, and what still doesn't fit counts as a millionth" {
  expect counts_as([1000.0, 1e9, 100.0, 2.0, 1.0], [1e-4, 1.0, 1e-5, 1e-6, 1e-6])
  expect counts_as([16.0, 1e9, 1.0, 1e-30], [1e-4, 1.0, 6.25e-6, 1e-6])
  expect counts_as([1e-9, 1.0, 1e-3, 1e-6, 1e-7], [1e-6, 1.0, 1e-3, 1e-6, 1e-6])
}

test "a heavier weight never counts for less" (drawn: List<Weight>, hold: Weight) {
  weights = (drawn + [hold]).filter(weight => weight > 0.0)
  if weights.is_empty() { return }
  scale = Scale.new(weights[1..], weights[..1])
  expect weights.sorted().map(weight => scale.count(weight)).is_sorted()
}
