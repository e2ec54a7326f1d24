fn counts_as(weights: [Weight], expected: [F64]) -> Bool {
  scale = Scale.new(weights)
  every i, weight in weights { (scale.count(weight) / expected[i] - 1.0).abs() < 1e-9 }
}

test "weights that span up to a trillion to one keep their ratios, however wide a gap they have" {
  expect counts_as([16.0, 8.0, 1.0], [4.0, 2.0, 0.25])
  expect counts_as([2.0, 1e6, 1.0], [2e-3, 1e3, 1e-3])
  expect counts_as([1e9, 1e6, 2.0, 1.0, 1e12], [1e3, 1.0, 2e-6, 1e-6, 1e6])
}

test "the weights on each side of a huge gap keep their ratios" {
  huge = each(1e13, F64.max_value())
  expect counts_as([16.0, huge, huge / 2.0, 2.0, 1.0], [16e-6, 1e6, 5e5, 2e-6, 1e-6])
}

test "a negligible weight doesn't disturb the others" {
  expect counts_as([16.0, 8.0, 1.0, 5e-324], [1e6, 5e5, 62_500.0, 1e-6])
}

test "the widest gaps are narrowed to the same ratio, and the others are kept" {
  expect counts_as([1e300, 1e9, 16.0, 1.0], [1e6, 4.0, 16e-6, 1e-6])
  expect counts_as([1e300, 1e3, 1.0, 1e3], [1e6, 1e-3, 1e-6, 1e-3])
  expect counts_as([1e-300, 1e-100, 1.0, 1e100, 1e300], [1e-6, 1e-3, 1.0, 1e3, 1e6])
}

test "beside any two other weights, the standard ones keep their ratios" (a: Weight, b: Weight) {
  standard: List<Weight> = [1.0, 2.0, 4.0, 8.0, 16.0]
  scale = Scale.new(standard + [a, b].filter(weight => weight > 0.0))
  for weight in standard {
    expect (scale.count(weight) / scale.count(1.0) - weight).abs() < 1e-9
  }
}

test "a heavier weight never counts for less" (drawn: List<Weight>) {
  weights = drawn.filter(weight => weight > 0.0)
  scale = Scale.new(weights)
  expect weights.sorted().map(weight => scale.count(weight)).is_sorted()
}
