const roomy = Limits { max_offset: 30, max_drift: 10 }

test "offsets that fit are only rounded" {
  expect roomy.round([3.904, -9.776, 5.871]) == [3.90, -9.78, 5.87]
  expect roomy.round([]).is_empty()
}

test "an offset that's just past the maximum is brought back to it" {
  expect roomy.round([30.006, -30.006]) == [30, -30]
}

test "where rounding would pass the drift bound, the closest call goes the other way" {
  expect roomy.round([10.007, 10.006, 9.987]) == [10.01, 10.00, 9.99]
  expect roomy.round([-10.007, -10.006, -9.987]) == [-10.01, -10.00, -9.99]
}

test "a voice at its limit isn't pushed past it to mend the drift" {
  limits = Limits { max_offset: 1, max_drift: 0 }
  expect limits.round([-1.004, 0.507, 0.498]) == [-1, 0.50, 0.50]
}

test "the largest limits don't overflow" {
  most = Cents.units(Int.max_value())
  expect Limits { max_offset: most, max_drift: most }.round([1.0, 2.0, 3.0]) == [1, 2, 3]
  expect drift_of([most, most], -most) == most
}

test drift_of {
  [0, -13.69, 1.96], 0 => -3.91
  [0.01, 0.01, 0], 0   => 0.01
  [-0.01, 0, 0], 0     => 0
  [-7.5], 0            => -7.5
  [5, 5.01], 5         => 5
  [5, 5.01], 5.01      => 5.01
}
