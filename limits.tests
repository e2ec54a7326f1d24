const roomy = Limits { max_offset: 30, max_drift: 10 }

test "offsets that fit are only rounded" {
  expect roomy.round([3.904, -9.776, 5.871], [none, none, none]) == [3.90, -9.78, 5.87]
  expect roomy.round([], []).is_empty()
}

test "an offset that's just past the maximum is brought back to it" {
  expect roomy.round([30.006, -30.006], [none, none]) == [30, -30]
}

test "where rounding would pass the drift bound, the closest call goes the other way" {
  expect roomy.round([10.007, 10.006, 9.987], [none, none, none]) == [10.01, 10.00, 9.99]
  expect roomy.round([-10.007, -10.006, -9.987], [none, none, none]) == [-10.01, -10.00, -9.99]
}

test "a voice at its limit isn't pushed past it to mend the drift" {
  limits = Limits { max_offset: 1, max_drift: 0 }
  expect limits.round([-1.004, 0.507, 0.498], [none, none, none]) == [-1, 0.50, 0.50]
}

test "a fixed voice gets its own offset, whatever is proposed" {
  expect roomy.round([7.844, -5.836], [7.85, none]) == [7.85, -5.84]
}

test "a fixed voice isn't moved to mend the drift, even if it's the closest call" {
  expect roomy.round([10.005, 10.006, 9.989], [10.01, none, none]) == [10.01, 10.00, 9.99]
  expect roomy.round([-10.005, -10.006, -9.989], [-10.01, none, none]) == [-10.01, -10.00, -9.99]
}

test "free voices can balance fixed ones until they're all at the maximum offset" {
  sign = each(1, -1)
  limits = Limits { max_offset: 30, max_drift: 5 }
  expect limits.can_balance([Cents(30) * sign, none, Cents(15) * sign])
  expect not limits.can_balance([Cents(30) * sign, none, Cents(15.01) * sign])
  expect limits.can_balance([Cents(5) * sign]) and not limits.can_balance([Cents(5.01) * sign])
  expect limits.can_balance([]) and limits.can_balance([30, -30])
}

test "the largest limits don't overflow" {
  most = Cents.units(Int.max_value())
  expect Limits { max_offset: most, max_drift: most }.round([1.0, 2.0, 3.0], [none, none, none])
    == [1, 2, 3]
  expect Limits { max_offset: most, max_drift: most }.can_balance([most, most, none])
  expect drift_of([most, most], -most) == most
}

test drift_of {
  [0, -13.69, 1.96], 0 => -3.91
  [0.01, 0.01, 0], 0   => 0.01
  [-0.01, 0, 0], 0     => 0
  [-7.5], 0            => -7.5
  [5, 5.01], 5         => 5
  [5, 5.01], 5.01      => 5.01
}
