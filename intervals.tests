test interval_class {
  0               => 0
  7               => 7
  12              => 0
  16              => 4
  -1              => 11
  -7              => 5
  -12             => 0
  Int.max_value() => 7
  Int.min_value() => 4
}

test kind_between {
  60, 60                           => :unison
  60, 72                           => :unison
  60, 63                           => :minor_third
  48, 64                           => :major_third
  -3, 4                            => :fifth
  55, 65                           => :minor_seventh
  Int.min_value(), Int.max_value() => :minor_third
}

test "each stretch is that of its ratio, to the nearest hundredth of a cent" {
  kind = each(IntervalKind.all)
  (upper, lower) = kind.ratio
  exact = 1200.0 * (F64(upper) / F64(lower)).log2() - 100.0 * F64(Int(kind))
  expect Cents.from_float(exact, :half_even) == kind.pure_stretch
}
