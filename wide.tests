fn whole(number: F64) -> i128 { number.to_int() else panic("{number} isn't an Int") }

test "a sum keeps a part that's far too small for an F64" {
  (large, small) = (Wide(1e6), Wide(1e-19))
  expect each(large.plus(small), small.plus(large)).minus(large) == small
}

test "a product of two integers is exact" (a: u32, b: u32) {
  // These have up to 50 bits each, and are odd, so that most products don't fit in an F64.
  (x, y) = ((Int(a) << 18) + 12_345, (Int(b) << 18) + 54_321)
  product = Wide(F64(x)).times(Wide(F64(y)))
  unit = F64(1 << 48)
  upper = (product.high / unit).floor()
  lower = product.minus(Wide(upper * unit)).high
  expect (whole(upper) << 48) + whole(lower) == i128(x) * y
}

test "a reciprocal is right to 30 digits" (numerator: u32, denominator: u32) {
  number = Wide(F64(numerator) + 0.1).times(Wide(F64(denominator) + 0.3).reciprocal())
  expect number.times(number.reciprocal()).minus(Wide(1.0)).high.abs() < 1e-30
}

fn fraction(parts: (u32, u32)) -> Wide {
  Wide(F64(parts.0) + 0.1).times(Wide(F64(parts.1) + 0.3).reciprocal())
}

test "a remainder is what `minus` and `times` would leave, to 30 digits" (
  factors: [((u32, u32), (u32, u32)); 8],
) {
  var remainder = Remainder(Wide(1.0)), expected = Wide(1.0), largest = 1.0
  for i, (first, second) in factors {
    (a, b) =
      (fraction(first), if i % 2 == 0 { fraction(second) } else { fraction(second).negated() })
    remainder.subtract(a, b)
    expected = expected.minus(a.times(b))
    largest = max(largest, a.times(b).high.abs())
  }

  expect remainder.value().minus(expected).high.abs() < 1e-30 * largest
}
