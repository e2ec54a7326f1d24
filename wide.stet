// Floats with about 32 digits, which is twice as many as an F64 has.
//
// This is double-double arithmetic. Its steps recover each other's rounding errors, so they can't
// be reordered or simplified.

// The number is the sum of the two. `high` is the nearest F64, and `low` is what that leaves out.
pub type Wide { pub readonly high: F64, low: F64 }

pub fn Wide.new(value: F64) -> Wide { Wide { high: value, low: 0.0 } }

pub fn Wide.negated(self) -> Wide { Wide { high: -@high, low: -@low } }

pub fn Wide.plus(self, other: Wide) -> Wide {
  sum = @high + other.high
  added = sum - @high
  lost = (@high - (sum - added)) + (other.high - added)
  corrected(sum, lost + (@low + other.low))
}

pub fn Wide.minus(self, other: Wide) -> Wide { @plus(other.negated()) }

pub fn Wide.times(self, other: Wide) -> Wide {
  product = @high * other.high
  lost = @high.mul_add(other.high, -product)
  corrected(product, lost + (@high * other.low + @low * other.high))
}

pub fn Wide.reciprocal(self) -> Wide {
  guess = 1.0 / @high
  corrected(guess, guess * Wide(1.0).minus(@times(Wide(guess))).high)
}

// What's left of a number as products are taken from it. That's quicker than `minus` and `times`,
// since the rounding errors are kept apart until the end, and no step has to wait for them.
pub type Remainder { rough: F64, correction: F64 }

pub fn Remainder.new(start: Wide) -> Remainder {
  Remainder { rough: start.high, correction: start.low }
}

pub fn Remainder.subtract(edit self, a: Wide, b: Wide) {
  product = a.high * b.high
  left_out = a.high.mul_add(b.low, a.low.mul_add(b.high, a.high.mul_add(b.high, -product)))
  rest = @rough - product
  added = rest - @rough
  lost = (@rough - (rest - added)) - (product + added)
  @rough = rest
  @correction += lost - left_out
}

pub fn Remainder.value(self) -> Wide { corrected(@rough, @correction) }

fn corrected(rough: F64, correction: F64) -> Wide {
  high = rough + correction
  Wide { high, low: correction - (high - rough) }
}
