// How the chord search and the phrase search mark what a step mustn't move.

import ./intervals { Cents }

// Where a voice or a chord's total is pinned, if anywhere, and the direction of the limit that it's
// at. A search may let go of a pin at a limit, but never of a fixed one.
pub table Pin | outward: F64 {
  free        | 0.0
  flat        | -1.0
  sharp       | 1.0
  fixed       | 0.0
}

pub fn first_pin(fixed: Cents?) -> Pin {
  if fixed is none { :free } else { :fixed }
}
