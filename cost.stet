// What it costs to tune one chord a certain way: a weighted sum of squared misses, in cents.

import extra/dual
import ./intervals { Cents, Weight }
import ./terms { Anchor, Stretch, Terms }

// `homes` has the offset that each voice takes if nothing else decides it.
pub type Cost { pub readonly fixed: List<Cents?>, terms: Terms, homes: List<F64> }
  claim @homes.size == @fixed.size and @terms.are_among(@fixed.size)

// Every voice is drawn to its home by this weight. It settles what nothing else does, so that
// there's just one cheapest tuning.
const tie_break = 1e-10

// The tie-break's pull on a weight of at least this is lost in rounding.
const firm = 1e-2

// The heaviest interval counts as 1. Plain floats can't balance a weight below this against that,
// or against the tie-break.
const min_ratio = 1e-6

// Nor can they balance a hold above this. Within one chord, it already all but never slides.
const max_hold_ratio = 1e6

// Whether some weight is too light to be balanced against the heaviest interval in plain floats.
pub fn are_too_uneven(terms: Terms) -> Bool {
  unit = heaviest_of(terms.stretches) else return false
  terms.stretches.any(stretch => stretch.weight > 0.0 and stretch.weight / unit < min_ratio)
    or terms.anchors.any(hold => hold.weight > 0.0 and hold.weight / unit < min_ratio)
}

fn heaviest_of(stretches: [Stretch]) -> Weight? {
  weight = try stretches.max_by(stretch => stretch.weight)?.weight
  if weight > 0.0 { weight } else { none }
}

// Every voice's home is at `level`.
pub fn Cost.new(fixed: [Cents?], take terms: Terms, level: F64) -> Cost {
  proved require terms.are_among(fixed.size) and not are_too_uneven(terms)
  claim result.fixed == fixed
  claim never panics

  unit = heaviest_of(terms.stretches)
  Cost {
    fixed,
    terms: terms.reweighed(weight => relative_weight(weight, unit)),
    homes: List.filled(fixed.size, level),
  }
}

fn relative_weight(weight: Weight, heaviest_interval: Weight?) -> Weight {
  // A chord with no weighted interval has only holds, whose weight may be of any size at all.
  unit = heaviest_interval else return weight.clamp(min_ratio, max_hold_ratio)
  min(weight / unit, max_hold_ratio)
}

// Whether some weight is so light that the tie-break could pull a voice away from what it asks.
pub fn Cost.yields_to_tie_break(self) -> Bool {
  @terms.stretches.any(stretch => stretch.weight < firm)
    or @terms.anchors.any(anchor => anchor.weight < firm)
}

pub fn Cost.move_homes(edit self, homes: [F64]) {
  proved require homes.size == @fixed.size
  claim @fixed == old @fixed

  @homes = homes
}

pub fn Cost.at<T: Float>(self, offsets: [T]) -> T {
  var total = T(0.0)
  for stretch in @terms.stretches {
    miss = offsets[stretch.upper] - offsets[stretch.lower] - stretch.cents
    total += miss * miss * stretch.weight
  }

  for anchor in @terms.anchors {
    miss = offsets[anchor.voice] - anchor.cents
    total += miss * miss * anchor.weight
  }

  for voice, home in @homes {
    miss = offsets[voice] - home
    total += miss * miss * tie_break
  }

  total
}

// Returns how fast the cost grows as each voice goes sharp.
pub fn Cost.gradient(self, offsets: [F64]) -> List<F64> {
  require offsets.size == @fixed.size
  claim result.size == @fixed.size
  claim never panics

  dual.gradient(duals => @at(duals), offsets)
}

// Returns the matrix of second derivatives. The cost is quadratic, so they're the same everywhere.
pub fn Cost.curvature(self) -> List<List<F64>> {
  claim result.size == @fixed.size and every row in result { row.size == @fixed.size }
  claim never panics

  var rows = List.filled(@fixed.size, List.filled(@fixed.size, 0.0))
  for Stretch { lower, upper, weight, .. } in @terms.stretches {
    rows[lower][lower] += 2.0 * weight
    rows[upper][upper] += 2.0 * weight
    rows[lower][upper] -= 2.0 * weight
    rows[upper][lower] -= 2.0 * weight
  }

  for Anchor { voice, weight, .. } in @terms.anchors { rows[voice][voice] += 2.0 * weight }
  for voice in 0..@fixed.size { rows[voice][voice] += 2.0 * tie_break }

  rows
}
