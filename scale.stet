// Fits weights into the range that wide floats can balance.
//
// If they span more than that, the widest gaps between one weight and the next are all narrowed to
// the same ratio, no further than it takes. The other gaps stay as they are.

import ./intervals { Weight }

// Wide floats can't balance weights against each other, or against the tie-break, beyond this
// range.
const min_count = 1e-6
const max_count = 1e6
const widest_span = 1e12

// The weights from `bottom` up to the next tier keep their ratios.
type Tier { bottom: Weight, counts_as: Count } where bottom > 0.0
type Count = F64 where min_count <= it <= max_count

pub type Scale { lowest: Tier, higher: List<Tier> }

// The weights end up centered on 1.
pub fn Scale.new(weights: [Weight]) -> Scale {
  proved require weights.all(weight => weight > 0.0)
  claim never panics

  bottom = weights.min() else 1.0
  span = (weights.max() else 1.0) / bottom
  if span <= widest_span {
    return Scale { lowest: Tier { bottom, counts_as: as_count(1.0 / span.sqrt()) }, higher: [] }
  }

  var rising = weights.sorted()
  rising.dedup()
  var gaps = List<F64>()
  for i in 1..rising.size {
    invariant every gap in gaps { gap >= 0.0 }

    gaps.push(rising[i] / rising[i - 1])
  }

  widest = widest_gap(gaps)
  var higher = List<Tier>(), counts_as: Count = min_count
  for i, gap in gaps {
    counts_as = as_count(counts_as * if gap > widest { widest } else { gap })
    higher.push(Tier { bottom: rising[i + 1], counts_as })
  }

  Scale { lowest: Tier { bottom, counts_as: min_count }, higher }
}

// Returns what one of the weights counts as.
pub fn Scale.count(self, weight: Weight) -> Weight {
  claim never panics

  tier = @higher[..@higher.partition_point(next => next.bottom <= weight)].last() else @lowest
  as_count(weight / tier.bottom * tier.counts_as)
}

// Rounding can leave a count just outside the range.
inline fn as_count(rough: F64) -> Count { rough.clamp(min_count, max_count) }

// Returns the ratio that the widest gaps have to be narrowed to. From the narrowest up, each gap is
// kept if it needs no more than an equal share of the span that's left.
fn widest_gap(gaps: [F64]) -> F64 {
  var left = widest_span
  for i, gap in gaps.sorted() {
    share = left.pow(1.0 / F64(gaps.size - i))
    if gap > share { return share }
    left /= gap
  }

  widest_span
}
