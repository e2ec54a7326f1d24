// Divides a piece into phrases, and searches each by itself.

import ./intervals { Weight }
import ./limits { Limits }
import ./phrase_cost { Demand, PhraseCost }
import ./phrase_search

// Returns unrounded offsets for each chord. A rest comes out as a phrase with no notes, since it
// holds nothing and nothing can be held from it.
pub fn propose(demands: [Demand], limits: Limits, hold_weight: Weight) -> List<List<F64>> {
  (max_offset, max_drift) = (F64(limits.reach().max_offset), F64(limits.max_drift))
  var proposals = List<List<F64>>()
  for last in 0..demands.size {
    goes_on = last + 1 < demands.size and not demands[last + 1].ties.is_empty()
    if goes_on { continue }
    cost = PhraseCost(demands[proposals.size..last + 1], hold_weight)
    proposals.append(phrase_search.cheapest(cost, max_offset, max_drift))
  }

  proposals
}
