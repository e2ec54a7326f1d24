// Divides a piece into phrases, and searches each by itself.

import ./intervals { Weight }
import ./limits { Limits }
import ./phrase_cost { Demand, are_well_formed }
import ./searches { search_phrase }

// Whether the chords `first..end` are a phrase. A rest counts as one with no notes, since it holds
// nothing and nothing can be held from it.
spec fn is_phrase(demands: [Demand], first: Int, end: Int) -> Bool {
  0 <= first < end <= demands.size
    and demands[first].ties.is_empty()
    and (every at in first + 1..end { not demands[at].ties.is_empty() })
    and (end == demands.size or demands[end].ties.is_empty())
}

// Whether these offsets are what a search finds when it's shown nothing but the chords
// `first..end`.
spec fn are_found_alone(
  offsets: [List<F64>],
  demands: [Demand],
  first: Int,
  end: Int,
  limits: Limits,
  hold_weight: Weight,
) -> Bool {
  opaque
  0 <= first <= end <= demands.size
    and are_well_formed(demands[first..end])
    and search_phrase(demands[first..end], limits, hold_weight) returns _
    and identical(offsets, search_phrase(demands[first..end], limits, hold_weight)[..])
}

// Returns unrounded offsets for each chord.
pub fn propose(demands: [Demand], limits: Limits, hold_weight: Weight) -> List<List<F64>> {
  proved require are_well_formed(demands)
  claim result.size == demands.size
  claim every at, offsets in result { offsets.size == demands[at].voices() }
  claim every first: Int {
    every end: Int {
      if is_phrase(demands, first, end) {
        are_found_alone(result[first..end], demands, first, end, limits, hold_weight)
      }
    }
  }

  claim never panics
  claim terminates

  var proposals = List<List<F64>>()
  for last in 0..demands.size {
    invariant proposals.size == demands.size or demands[proposals.size].ties.is_empty()
    invariant every at in proposals.size + 1..=last {
      at < demands.size and not demands[at].ties.is_empty()
    }

    invariant every first: Int {
      every end: Int {
        if is_phrase(demands, first, end) and first < proposals.size {
          end <= proposals.size
            and are_found_alone(proposals[first..end], demands, first, end, limits, hold_weight)
        }
      }
    }

    goes_on = last + 1 < demands.size and not demands[last + 1].ties.is_empty()
    if goes_on { continue }
    proposals.append(search_phrase(demands[proposals.size..last + 1], limits, hold_weight))
  }

  proposals
}
