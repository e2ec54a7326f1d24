// Chooses the search that proposes a chord's or a phrase's offsets. There are three, and each finds
// the cheapest tuning within the limits.
//
// - chord_search.stet tunes one chord in plain floats, and is what `plan` usually needs. But plain
//   floats can't balance a weight that's under a millionth of the chord's heaviest interval.
// - phrase_search.stet tunes any number of chords together, in wide floats, which can balance a
//   trillion to one. So it gets every phrase of `plan_ahead`, and any chord of `plan` whose weights
//   are too uneven for plain floats.
// - barrier.stet takes over whatever the phrase search doesn't settle soon, and only that search
//   calls it. It's usually slower, but takes a few dozen steps however many limits are pressed on.

import ./chord_search { cheapest_chord }
import ./cost { Cost, are_too_uneven }
import ./intervals { Cents, Weight }
import ./limits { Limits }
import ./phrase_cost { Demand, PhraseCost, are_well_formed }
import ./phrase_search { cheapest_phrase }
import ./terms { Terms }

// Returns unrounded offsets for one chord. A voice stays at `drift` if nothing moves it.
pub fn search_chord(fixed: [Cents?], take terms: Terms, drift: Cents, limits: Limits) -> List<F64> {
  proved require terms.are_among(fixed.size)
  claim result.size == fixed.size
  claim never panics
  claim terminates

  if fixed.is_empty() { return [] }

  reach = limits.reach()
  (level, max_offset, max_drift) = (F64(drift), F64(reach.max_offset), F64(reach.max_drift))
  if are_too_uneven(terms) {
    cheapest_phrase(PhraseCost.of_chord(fixed, terms, level), max_offset, max_drift)[0]
  } else {
    cheapest_chord(Cost(fixed, terms, level), level, max_offset, max_drift)
  }
}

// Returns unrounded offsets for each chord of one phrase.
pub fn search_phrase(phrase: [Demand], limits: Limits, hold_weight: Weight) -> List<List<F64>> {
  proved require are_well_formed(phrase)
  claim result.size == phrase.size
  claim every at, offsets in result { offsets.size == phrase[at].voices() }
  claim never panics
  claim terminates

  reach = limits.reach()
  cost = PhraseCost.of_phrase(phrase, hold_weight)
  cheapest_phrase(cost, F64(reach.max_offset), F64(reach.max_drift))
}
