// Finds the held notes that a plan moves.

import ./intervals { Cents }
import ./limits { Limit }
import ./score { Tie }

// `note` is a held note's position in its chord. `cents` is how much sharper it's sung than in the
// chord before, and is negative if it goes flat.
pub data Slide { note: Size, cents: Cents }

// This goes by the rounded offsets, so that it describes what the choir is really asked to sing.
pub fn slides_of(ties: [Tie], before: [Cents], offsets: [Cents], tolerance: Limit) -> List<Slide> {
  ties.filter_map(Tie { note, from } => {
    cents = offsets[note] - before[from]
    if -tolerance <= cents <= tolerance { none } else { Slide { note, cents } }
  })
}
