// The terms that a cost adds up. Each is a squared miss, in cents, times its weight.

import ./intervals { Weight }

// Asks that the upper voice's offset be `cents` above the lower one's.
pub data Stretch { lower: Size, upper: Size, cents: F64, weight: Weight }

// Asks that a voice's offset be `cents`.
pub data Anchor { voice: Size, cents: F64, weight: Weight }

// An interval is a stretch. So is a held note, if its two chords are tuned together. One that's
// held from a chord that's already tuned is an anchor.
pub data Terms { stretches: List<Stretch>, anchors: List<Anchor> }

// Whether each term names only the first `voices` voices.
pub spec fn Terms.are_among(self, voices: Int) -> Bool {
  (every stretch in @stretches { stretch.lower < voices and stretch.upper < voices })
    and every anchor in @anchors { anchor.voice < voices }
}

// Lists the weights that are above 0.
pub fn Terms.weights(self) -> List<Weight> {
  var weights = @stretches.map(stretch => stretch.weight)
  for anchor in @anchors { weights.push(anchor.weight) }
  weights.retain(weight => weight > 0.0)
  weights
}

// Leaves out the terms that weigh nothing, and gives each of the others a new weight.
pub fn Terms.reweighed(take self, new_weight: fn(Weight) -> Weight) -> Terms {
  @stretches.retain(stretch => stretch.weight > 0.0)
  @anchors.retain(anchor => anchor.weight > 0.0)
  Terms {
    stretches: @stretches.map(stretch => Stretch { ..stretch, weight: new_weight(stretch.weight) }),
    anchors: @anchors.map(anchor => Anchor { ..anchor, weight: new_weight(anchor.weight) }),
  }
}
