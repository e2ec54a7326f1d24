// Finds how a phrase gives way when each of its places is held back by a spring.
//
// That's how both searches of a phrase keep to the limits, with equations that have one shape
// whatever is held back.
//
// In phrase_search.stet, a pin is a very stiff spring, and a free place hangs on a very slack one.
// Neither shows in the answer. In barrier.stet, a fixed place has the same stiff spring, and each
// other place has one that stands for its two walls. That gets stiffer as a wall comes nearer and
// pushes harder.

import ./phrase_cost { PhraseCost }
import ./skyline { Factors, Skyline }
import ./wide { Wide }

pub const stiff = 1e100
pub const slack = 1e-100

pub type Springs { pub readonly stiffness: List<F64>, equations: Factors }
  claim @equations.rows.size == @stiffness.size

// `curvature` is the cost's, and `stiffness` has a number above 0 for each place.
pub fn Springs.new(
  cost: PhraseCost,
  take curvature: Skyline,
  take stiffness: List<F64>,
) -> Springs {
  proved require curvature.rows.size == cost.places and stiffness.size == cost.places
  claim result.stiffness.size == cost.places
  claim never panics

  for span in cost.spans {
    for voice in span.first..span.total { curvature.add(voice, voice, stiffness[voice]) }
    curvature.add(span.total, span.total, -1.0 / stiffness[span.total])
  }

  Springs { stiffness, equations: curvature.factor() }
}

// Returns how far each place moves, if it's pulled sharp this hard.
pub fn Springs.moves(self, cost: PhraseCost, pulls: [Wide]) -> List<F64> {
  proved require @stiffness.size == cost.places and pulls.size == cost.places
  claim result.size == cost.places
  claim never panics

  // A total's unknown isn't its move, but how hard its voices push it.
  var product = copy pulls
  for span in cost.spans {
    product[span.total] = Wide(pulls[span.total].high / @stiffness[span.total])
  }

  var moves = @equations.solve(product).map(unknown => unknown.high)
  for span in cost.spans {
    moves[span.total] = (moves[span.total] + pulls[span.total].high) / @stiffness[span.total]
  }

  moves
}
