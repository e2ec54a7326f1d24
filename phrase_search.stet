// Finds a phrase's cheapest tuning within the limits.
//
// This is an active-set method, like the one for a chord in search.stet. Here a chord's total can
// be pinned at the drift bound, just as a voice can at the maximum offset.

import ./phrase_cost { PhraseCost, Span }
import ./search { Pin, settling_leaves_fewer, unsettled }
import ./skyline { Skyline }

// For each place, `moves` has its change, and `pushes` how hard it then presses sharp on its pin.
type Step { moves: List<F64>, pushes: List<F64> }

// A place that would pass its limit, and the fraction of a step that takes it there.
type Stop { place: Size, fraction: F64 }

// A pin is a spring this stiff, and a free total hangs on one as slack. Neither shows in the
// answer, and the equations keep one shape whatever is pinned.
const stiff = 1e50

// A limit isn't met until it would be passed by this much, so that a rounding error never pins a
// place that the other pins have already fixed.
const negligible_cents = 1e-9

// Returns the offsets of each chord.
pub fn cheapest(cost: PhraseCost, max_offset: F64, max_drift: F64) -> List<List<F64>> {
  var limits = List.filled(cost.places, max_offset)
  for span in cost.spans {
    limits[span.total] = max_drift * F64(span.total - span.first)
  }

  cents = descend(cost, limits)
  cost.spans.map(span => copy cents[span.first..span.total])
}

fn descend(cost: PhraseCost, limits: [F64]) -> List<F64> {
  curvature = cost.curvature()
  var cents = List.filled(cost.places, 0.0), pins = List.filled(cost.places, Pin.free)
  var settled = Set<List<Pin>>()
  loop {
    step = newton_step(cost, copy curvature, cents, pins)
    stops = cost.spans.filter_map(span => first_stop(span, cents, step.moves, limits))
    if stops.min_by(stop => stop.fraction) is some(stop) {
      for place, move in step.moves { cents[place] += stop.fraction * move }
      pins[stop.place] = if step.moves[stop.place] > 0.0 { :sharp } else { :flat }
      continue
    }

    for place, move in step.moves { cents[place] += move }

    // Coming back to the same pins means that only rounding errors are left to chase.
    if settled.has(pins) { return cents }
    settled.add(pins)

    kept = List.filled_by(pins.size, place => {
      if step.pushes[place] * pins[place].outward < 0.0 { Pin.free } else { pins[place] }
    })

    if kept == pins { return cents }
    pins = kept
  }
}

// Returns the step to the lowest cost that the pins allow, ignoring the other limits.
fn newton_step(cost: PhraseCost, take equations: Skyline, cents: [F64], pins: [Pin]) -> Step {
  for span in cost.spans {
    for voice in span.first..span.total {
      if pins[voice] != :free { equations.add(voice, voice, stiff) }
    }

    if pins[span.total] == :free { equations.add(span.total, span.total, -stiff) }
  }

  // The unknown is a move for a voice, and a push for a total. Its spring gives the other.
  solution = equations.solve(cost.downhill(cents))
  var moves = solution.map(unknown => unknown.high)
  var pushes = moves.map(move => stiff * move)
  for span in cost.spans { swap(edit moves[span.total], edit pushes[span.total]) }
  for place, pin in pins {
    if pin != :free { moves[place] = 0.0 }
  }

  Step { moves, pushes }
}

// Finds the place in one chord that the moves would take past its limit first.
fn first_stop(span: Span, cents: [F64], moves: [F64], limits: [F64]) -> Stop? {
  var first: Stop? = none
  for place in span.first..=span.total {
    move = moves[place]

    // The place may be just outside already, and the search mustn't go backward.
    room = max(limits[place] - if move > 0.0 { cents[place] } else { -cents[place] }, 0.0)
    if move.abs() <= room + negligible_cents { continue }
    fraction = room / move.abs()
    if fraction < (first?.fraction else 1.0) { first = Stop { place, fraction } }
  }

  first
}
