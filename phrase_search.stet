// Finds a phrase's cheapest tuning within the limits.
//
// This is an active-set method, like the one for a chord in search.stet. Here a chord's total can
// be pinned at the drift bound, just as a voice can at the maximum offset.
//
// Each step solves the whole phrase again, and a long one may need thousands of pins. So the search
// pins several chords in a step, and lets go of all the pins that it can at once.

import ./phrase_cost { PhraseCost, Span }
import ./search { Pin, settling_leaves_fewer, unsettled }
import ./skyline { Skyline }

// For each place, `moves` has its change, and `pushes` how hard it then presses sharp on its pin.
type Step { moves: List<F64>, pushes: List<F64> }

// The place in a chord that would pass its limit first, and the fraction of a step that takes it
// there.
type Stop { span: Span, place: Size, fraction: F64 }

// A pin is a spring this stiff, and a free total hangs on one as slack. Neither shows in the
// answer, and the equations keep one shape whatever is pinned.
const stiff = 1e50

// A limit isn't met until it would be passed by this much, so that a rounding error never pins a
// place that the other pins have already fixed.
const negligible_cents = 1e-9

// Returns the offsets of each chord.
pub fn cheapest(cost: PhraseCost, max_offset: F64, max_drift: F64) -> List<List<F64>> {
  var limits = List.filled(cost.places, max_offset)
  for span in cost.spans {
    limits[span.total] = max_drift * F64(span.total - span.first)
  }

  cents = descend(cost, limits)
  cost.spans.map(span => copy cents[span.first..span.total])
}

// Each round pins places until a whole step fits, and then lets go of those that pull back inside.
fn descend(cost: PhraseCost, limits: [F64]) -> List<F64> {
  curvature = cost.curvature()
  var cents = List.filled(cost.places, 0.0), pins = List.filled(cost.places, Pin.free)
  var batch = Size(1), max_batch = cost.spans.size
  var settled = Set<List<Pin>>(), is_wary = false
  loop {
    step = newton_step(cost, copy curvature, cents, pins)
    stops = cost.spans.filter_map(span => first_stop(span, cents, step.moves, limits))
    advance(edit cents, edit pins, step.moves, earliest(stops, batch))

    // One pin can take the strain off hundreds of chords, so each round starts with small batches.
    if not stops.is_empty() {
      batch = min(batch + 1 + batch / 4, max_batch)
      continue
    }

    // Changing several pins at once can lead in circles, so the batches shrink with each round, and
    // after a circle the search changes one at a time. A second circle is only rounding errors.
    if settled.has(pins) {
      if is_wary { return cents }
      (is_wary, max_batch, settled) = (true, 1, Set<List<Pin>>())
    }

    settled.add(pins)
    (batch, max_batch) = (1, max(max_batch * 3 / 4, 1))

    pulled = pulled_inward(step.pushes, pins)
    if pulled.is_empty() { return cents }
    for place in pulled.first_items(if is_wary { 1 } else { pulled.size }) { pins[place] = :free }
  }
}

// Lists the pinned places that would gain by leaving their limits, with the greatest gain first.
fn pulled_inward(pushes: [F64], pins: [Pin]) -> List<Int> {
  outward = List.filled_by(pins.size, place => pushes[place] * pins[place].outward)
  places = List.filled_by(pins.size, place => place)
  places.filter(place => outward[place] < 0.0).sorted_by(place => outward[place])
}

// Returns the first few stops in order, and any that tie with the last of those.
fn earliest(stops: [Stop], count: Size) -> List<Stop> {
  var sorted = stops.sorted_by(stop => stop.fraction)
  var end = min(count, sorted.size)
  while end < sorted.size and sorted[end].fraction == sorted[end - 1].fraction { end += 1 }
  sorted.truncate(end)
  sorted
}

// Takes each stop's chord to its limit, and pins it there. The others go as far as the last stop.
fn advance(edit cents: [F64], edit pins: [Pin], moves: [F64], stops: [Stop]) {
  var fractions = List.filled(moves.size, stops.last()?.fraction else 1.0)
  for Stop { span, place, fraction } in stops {
    fractions[span.first..span.total + 1].fill(fraction)
    pins[place] = if moves[place] > 0.0 { :sharp } else { :flat }
  }

  for place, move in moves { cents[place] += fractions[place] * move }
}

// Returns the step to the lowest cost that the pins allow, ignoring the other limits.
fn newton_step(cost: PhraseCost, take equations: Skyline, cents: [F64], pins: [Pin]) -> Step {
  for span in cost.spans {
    for voice in span.first..span.total {
      if pins[voice] != :free { equations.add(voice, voice, stiff) }
    }

    if pins[span.total] == :free { equations.add(span.total, span.total, -stiff) }
  }

  // The unknown is a move for a voice, and a push for a total. Its spring gives the other.
  solution = equations.solve(cost.downhill(cents))
  var moves = solution.map(unknown => unknown.high)
  var pushes = moves.map(move => stiff * move)
  for span in cost.spans { swap(edit moves[span.total], edit pushes[span.total]) }
  for place, pin in pins {
    if pin != :free { moves[place] = 0.0 }
  }

  Step { moves, pushes }
}

// Finds the place in one chord that the moves would take past its limit first.
fn first_stop(span: Span, cents: [F64], moves: [F64], limits: [F64]) -> Stop? {
  var first: Stop? = none
  for place in span.first..=span.total {
    move = moves[place]

    // The place may be just outside already, and the search mustn't go backward.
    room = max(limits[place] - if move > 0.0 { cents[place] } else { -cents[place] }, 0.0)
    if move.abs() <= room + negligible_cents { continue }
    fraction = room / move.abs()
    if fraction < (first?.fraction else 1.0) { first = Stop { span, place, fraction } }
  }

  first
}
