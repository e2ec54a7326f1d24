// Finds a phrase's cheapest tuning within the limits.
//
// This is an active-set method, like the one for a chord in chord_search.stet. Here a chord's total
// can be pinned at the drift bound, just as a voice can at the maximum offset.
//
// Each step solves the whole phrase again, and a long one may need thousands of pins. So the search
// pins several chords in a step, and lets go of all the pins that it can at once. That settles most
// phrases in a few steps. But it can go in circles, or creep along a phrase a chord at a time, so
// one that it doesn't settle soon is left to barrier.stet, which is slower but steady.

import ./barrier
import ./phrase_cost { PhraseCost, Span }
import ./pinning { Pin, first_pin }
import ./skyline { Skyline }
import ./springs { Springs, slack, stiff }

// For each place, `moves` has its change, and `pushes` how hard it then presses sharp on its pin.
type PhraseStep { moves: List<F64>, pushes: List<F64> }

// The place in a chord that would pass its limit first, and the fraction of a step that takes it
// there.
type Stop { span: Span, place: Size, fraction: F64 }

// A limit isn't met until it would be passed by this much, so that a rounding error never pins a
// place that the other pins have already fixed.
const negligible_cents = 1e-9

// Pins are tried for this many steps, which take about half as long as the barrier would.
const usual_steps = 25

// One pin can take the strain off thousands of chords, and pins that weren't needed are slow to
// come out. So the first `single_steps` pin one chord each, and every later step pins
// `batch_growth` times as many as the one before.
const single_steps = 5
const batch_growth = 4

// Returns the offsets of each chord. The limits have to have room for the fixed voices.
//
// `max_steps` is only here for tests, which pass 0 to try the barrier on phrases that pins would
// have settled.
pub fn cheapest_phrase(
  cost: PhraseCost,
  max_offset: F64,
  max_drift: F64,
  max_steps: Size = usual_steps,
) -> List<List<F64>> {
  claim result.size == cost.spans.size
  claim every at, span in cost.spans { result[at].size == span.total - span.first }
  claim never panics
  claim terminates

  var limits = List.filled(cost.places, max_offset)
  for span in cost.spans {
    limits[span.total] = max_drift * F64(span.total - span.first)
  }

  curvature = cost.curvature()
  start = starting_point(cost, max_offset, limits)
  pins = first_pins(cost, limits)
  cents = descend_by_pins(cost, curvature, limits, pins, start, max_steps)
    else barrier.descend_by_walls(cost, curvature, limits, pins.map(pin => pin == :fixed), start)
  cost.spans.map(span => copy cents[span.first..span.total])
}

// Each step pins places that would pass their limits, and lets go of those that pull back inside.
// Returns none if there are still some of either after `max_steps`.
fn descend_by_pins(
  cost: PhraseCost,
  curvature: Skyline,
  limits: [F64],
  take pins: List<Pin>,
  take cents: List<F64>,
  max_steps: Size,
) -> List<F64>? {
  proved require curvature.rows.size == cost.places and limits.size == cost.places
  proved require pins.size == cost.places and cents.size == cost.places
  claim if result is some(found) { found.size == cost.places }
  claim never panics
  claim terminates

  var batch: Size = 1
  for taken in 0..max_steps {
    if taken >= single_steps { batch = min(batch * batch_growth, cost.spans.size) }
    step = phrase_step(cost, copy curvature, cents, pins)
    stops = cost.spans.filter_map(span => first_stop(span, cents, step.moves, limits))
    pulled = pulled_inward(step.pushes, pins)
    advance(edit cents, edit pins, step.moves, stops, batch)
    if stops.is_empty() and pulled.is_empty() { return cents }
    for place in pulled { pins[place] = :free }
  }

  none
}

// A place whose limit is 0 is at both its limits, so it's fixed. If it were pinned at just one, it
// would be let go whenever it pressed on the other.
fn first_pins(cost: PhraseCost, limits: [F64]) -> List<Pin> {
  proved require limits.size == cost.places
  claim result.size == cost.places

  List.filled_by(cost.places, place => {
    if limits[place] == 0.0 { Pin.fixed } else { first_pin(cost.fixed[place]) }
  })
}

// Returns a tuning that's well within the limits. Each total is in the middle of its range, and a
// chord's free voices share what its fixed ones leave of that.
fn starting_point(cost: PhraseCost, max_offset: F64, limits: [F64]) -> List<F64> {
  proved require limits.size == cost.places
  claim result.size == cost.places
  claim never panics

  var cents = cost.fixed.map(given => F64(given else 0))
  for Span { first, total } in cost.spans {
    unbalanced = cents[first..total].sum()
    free_count = F64(cost.fixed[first..total].count(given => given is none))
    flattest = max(unbalanced - free_count * max_offset, -limits[total])
    sharpest = min(unbalanced + free_count * max_offset, limits[total])
    cents[total] = (flattest + sharpest) / 2.0
    for voice in first..total {
      if cost.fixed[voice] is none { cents[voice] = (cents[total] - unbalanced) / free_count }
    }
  }

  cents
}

// Lists the pinned places that would gain by leaving their limits.
fn pulled_inward(pushes: [F64], pins: [Pin]) -> List<Int> {
  places = List.filled_by(pins.size, place => place)
  places.filter(place => pushes[place] * pins[place].outward < 0.0)
}

// Takes the first `batch` chords that would stop to their limits, along with any that tie with
// those, and pins them there. The other chords go as far as the last of them.
fn advance(edit cents: [F64], edit pins: [Pin], moves: [F64], stops: [Stop], batch: Size) {
  proved require cents.size == moves.size and pins.size == moves.size
  proved require every stop in stops {
    stop.span.first <= stop.place <= stop.span.total < moves.size
  }

  claim never panics

  sorted = stops.sorted_by(stop => stop.fraction)
  reach = sorted.first_items(batch).last()?.fraction else 1.0
  var fractions = List.filled(moves.size, reach)
  for Stop { span, place, fraction } in sorted {
    if fraction > reach { break }
    fractions[span.first..span.total + 1].fill(fraction)
    pins[place] = if moves[place] > 0.0 { :sharp } else { :flat }
  }

  for place, move in moves { cents[place] += fractions[place] * move }
}

// Returns the Newton step to the lowest cost that the pins allow, ignoring the other limits.
fn phrase_step(cost: PhraseCost, take curvature: Skyline, cents: [F64], pins: [Pin]) -> PhraseStep {
  proved require curvature.rows.size == cost.places
  proved require cents.size == cost.places and pins.size == cost.places
  claim result.moves.size == cost.places and result.pushes.size == cost.places
  claim every place, pin in pins { pin == :free or result.moves[place] == 0.0 }
  claim never panics

  springs = Springs(cost, curvature, pins.map(pin => if pin == :free { slack } else { stiff }))
  var moves = springs.moves(cost, cost.downhill(cents))
  pushes = moves.map(move => stiff * move)
  for place, pin in pins {
    if pin != :free { moves[place] = 0.0 }
  }

  PhraseStep { moves, pushes }
}

// Finds the place in one chord that the moves would take past its limit first.
fn first_stop(span: Span, cents: [F64], moves: [F64], limits: [F64]) -> Stop? {
  proved require span.first <= span.total < cents.size
  proved require moves.size == cents.size and limits.size == cents.size
  claim if result is some(stop) { stop.span == span and span.first <= stop.place <= span.total }
  claim never panics

  var first: Stop? = none
  for place in span.first..=span.total {
    move = moves[place]
    if move == 0.0 { continue }

    // The place may be just outside already, and the search mustn't go backward.
    room = max(limits[place] - if move > 0.0 { cents[place] } else { -cents[place] }, 0.0)
    if move.abs() <= room + negligible_cents { continue }
    fraction = room / move.abs()
    if fraction < (first?.fraction else 1.0) { first = Stop { span, place, fraction } }
  }

  first
}
