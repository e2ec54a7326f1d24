// Finds a chord's cheapest tuning within the limits.
//
// The cost is a convex quadratic, so this is an active-set method. A Newton step goes straight to
// the best offsets for the voices that are free. A voice that meets the maximum offset on the way
// is pinned there, and is let go again if the gradient comes to pull it back inside. A fixed voice
// is pinned from the start, and is never let go.

part proofs/chord_search

import ./cholesky { Cholesky }
import ./cost { Cost }
import ./intervals { Cents }
import ./pinning { Pin, first_pin }

// Whether the search may change the mean of the offsets.
type Drift = loose | pinned

// `moves` has a change for each voice. `push` is the slope that it takes to keep a pinned drift.
type ChordStep { moves: List<F64>, push: F64 }

// Each repeat of a search leaves a fraction of the tie-break's pull. Two are usually enough, but a
// chain of forty light weights can take dozens.
const max_repeats = 100
const negligible_cents = 1e-3

// The tie-break pulls harder with distance. If a fixed voice draws the others further than this
// from their homes, even firm weights may yield to it.
const far_cents = 200.0

// The search starts with every free voice at `level`, which has to be within both limits. The
// limits have to have room for the fixed voices.
pub fn cheapest_chord(take cost: Cost, level: F64, max_offset: F64, max_drift: F64) -> List<F64> {
  claim result.size == old cost.fixed.size
  claim never panics
  claim terminates

  var offsets = lowest_point(cost, level, max_offset, max_drift)
  is_far =
    cost.fixed.any(given => given is some(offset) and (F64(offset) - level).abs() > far_cents)
  if not is_far and not cost.yields_to_tie_break() { return offsets }

  // The tie-break has made its choice. Once each voice's home is where it already is, it has
  // nothing left to pull against the weights.
  var last_move = F64.infinity()
  for _ in 0..max_repeats {
    homes = offsets
    cost.move_homes(homes)
    offsets = lowest_point(cost, level, max_offset, max_drift)

    // A move that's hardly shorter than the last is only rounding errors, which would add up.
    move = distance(homes, offsets)
    if move < negligible_cents or move > 0.9 * last_move { break }
    last_move = move
  }

  offsets
}

fn distance(from: [F64], to: [F64]) -> F64 {
  proved require from.size == to.size

  List.filled_by(from.size, voice => (to[voice] - from[voice]).powi(2)).sum().sqrt()
}

fn lowest_point(cost: Cost, level: F64, max_offset: F64, max_drift: F64) -> List<F64> {
  claim result.size == cost.fixed.size

  offsets = descend(cost, level, max_offset, :loose)
  total = offsets.sum()
  if total.abs() <= max_drift * F64(cost.fixed.size) or not cost.fixed.has(none) { return offsets }

  // The cost is convex, so if its lowest point is past the bound, the best that's allowed is on it.
  bound = if total > 0.0 { max_drift } else { -max_drift }
  descend(cost, balancing_level(cost.fixed, bound), max_offset, :pinned)
}

// Returns the offset that the free voices would all have to sing to give their chord this drift.
fn balancing_level(fixed: [Cents?], drift: F64) -> F64 {
  shortfall = fixed.sum(given => if given is some(offset) { drift - F64(offset) } else { 0.0 })
  drift + shortfall / F64(fixed.count(given => given is none))
}

fn descend(cost: Cost, start: F64, max_offset: F64, drift: Drift) -> List<F64> {
  claim terminates

  curvature = cost.curvature()
  var offsets = cost.fixed.map(given => given.map(F64) else start)
  var pins = cost.fixed.map(first_pin)
  var settled = Set<List<Pin>>()
  loop {
    invariant pins.size == cost.fixed.size and offsets.size == cost.fixed.size
    decreases (unsettled(settled, [], cost.fixed.size), pins.count(pin => pin == :free))

    step = chord_step(cost.gradient(offsets), curvature, pins, drift)
    if first_to_meet_limit(offsets, step.moves, max_offset) is some((voice, fraction)) {
      for i, move in step.moves { offsets[i] += fraction * move }
      pins[voice] = if step.moves[voice] > 0.0 { :sharp } else { :flat }
      offsets[voice] = pins[voice].outward * max_offset
      continue
    }

    for i, move in step.moves { offsets[i] += move }

    // Coming back to the same pins means that only rounding errors are left to chase. There are
    // only so many ways to pin the voices, so this also makes sure that the search ends.
    if settled.has(pins) { return offsets }
    spec before = settled
    settled.add(pins)
    proof settling_leaves_fewer(before, settled, pins, [], cost.fixed.size)

    voice = most_pulled_inward(cost.gradient(offsets), step.push, pins) else return offsets
    pins[voice] = :free
  }
}

// Returns the step to the lowest cost that the free voices can reach, ignoring the maximum offset.
fn chord_step(gradient: [F64], curvature: [List<F64>], pins: [Pin], drift: Drift) -> ChordStep {
  claim result.moves.size == pins.size
  claim every voice, pin in pins { pin == :free or result.moves[voice] == 0.0 }

  free = List.filled_by(pins.size, voice => voice).filter(voice => pins[voice] == :free)
  var moves = List.filled(pins.size, 0.0)

  // The last free voice can't move without changing the drift. Its move is left at exactly 0, so
  // that a rounding error never pins it.
  if drift == :pinned and free is [only] { return ChordStep { moves, push: -gradient[only] } }

  equations = Cholesky(free.size, (i, j) => curvature[free[i]][free[j]])
  downhill = equations.solve(free.map(voice => -gradient[voice]))
  give = equations.solve(List.filled(free.size, 1.0))
  push = if drift == :pinned { downhill.sum() / give.sum() } else { 0.0 }
  for i, voice in free { moves[voice] = downhill[i] - push * give[i] }

  ChordStep { moves, push }
}

// If the moves would pass the maximum offset, returns the voice that gets there first, and the
// fraction of the moves that takes it there.
fn first_to_meet_limit(offsets: [F64], moves: [F64], max_offset: F64) -> (Size, F64)? {
  claim if result is some((voice, _)) { voice < moves.size and moves[voice] != 0.0 }

  var first: (Size, F64)? = none
  for voice, move in moves {
    if move == 0.0 { continue }
    room = max_offset - if move > 0.0 { offsets[voice] } else { -offsets[voice] }

    // A rounding error may have left the voice just outside, and the search mustn't go backward.
    fraction = max(room, 0.0) / move.abs()
    if fraction < (first?.1 else 1.0) { first = (voice, fraction) }
  }

  first
}

// Finds the pinned voice that would gain the most by leaving its limit, if any would gain.
fn most_pulled_inward(gradient: [F64], push: F64, pins: [Pin]) -> Size? {
  pulls = List.filled_by(pins.size, voice => (gradient[voice] + push) * pins[voice].outward)
  voice = try pulls.find_max_by(pull => pull)
  if pulls[voice] > 0.0 { voice } else { none }
}
