// Finds a phrase's cheapest tuning in a few dozen steps, however long it is and whatever presses on
// its limits.
//
// This is Mehrotra's interior-point method. Each limit is a soft wall, which pushes harder the
// nearer its place comes. Every step stiffens the walls, until they only push what touches them.

import ./phrase_cost { PhraseCost }
import ./skyline { Skyline }
import ./springs { Springs, stiff }
import ./wide { Wide }

// A wall is `gap` cents from its place, in the direction `outward`, and pushes it back by `force`.
// Its softness is the product of the two. The gap is kept apart from the place's cents, since it
// gets far smaller than their rounding errors.
type Wall { place: Size, outward: F64, gap: F64, force: F64 }

// How one wall's gap and force change.
type Change { gap: F64, force: F64 }

// `reach` is the fraction of the step that would take some gap or force to 0. It may be above 1.
type BarrierStep { moves: List<F64>, changes: List<Change>, reach: F64 }

// A wall this soft bends even the tie-break by only a ten-thousandth of a cent.
const hard = 1e-27

// Most phrases take 10 to 40 steps. One that takes this many is only chasing rounding errors.
const max_steps = 150

// Fixed voices may leave the others no room at all, and a wall has to start with some.
const least_gap = 1e-9

// `cents` has to be within the limits, and well inside them where there's room. A fixed place
// stays where it is.
pub fn descend_by_walls(
  cost: PhraseCost,
  curvature: Skyline,
  limits: [F64],
  is_fixed: [Bool],
  take cents: List<F64>,
) -> List<F64> {
  proved require curvature.rows.size == cost.places and limits.size == cost.places
  proved require is_fixed.size == cost.places and cents.size == cost.places
  claim result.size == cost.places
  claim never panics
  claim terminates

  var walls = first_walls(limits, is_fixed, cents, cost.downhill(cents))
  for _ in 0..max_steps {
    softness = walls.sum(wall => wall.gap * wall.force) / F64(walls.size)
    if walls.is_empty() or softness < hard { break }

    var stiffness = is_fixed.map(stays => if stays { stiff } else { 0.0 })
    for wall in walls { stiffness[wall.place] += wall.force / wall.gap }
    springs = Springs(cost, copy curvature, stiffness)
    downhill = cost.downhill(cents)

    // A trial step aims for walls that are quite hard. The nearer it gets, the bolder the real one
    // is. That also allows for the product of each wall's two changes, which the trial left out.
    trial = barrier_step(cost, springs, downhill, walls, walls.map(_ => 0.0))
    shrink = (softness_after(walls, trial) / softness).powi(3)
    aims = trial.changes.map(change => shrink * softness - change.gap * change.force)
    step = barrier_step(cost, springs, downhill, walls, aims)

    // It stops just short, so that every gap and force stays above 0.
    fraction = min(step.reach * (1.0 - shrink.clamp(1e-6, 1e-2)), 1.0)
    walls = List.filled_by(walls.size, i => walls[i].after(step.changes[i], fraction))
    for place, move in step.moves {
      if not is_fixed[place] { cents[place] += fraction * move }
    }
  }

  cents
}

// The walls start equally soft, and soft enough to hold off the cost's hardest pull.
fn first_walls(limits: [F64], is_fixed: [Bool], cents: [F64], downhill: [Wide]) -> List<Wall> {
  proved require limits.size == is_fixed.size and cents.size == is_fixed.size
  claim every wall in result { wall.place < is_fixed.size }

  softness = 1.0 + 10.0 * (downhill.map(pull => pull.high.abs()).max() else 0.0)
  var walls = List<Wall>()
  for place, limit in limits {
    if is_fixed[place] { continue }
    for outward in [-1.0, 1.0] {
      gap = max(limit - outward * cents[place], least_gap)
      walls.push(Wall { place, outward, gap, force: softness / gap })
    }
  }

  walls
}

// Returns the Newton step that would balance the cost against the walls, and give each the softness
// that's aimed for it.
fn barrier_step(
  cost: PhraseCost,
  springs: Springs,
  downhill: [Wide],
  walls: [Wall],
  aims: [F64],
) -> BarrierStep {
  proved require springs.stiffness.size == cost.places and downhill.size == cost.places
  proved require aims.size == walls.size and every wall in walls { wall.place < cost.places }
  claim result.moves.size == cost.places and result.changes.size == walls.size
  claim never panics

  var pulls = copy downhill
  for i, wall in walls {
    pulls[wall.place] = pulls[wall.place].minus(Wide(wall.outward * aims[i] / wall.gap))
  }

  moves = springs.moves(cost, pulls)
  var changes = List<Change>(), steepest = 0.0
  for i, wall in walls {
    gap = -wall.outward * moves[wall.place]
    force = (aims[i] - wall.force * gap) / wall.gap - wall.force
    changes.push(Change { gap, force })
    steepest = max(steepest, max(-gap / wall.gap, -force / wall.force))
  }

  BarrierStep { moves, changes, reach: 1.0 / steepest }
}

// Returns the walls' mean softness after as much of a step as they allow.
fn softness_after(walls: [Wall], step: BarrierStep) -> F64 {
  proved require step.changes.size == walls.size

  var total = 0.0
  for i, wall in walls {
    moved = wall.after(step.changes[i], min(step.reach, 1.0))
    total += moved.gap * moved.force
  }

  total / F64(walls.size)
}

fn Wall.after(self, change: Change, fraction: F64) -> Wall {
  Wall { ..self, gap: @gap + fraction * change.gap, force: @force + fraction * change.force }
}
