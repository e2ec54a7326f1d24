// Why the search ends: there are only so many ways to pin the voices.

part of chord_search

// Counts the ways to pin `left` more voices after `start` that the search hasn't settled on.
spec fn unsettled(settled: Set<List<Pin>>, start: [Pin], left: Int) -> Int {
  decreases max(left, 0)
  claim result >= 0

  if left <= 0 {
    return if settled.has(start) { 0 } else { 1 }
  }

  unsettled(settled, start + [Pin.free], left - 1)
    + unsettled(settled, start + [Pin.flat], left - 1)
    + unsettled(settled, start + [Pin.sharp], left - 1)
    + unsettled(settled, start + [Pin.fixed], left - 1)
}

// Each new entry in `settled` leaves fewer ways.
proof fn settling_leaves_fewer(
  before: Set<List<Pin>>,
  after: Set<List<Pin>>,
  pins: [Pin],
  start: [Pin],
  left: Int,
) {
  require after.has_all(before), after.has(pins), not before.has(pins)
  require left >= 0, start.size + left == pins.size
  decreases left
  claim unsettled(after, start, left) <= unsettled(before, start, left)
  claim if start.is_prefix_of(pins) {
    unsettled(after, start, left) < unsettled(before, start, left)
  }

  if left > 0 {
    settling_leaves_fewer(before, after, pins, start + [Pin.free], left - 1)
    settling_leaves_fewer(before, after, pins, start + [Pin.flat], left - 1)
    settling_leaves_fewer(before, after, pins, start + [Pin.sharp], left - 1)
    settling_leaves_fewer(before, after, pins, start + [Pin.fixed], left - 1)
  }
}
