// The bounds on a tuning, and the exact arithmetic that keeps a chord inside them.
//
// Here and in the searches, `fixed` has each voice's fixed offset, or none if it's free to be
// tuned.

part proofs/limits

import ./intervals { Cents }

pub type Limit = Cents where it >= 0

// How far from equal temperament, sharp or flat, one voice may be and the choir as a whole may be.
pub data Limits { max_offset: Limit, max_drift: Limit }

// No voice is sent further than this, even if the caller allows it. Some progressions double their
// offsets with each chord, and would soon outgrow both the search's floats and `Cents`.
pub const furthest_offset: Limit = 1_000_000_000

pub spec fn are_within_reach(offsets: [Cents]) -> Bool {
  every offset in offsets { offset.units.abs() <= furthest_offset.units }
}

// Returns the limits that a search works within.
internal fn Limits.reach(self) -> Limits {
  Limits { ..self, max_offset: min(@max_offset, furthest_offset) }
}

// Whether each offset is within its limit, and so is their exact mean.
pub spec fn Limits.allow(self, offsets: [Cents]) -> Bool {
  (every offset in offsets { -@max_offset.units <= offset.units <= @max_offset.units })
    and offsets.sum(offset => offset.units).abs() <= @max_drift.units * offsets.size
}

// Whether there's an offset for each voice, and each fixed voice has exactly its own.
pub spec fn keep_fixed(offsets: [Cents], fixed: [Cents?]) -> Bool {
  offsets.size == fixed.size
    and every voice, given in fixed { given is none or given == offsets[voice] }
}

// Whether each fixed offset is within the maximum, and the free voices can balance them.
pub spec fn Limits.have_room_for(self, fixed: [Cents?]) -> Bool {
  (every given in fixed {
    if given is some(offset) { offset.units.abs() <= @max_offset.units }
  }) and @have_drift_for(fixed)
}

// Whether a chord isn't too sharp with its free voices as flat as they may be, nor the reverse.
pub spec fn Limits.have_drift_for(self, fixed: [Cents?]) -> Bool {
  allowed = @max_drift.units * fixed.size
  fixed.sum(given => given?.units else -@max_offset.units) <= allowed
    and fixed.sum(given => given?.units else @max_offset.units) >= -allowed
}

// Whether the free voices can keep a chord's drift within the bound.
internal fn Limits.can_balance(self, fixed: [Cents?]) -> Bool {
  claim result == @have_drift_for(fixed)
  claim never panics

  allowed = i128(@max_drift.units) * fixed.size
  total_units(fixed.map(given => given else -@max_offset)) <= allowed
    and total_units(fixed.map(given => given else @max_offset)) >= -allowed
}

// Rounds the offsets that the search proposes to hundredths of a cent. The search keeps to the
// limits and the fixed offsets too, but in floats, so it's this step that guarantees them.
internal fn Limits.round(self, proposed: [F64], fixed: [Cents?]) -> List<Cents> {
  proved require proposed.size == fixed.size and @have_room_for(fixed)
  claim keep_fixed(result, fixed)
  claim @allow(result)
  claim never panics except [nearest]
  claim terminates

  var offsets = List.filled_by(fixed.size, voice => {
    fixed[voice] else nearest(proposed[voice]).clamp(-@max_offset, @max_offset)
  })

  allowed = i128(@max_drift.units) * offsets.size

  // If too many were rounded the same way, round back those that were the closest calls.
  while total_units(offsets).abs() > allowed {
    invariant keep_fixed(offsets, fixed)
    decreases offsets.sum(offset => offset.units).abs()

    direction = Int(total_units(offsets).sign())
    proof some_voice_can_move(self, offsets, fixed, direction)
    voice = furthest_past(offsets, proposed, fixed, direction, @max_offset)
    offsets[voice] -= Cents.units(direction)
  }

  offsets
}

// Returns the mean of a chord's offsets, to the nearest hundredth of a cent. A tie goes toward the
// drift before it, or rounding alone could move the choir a little further with every chord.
pub fn drift_of(offsets: [Cents], before: Cents) -> Cents {
  require not offsets.is_empty()
  claim 2 * (result.units * offsets.size - offsets.sum(offset => offset.units)).abs()
    <= offsets.size
  claim never panics

  count = i128(offsets.size)
  change = total_units(offsets) - count * before.units
  distance = (2 * change.abs() + count - 1) / (2 * count)
  Cents.units(Int(before.units + change.sign() * distance))
}

fn nearest(cents: F64) -> Cents {
  Cents.from_float(cents, :half_even) else panic("the search only proposes finite offsets")
}

fn total_units(offsets: [Cents]) -> i128 {
  claim result == offsets.sum(offset => offset.units)
  claim result.abs() <= offsets.size << 63
  claim never panics

  offsets.sum(offset => i128(offset.units))
}

// Of the free voices that have room to move back, finds the one that was rounded furthest in a
// direction, which is 1 for sharp and -1 for flat.
fn furthest_past(
  offsets: [Cents],
  proposed: [F64],
  fixed: [Cents?],
  direction: Int,
  max_offset: Limit,
) -> Size {
  proved require offsets.size == proposed.size
    and offsets.size == fixed.size
    and direction.abs() == 1
  proved require every offset in offsets { offset.units.abs() <= max_offset.units }
  proved require any voice, offset in offsets {
    fixed[voice] is none and offset.units * direction > -max_offset.units
  }

  claim result < offsets.size and fixed[result] is none
  claim offsets[result].units * direction > -max_offset.units
  claim never panics

  voices = List.filled_by(offsets.size, voice => voice)
  movable =
    voices.filter(voice => fixed[voice] is none and offsets[voice] * direction > -max_offset)
  movable.max_by(voice => (F64(offsets[voice]) - proposed[voice]) * F64(direction))
    else panic("the free voices can balance the fixed ones")
}
