// Why the limits have room for a chord's fixed offsets exactly when some tuning keeps them all.

part of limits

pub proof fn any_tuning_shows_room(limits: Limits, offsets: [Cents], fixed: [Cents?]) {
  require keep_fixed(offsets, fixed), limits.allow(offsets)
  claim limits.have_room_for(fixed)

  // With its free voices all at the flat limit, the chord would be no sharper than it is.
  compare_totals(offsets, fixed, -limits.max_offset.units)

  // Nor would it be any flatter with them all at the sharp limit.
  compare_totals(offsets, fixed, limits.max_offset.units)
}

// A chord that's past the drift bound has a free voice that can move back.
proof fn some_voice_can_move(limits: Limits, offsets: [Cents], fixed: [Cents?], direction: Int) {
  require keep_fixed(offsets, fixed), limits.have_drift_for(fixed), direction.abs() == 1
  require offsets.sum(offset => offset.units) * direction > limits.max_drift.units * offsets.size
  claim any voice, offset in offsets {
    fixed[voice] is none and offset.units * direction > -limits.max_offset.units
  }

  compare_totals(offsets, fixed, -limits.max_offset.units)
  compare_totals(offsets, fixed, limits.max_offset.units)
}

// Compares a chord's total with what it would be if each free voice were at `level`.
proof fn compare_totals(offsets: [Cents], fixed: [Cents?], level: Int) {
  require keep_fixed(offsets, fixed)
  decreases offsets.size

  spec total = offsets.sum(offset => offset.units)
  spec leveled = fixed.sum(given => given?.units else level)
  claim total >= leveled
    or any voice, offset in offsets { fixed[voice] is none and offset.units < level }
  claim total <= leveled
    or any voice, offset in offsets { fixed[voice] is none and offset.units > level }

  if not offsets.is_empty() {
    compare_totals(offsets[..offsets.size - 1], fixed[..fixed.size - 1], level)
  }
}
