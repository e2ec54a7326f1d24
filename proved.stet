// This file is only here for its proofs. A claim on a planner is proved just for the callbacks that
// the package passes it, so this passes one that stands for any that a user might write.

import ./choir { Chord, Interval, InvalidNote, Limit, Limits, Tuning, Weight }
import ./limits as bounds
import ./score { has_plan, is_singable, is_struck_afresh }
import ./tuning { report_slides, rests_keep_drift }

// Nothing provides this port, so a proof has to allow for any weight in answer to any call.
pub port Weights {
  weigh(progression: [Chord], interval: Interval) readonly -> Weight
}

pub fn plan_with_any_callback(
  progression: [Chord],
  limits: Limits,
  hold_weight: Weight,
  tolerance: Limit,
) -> List<Tuning> fails InvalidNote {
  claim succeeds == has_plan(progression, limits)
  claim if fails InvalidNote(refusal) { refusal.is_first_in(progression, limits) }
  claim if succeeds {
    result.size == progression.size
      and every at, chord in progression { result[at].is_sound(chord.notes.size, limits) }
  }

  claim if succeeds {
    every at, chord in progression { result[at].meets_fixed_notes(chord) }
  }

  claim if succeeds { rests_keep_drift(result) }
  claim if succeeds { report_slides(result, progression, tolerance) }
  claim never panics except [bounds.nearest]
  claim terminates

  choir.plan(progression, limits, Weights.weigh, hold_weight, tolerance)
}

// A claim can't ask a port again what it answered, so here the weights come from a table. A planner
// asks about each interval once, so whatever a callback answers, some table has the same answers.
pub fn plan_with_any_weights(
  progression: [Chord],
  limits: Limits,
  weights: Map<Interval, Weight>,
  hold_weight: Weight,
  tolerance: Limit,
) -> List<Tuning> fails InvalidNote {
  claim succeeds == has_plan(progression, limits)
  claim if succeeds {
    result.size == progression.size and every at, tuned in result {
      tuned.reports_losses(progression, at, (_, interval) => look_up(weights, interval), tolerance)
    }
  }

  choir.plan(
    progression,
    limits,
    (_, interval) => look_up(weights, interval),
    hold_weight,
    tolerance,
  )
}

// Plans two pieces, of which `other` opens with the chord that `piece` has at index `at`, and gives
// it the same weights in both. Returns its two tunings.
pub fn plan_later_and_opening(
  piece: [Chord],
  at: Size,
  other: [Chord],
  limits: Limits,
  weights: Map<Interval, Weight>,
  hold_weight: Weight,
  tolerance: Limit,
) -> (Tuning, Tuning) fails InvalidNote {
  proved require at < piece.size and is_struck_afresh(piece[at]) and other.first() == piece[at]
  claim succeeds == (has_plan(piece, limits) and has_plan(other, limits))
  claim if succeeds {
    result.0.offsets == result.1.offsets and result.0.drift == result.1.drift
  }

  later = choir.plan(
    piece,
    limits,
    (_, interval) => look_up(weights, interval),
    hold_weight,
    tolerance,
  )[at]
  opening = choir.plan(
    other,
    limits,
    (_, interval) => look_up(weights, Interval { ..interval, chord: at }),
    hold_weight,
    tolerance,
  )[0]
  proof tuning.tuned_alike(
    later,
    opening,
    piece,
    at,
    other,
    limits,
    (_, interval) => look_up(weights, interval),
    (_, interval) => look_up(weights, Interval { ..interval, chord: at }),
    tolerance,
  )
  (later, opening)
}

pub fn plan_ahead_with_any_callback(
  progression: [Chord],
  limits: Limits,
  hold_weight: Weight,
  tolerance: Limit,
) -> List<Tuning> fails InvalidNote {
  claim succeeds == has_plan(progression, limits)
  claim if fails InvalidNote(refusal) { refusal.is_first_in(progression, limits) }
  claim if succeeds {
    result.size == progression.size
      and every at, chord in progression { result[at].is_sound(chord.notes.size, limits) }
  }

  claim if succeeds {
    every at, chord in progression { result[at].meets_fixed_notes(chord) }
  }

  claim if succeeds { rests_keep_drift(result) }
  claim if succeeds { report_slides(result, progression, tolerance) }
  claim never panics except [bounds.nearest]
  claim terminates

  choir.plan_ahead(progression, limits, Weights.weigh, hold_weight, tolerance)
}

pub fn plan_ahead_with_any_weights(
  progression: [Chord],
  limits: Limits,
  weights: Map<Interval, Weight>,
  hold_weight: Weight,
  tolerance: Limit,
) -> List<Tuning> fails InvalidNote {
  claim succeeds == has_plan(progression, limits)
  claim if succeeds {
    result.size == progression.size and every at, tuned in result {
      tuned.reports_losses(progression, at, (_, interval) => look_up(weights, interval), tolerance)
    }
  }

  choir.plan_ahead(
    progression,
    limits,
    (_, interval) => look_up(weights, interval),
    hold_weight,
    tolerance,
  )
}

// If any tunings at all keep the fixed notes and the limits, neither planner refuses those notes.
pub proof fn nothing_singable_is_refused(progression: [Chord], limits: Limits, tunings: [Tuning]) {
  require is_singable(progression), tunings.size == progression.size
  require every at, tuned in tunings {
    tuned.meets_fixed_notes(progression[at])
      and limits.allow(tuned.offsets)
      and bounds.are_within_reach(tuned.offsets)
  }

  claim has_plan(progression, limits)

  prove every at, chord in progression { chord.fits(limits) } by {
    bounds.any_tuning_shows_room(limits.reach(), tunings[at].offsets, chord.fixed_offsets())
  }
}

fn look_up(weights: Map<Interval, Weight>, interval: Interval) -> Weight {
  weights.get(interval) else 0.0
}
