// Tunes one chord, given what's wanted of it.

import ./cost { Anchor, Cost, Stretch }
import ./intervals { Cents, Weight }
import ./limits { Limits, drift_of }
import ./score { Interval }
import ./search

// `offsets` has each note's distance from equal temperament, in the order of the chord's notes.
// `drift` is their mean. Sharp is positive.
pub data Tuning { offsets: List<Cents>, drift: Cents }

// An interval that the caller wants pure.
pub data Wish { interval: Interval, weight: Weight }

// Whether a tuning has an offset for each voice, keeps to the limits and reports its real drift.
pub spec fn Tuning.is_sound(self, voices: Int, limits: Limits) -> Bool {
  rounding = @drift.units * voices - @offsets.sum(offset => offset.units)

  @offsets.size == voices
    and limits.allow(@offsets)
    and @drift.units.abs() <= limits.max_drift.units
    and 2 * rounding.abs() <= voices
}

// `drift` is where the choir was before this chord, and where it stays if nothing moves it.
pub fn tune(voices: Size, wishes: [Wish], holds: [Anchor], drift: Cents, limits: Limits) -> Tuning {
  claim if drift.units.abs() <= limits.max_drift.units { result.is_sound(voices, limits) }

  if voices == 0 { return Tuning { offsets: [], drift } }

  cost = Cost(voices, wishes.map(wish => wish.stretch()), holds, F64(drift))
  proposed = search.cheapest(cost, F64(drift), F64(limits.max_offset), F64(limits.max_drift))
  offsets = limits.round(proposed)
  Tuning { offsets, drift: drift_of(offsets) }
}

fn Wish.stretch(self) -> Stretch {
  Interval { lower, upper, kind, .. } = @interval
  Stretch { lower, upper, cents: F64(kind.pure_stretch), weight: @weight }
}
