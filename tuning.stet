// Tunes one chord, given what's wanted of it.

part proofs/tuning

import ./intervals { Cents, Weight }
import ./limits { Limit, Limits, are_within_reach, drift_of, keep_fixed }
import ./score { Chord, Interval, intervals_in, is_struck_afresh }
import ./searches { search_chord }
import ./slides { Slide, lists_slides }
import ./terms { Anchor, Stretch, Terms }

// `offsets` has each note's distance from equal temperament, in the order of the chord's notes.
// `drift` is their mean. Sharp is positive. `given_up` has the intervals that were wanted pure and
// aren't, and `slides` has the held notes that move.
pub data Tuning {
  offsets: List<Cents>,
  drift: Cents,
  given_up: List<Compromise>,
  slides: List<Slide> = [],
}

// `error` is how much wider than pure the interval is sung. It's negative if that's narrower.
pub data Compromise { interval: Interval, error: Cents }

// An interval that the caller wants pure.
pub data Wish { interval: Interval, weight: Weight }

// Whether a tuning has an offset for each voice, keeps to the limits and reports its real drift.
pub spec fn Tuning.is_sound(self, voices: Int, limits: Limits) -> Bool {
  rounding = @drift.units * voices - @offsets.sum(offset => offset.units)

  @offsets.size == voices
    and limits.allow(@offsets)
    and @drift.units.abs() <= limits.max_drift.units
    and 2 * rounding.abs() <= voices
}

// Whether each of a chord's fixed notes is sung at exactly its given offset.
pub spec fn Tuning.meets_fixed_notes(self, chord: Chord) -> Bool {
  @offsets.size == chord.notes.size and every position, note in chord.notes {
    if note.fixed_offset is some(given) { @offsets[position] == given }
  }
}

// How many hundredths of a cent wider than pure an interval is sung, if the chord has its voices.
spec fn error_of(interval: Interval, offsets: [Cents]) -> Int {
  if interval.lower >= offsets.size or interval.upper >= offsets.size { return 0 }

  offsets[interval.upper].units - offsets[interval.lower].units - interval.kind.pure_stretch.units
}

// Whether `given_up` has just the wanted intervals that are past the tolerance, once each and with
// their real errors.
spec fn lists_losses(
  given_up: [Compromise],
  offsets: [Cents],
  is_wanted: fn(Interval) -> Bool,
  tolerance: Limit,
) -> Bool {
  (every lost in given_up { lost.error.units == error_of(lost.interval, offsets) })
    and given_up.all_distinct(lost => lost.interval)
    and every interval: Interval {
      is_lost = is_wanted(interval) and error_of(interval, offsets).abs() > tolerance.units
      is_lost == any lost in given_up { lost.interval == interval }
    }
}

// The same, for the chord at index `at`, where an interval is wanted if it weighs anything.
pub spec fn Tuning.reports_losses(
  self,
  progression: [Chord],
  at: Int,
  weigh: fn([Chord], Interval) -> Weight,
  tolerance: Limit,
) -> Bool {
  opaque
  0 <= at < progression.size
    and lists_losses(
      @given_up,
      @offsets,
      interval => interval.chord == at
        and interval.is_among(progression[at].notes)
        and weigh(progression, interval) > 0.0,
      tolerance,
    )
}

spec fn is_wished(wishes: [Wish], interval: Interval) -> Bool {
  any wish in wishes { wish.interval == interval and wish.weight > 0.0 }
}

// Whether each rest has the drift of the chord before it, or 0 if it opens the piece.
pub spec fn rests_keep_drift(tunings: [Tuning]) -> Bool {
  every at, tuned in tunings {
    if tuned.offsets.is_empty() {
      tuned.drift == if at == 0 { 0 } else { tunings[at - 1].drift }
    }
  }
}

// Whether each chord lists just its held notes that move by more than the tolerance.
pub spec fn report_slides(tunings: [Tuning], progression: [Chord], tolerance: Limit) -> Bool {
  every at, tuned in tunings {
    before: [Cents] = if at == 0 { [] } else { tunings[at - 1].offsets }
    lists_slides(tuned.slides, progression, at, before, tuned.offsets, tolerance)
  }
}

// Whether the chord at index `at`, if it's struck afresh, is tuned from its own wishes and fixed
// notes alone.
// `returns _` says that a call doesn't panic, which `tuned_alike` needs to know.
pub spec fn Tuning.ignores_the_past(
  self,
  progression: [Chord],
  at: Int,
  limits: Limits,
  weigh: fn([Chord], Interval) -> Weight,
  tolerance: Limit,
) -> Bool {
  opaque
  0 <= at < progression.size
    and progression[at].fits(limits)
    and if is_struck_afresh(progression[at]) {
      intervals_in(progression, at) returns _ and {
        fixed = progression[at].fixed_offsets()
        wishes = intervals_in(progression, at)
          .map(interval => Wish { interval, weight: weigh(progression, interval) })
        tune(fixed, wishes, [], 0, limits, tolerance) returns _
          and self == tune(fixed, wishes, [], 0, limits, tolerance)
      }
    }
}

// `fixed` has each voice's fixed offset, if it has one. `drift` is where the choir starts this
// chord, and where it stays if nothing moves it.
pub fn tune(
  fixed: [Cents?],
  wishes: [Wish],
  holds: [Anchor],
  drift: Cents,
  limits: Limits,
  tolerance: Limit,
) -> Tuning {
  proved require limits.reach().have_room_for(fixed)
  proved require every wish in wishes {
    wish.interval.lower < fixed.size and wish.interval.upper < fixed.size
  }

  proved require every hold in holds { hold.voice < fixed.size }
  claim if drift.units.abs() <= limits.max_drift.units { result.is_sound(fixed.size, limits) }
  claim keep_fixed(result.offsets, fixed)
  claim if fixed.is_empty() { result.drift == drift }
  claim are_within_reach(result.offsets) and result.slides.is_empty()
  claim if wishes.all_distinct(wish => wish.interval) {
    lists_losses(
      result.given_up,
      result.offsets,
      interval => is_wished(wishes, interval),
      tolerance,
    )
  }

  claim never panics except [limits.nearest]

  terms = Terms { stretches: wishes.map(wish => wish.stretch()), anchors: holds }
  settle(search_chord(fixed, terms, drift, limits), fixed, wishes, drift, limits, tolerance)
}

// Rounds the offsets that a search proposes, and says what they give up. `drift` is where the choir
// starts this chord.
pub fn settle(
  proposed: [F64],
  fixed: [Cents?],
  wishes: [Wish],
  drift: Cents,
  limits: Limits,
  tolerance: Limit,
) -> Tuning {
  proved require proposed.size == fixed.size and limits.reach().have_room_for(fixed)
  proved require every wish in wishes {
    wish.interval.lower < proposed.size and wish.interval.upper < proposed.size
  }

  claim if drift.units.abs() <= limits.max_drift.units { result.is_sound(proposed.size, limits) }
  claim keep_fixed(result.offsets, fixed)
  claim if proposed.is_empty() { result.drift == drift }
  claim are_within_reach(result.offsets) and result.slides.is_empty()
  claim if wishes.all_distinct(wish => wish.interval) {
    lists_losses(
      result.given_up,
      result.offsets,
      interval => is_wished(wishes, interval),
      tolerance,
    )
  }

  claim never panics except [limits.nearest]

  if proposed.is_empty() { return Tuning { offsets: [], drift, given_up: [] } }

  offsets = limits.reach().round(proposed, fixed)
  Tuning {
    offsets,
    drift: drift_of(offsets, drift),
    given_up: compromises(wishes, offsets, tolerance),
  }
}

// This goes by the rounded offsets, so that it describes what the choir is really asked to sing.
fn compromises(wishes: [Wish], offsets: [Cents], tolerance: Limit) -> List<Compromise> {
  claim if wishes.all_distinct(wish => wish.interval) {
    lists_losses(result, offsets, interval => is_wished(wishes, interval), tolerance)
  }

  wishes.filter_map(Wish { interval, weight } => {
    error = offsets[interval.upper] - offsets[interval.lower] - interval.kind.pure_stretch
    is_in_tune = -tolerance <= error <= tolerance
    if weight > 0.0 and not is_in_tune { Compromise { interval, error } } else { none }
  })
}

pub fn Wish.stretch(self) -> Stretch {
  Interval { lower, upper, kind, .. } = @interval
  Stretch { lower, upper, cents: F64(kind.pure_stretch), weight: @weight }
}
