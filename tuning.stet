// Tunes one chord, given what's wanted of it.

part proofs/tuning

import ./intervals { Cents, Weight }
import ./limits { Limit, Limits, are_within_reach, drift_of, keep_fixed }
import ./score { Chord, Interval, Tie, intervals_in, is_singable, is_struck_afresh, ties_in }
import ./searches { search_chord }
import ./slides { Slide, follow_ties, lists_slides, slides_of }
import ./terms { Anchor, Stretch, Terms }

// `offsets` has each note's distance from equal temperament, in the order of the chord's notes.
// `drift` is their mean. Sharp is positive. `given_up` has the intervals that were wanted pure and
// aren't, and `slides` has the held notes that move.
pub data Tuning {
  offsets: List<Cents>,
  drift: Cents,
  given_up: List<Compromise>,
  slides: List<Slide> = [],
}

// `error` is how much wider than pure the interval is sung. It's negative if that's narrower.
pub data Compromise { interval: Interval, error: Cents }

// An interval that the caller wants pure.
pub data Wish { interval: Interval, weight: Weight }

// What a chord takes over from the one before it. `ties` has its held notes, and `before` has that
// chord's offsets. `drift` is where the choir starts, and where it stays if nothing moves it.
pub data LeadIn { ties: List<Tie>, hold_weight: Weight, before: [Cents], drift: Cents }

// Returns what leads into the next chord, once those before it are tuned.
pub fn LeadIn.new(progression: [Chord], earlier: [Tuning], hold_weight: Weight) -> LeadIn {
  proved require is_singable(progression) and earlier.size < progression.size
  proved require every i, tuned in earlier {
    tuned.offsets.size == progression[i].notes.size and are_within_reach(tuned.offsets)
  }

  spec chord = progression[earlier.size]
  claim result.suits(chord.notes.size)
  claim if is_struck_afresh(chord) { identical(result, LeadIn.afresh()) }

  // Slides that follow these ties are just those of the chord's held notes.
  claim every tuned: Tuning {
    every tolerance: Limit {
      if tuned.offsets.size == chord.notes.size and tuned.slides_from(result, tolerance) {
        before: [Cents] = if earlier.is_empty() { [] } else { earlier[earlier.size - 1].offsets }
        lists_slides(tuned.slides, progression, earlier.size, before, tuned.offsets, tolerance)
      }
    }
  }

  at = earlier.size
  ties = ties_in(progression, at)

  // With nothing held, the choir returns to pitch. A rest only passes the drift on.
  returns_to_pitch = ties.is_empty() and not progression[at].notes.is_empty()
  if at == 0 or returns_to_pitch { return LeadIn.afresh() }
  LeadIn { ties, hold_weight, before: earlier[at - 1].offsets, drift: earlier[at - 1].drift }
}

fn LeadIn.afresh() -> LeadIn { LeadIn { ties: [], hold_weight: 0.0, before: [], drift: 0 } }

// Whether each tie joins one of the offsets before to one of this many voices.
spec fn LeadIn.suits(self, voices: Int) -> Bool {
  are_within_reach(@before) and every tie in @ties { tie.from < @before.size and tie.note < voices }
}

// Whether a tuning has an offset for each voice, keeps to the limits and reports its real drift.
pub spec fn Tuning.is_sound(self, voices: Int, limits: Limits) -> Bool {
  rounding = @drift.units * voices - @offsets.sum(offset => offset.units)

  @offsets.size == voices
    and limits.allow(@offsets)
    and @drift.units.abs() <= limits.max_drift.units
    and 2 * rounding.abs() <= voices
}

// Whether each of a chord's fixed notes is sung at exactly its given offset.
pub spec fn Tuning.meets_fixed_notes(self, chord: Chord) -> Bool {
  @offsets.size == chord.notes.size and every position, note in chord.notes {
    if note.fixed_offset is some(given) { @offsets[position] == given }
  }
}

// How many hundredths of a cent wider than pure an interval is sung, if the chord has its voices.
spec fn error_of(interval: Interval, offsets: [Cents]) -> Int {
  if interval.lower >= offsets.size or interval.upper >= offsets.size { return 0 }

  offsets[interval.upper].units - offsets[interval.lower].units - interval.kind.pure_stretch.units
}

// Whether `given_up` has just the wanted intervals that are past the tolerance, once each and with
// their real errors.
spec fn lists_losses(
  given_up: [Compromise],
  offsets: [Cents],
  is_wanted: fn(Interval) -> Bool,
  tolerance: Limit,
) -> Bool {
  (every lost in given_up { lost.error.units == error_of(lost.interval, offsets) })
    and given_up.all_distinct(lost => lost.interval)
    and every interval: Interval {
      is_lost = is_wanted(interval) and error_of(interval, offsets).abs() > tolerance.units
      is_lost == any lost in given_up { lost.interval == interval }
    }
}

// The same, for the chord at index `at`, where an interval is wanted if it weighs anything.
pub spec fn Tuning.reports_losses(
  self,
  progression: [Chord],
  at: Int,
  weigh: fn([Chord], Interval) -> Weight,
  tolerance: Limit,
) -> Bool {
  opaque
  0 <= at < progression.size
    and lists_losses(
      @given_up,
      @offsets,
      interval => interval.chord == at
        and interval.is_among(progression[at].notes)
        and weigh(progression, interval) > 0.0,
      tolerance,
    )
}

// The same, where an interval is wanted if it's wished for with any weight.
spec fn Tuning.accounts_for(self, wishes: [Wish], tolerance: Limit) -> Bool {
  opaque
  lists_losses(@given_up, @offsets, interval => is_wished(wishes, interval), tolerance)
}

spec fn is_wished(wishes: [Wish], interval: Interval) -> Bool {
  any wish in wishes { wish.interval == interval and wish.weight > 0.0 }
}

// Whether each rest has the drift of the chord before it, or 0 if it opens the piece.
pub spec fn rests_keep_drift(tunings: [Tuning]) -> Bool {
  every at, tuned in tunings {
    if tuned.offsets.is_empty() {
      tuned.drift == if at == 0 { 0 } else { tunings[at - 1].drift }
    }
  }
}

// Whether each chord lists just its held notes that move by more than the tolerance.
pub spec fn report_slides(tunings: [Tuning], progression: [Chord], tolerance: Limit) -> Bool {
  every at, tuned in tunings {
    before: [Cents] = if at == 0 { [] } else { tunings[at - 1].offsets }
    lists_slides(tuned.slides, progression, at, before, tuned.offsets, tolerance)
  }
}

// The same for one chord, given its held notes.
spec fn Tuning.slides_from(self, lead_in: LeadIn, tolerance: Limit) -> Bool {
  opaque
  follow_ties(@slides, lead_in.ties, lead_in.before, @offsets, tolerance)
}

// Whether the chord at index `at`, if it's struck afresh, is tuned from its own wishes and fixed
// notes alone.
// `returns _` says that a call doesn't panic, which `tuned_alike` needs to know.
pub spec fn Tuning.ignores_the_past(
  self,
  progression: [Chord],
  at: Int,
  limits: Limits,
  weigh: fn([Chord], Interval) -> Weight,
  tolerance: Limit,
) -> Bool {
  opaque
  0 <= at < progression.size
    and progression[at].fits(limits)
    and if is_struck_afresh(progression[at]) {
      intervals_in(progression, at) returns _ and {
        fixed = progression[at].fixed_offsets()
        wishes = intervals_in(progression, at)
          .map(interval => Wish { interval, weight: weigh(progression, interval) })
        tune(fixed, wishes, LeadIn.afresh(), limits, tolerance) returns _
          and self == tune(fixed, wishes, LeadIn.afresh(), limits, tolerance)
      }
    }
}

// Tunes a chord without looking ahead. `fixed` has each voice's fixed offset, if it has one.
pub fn tune(
  fixed: [Cents?],
  wishes: [Wish],
  lead_in: LeadIn,
  limits: Limits,
  tolerance: Limit,
) -> Tuning {
  proved require limits.reach().have_room_for(fixed)
  proved require every wish in wishes {
    wish.interval.lower < fixed.size and wish.interval.upper < fixed.size
  }

  proved require lead_in.suits(fixed.size)
  claim if lead_in.drift.units.abs() <= limits.max_drift.units {
    result.is_sound(fixed.size, limits)
  }

  claim keep_fixed(result.offsets, fixed)
  claim if fixed.is_empty() { result.drift == lead_in.drift }
  claim are_within_reach(result.offsets)
  claim result.slides_from(lead_in, tolerance)
  claim if wishes.all_distinct(wish => wish.interval) { result.accounts_for(wishes, tolerance) }
  claim never panics except [limits.nearest]

  terms = Terms {
    stretches: wishes.map(wish => wish.stretch()),
    anchors: anchors(lead_in.ties, lead_in.before, lead_in.hold_weight),
  }

  proposed = search_chord(fixed, terms, lead_in.drift, limits)
  settle(proposed, fixed, wishes, lead_in, limits, tolerance)
}

// Anchors each held note to the offset that it had in the chord before.
fn anchors(ties: [Tie], before: [Cents], weight: Weight) -> List<Anchor> {
  proved require every tie in ties { tie.from < before.size }
  claim result.size == ties.size and every i, hold in result {
    hold.voice == ties[i].note
      and hold.weight == weight
      and identical(hold.cents, F64(before[ties[i].from]))
  }

  claim never panics

  ties.map(tie => Anchor { voice: tie.note, cents: F64(before[tie.from]), weight })
}

// Rounds the offsets that a search proposes, and says what they give up and which held notes slide.
pub fn settle(
  proposed: [F64],
  fixed: [Cents?],
  wishes: [Wish],
  lead_in: LeadIn,
  limits: Limits,
  tolerance: Limit,
) -> Tuning {
  proved require proposed.size == fixed.size and limits.reach().have_room_for(fixed)
  proved require every wish in wishes {
    wish.interval.lower < proposed.size and wish.interval.upper < proposed.size
  }

  proved require lead_in.suits(proposed.size)
  claim if lead_in.drift.units.abs() <= limits.max_drift.units {
    result.is_sound(proposed.size, limits)
  }

  claim keep_fixed(result.offsets, fixed)
  claim if proposed.is_empty() { result.drift == lead_in.drift }
  claim are_within_reach(result.offsets)
  claim result.slides_from(lead_in, tolerance)
  claim if wishes.all_distinct(wish => wish.interval) { result.accounts_for(wishes, tolerance) }
  claim never panics except [limits.nearest]

  if proposed.is_empty() {
    return Tuning { offsets: [], drift: lead_in.drift, given_up: [] }
  }

  offsets = limits.reach().round(proposed, fixed)
  Tuning {
    offsets,
    drift: drift_of(offsets, lead_in.drift),
    given_up: compromises(wishes, offsets, tolerance),
    slides: slides_of(lead_in.ties, lead_in.before, offsets, tolerance),
  }
}

// This goes by the rounded offsets, so that it describes what the choir is really asked to sing.
fn compromises(wishes: [Wish], offsets: [Cents], tolerance: Limit) -> List<Compromise> {
  claim if wishes.all_distinct(wish => wish.interval) {
    lists_losses(result, offsets, interval => is_wished(wishes, interval), tolerance)
  }

  wishes.filter_map(Wish { interval, weight } => {
    error = offsets[interval.upper] - offsets[interval.lower] - interval.kind.pure_stretch
    is_in_tune = -tolerance <= error <= tolerance
    if weight > 0.0 and not is_in_tune { Compromise { interval, error } } else { none }
  })
}

pub fn Wish.stretch(self) -> Stretch {
  Interval { lower, upper, kind, .. } = @interval
  Stretch { lower, upper, cents: F64(kind.pure_stretch), weight: @weight }
}
