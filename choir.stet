// Plans just intonation for an unaccompanied choir.
//
// `plan` gives each voice in each chord an offset from equal temperament. It balances pure
// intervals against keeping held notes still, and keeps the choir's drift within a bound.
// `plan_ahead` does the same for a whole phrase at a time.

pub module

import ./intervals
import ./limits as bounds
import ./phrase_cost { Demand, are_well_formed }
import ./phrases
import ./score
import ./slides
import ./tuning { LeadIn, Wish, report_slides, rests_keep_drift, settle, tune }

pub type Cents = intervals.Cents
pub type IntervalClass = intervals.IntervalClass
pub type IntervalKind = intervals.IntervalKind
pub type Weight = intervals.Weight

pub type Note = score.Note
pub type Chord = score.Chord
pub type Interval = score.Interval
pub type InvalidNote = score.InvalidNote
pub type Mistake = score.Mistake

pub type Limit = bounds.Limit
pub type Limits = bounds.Limits
pub type Tuning = tuning.Tuning
pub type Compromise = tuning.Compromise
pub type Slide = slides.Slide

// Returns a tuning for each chord. One that has notes and holds none of them is tuned as if it
// opened the piece, and one that holds a note is tuned from the chord before it. A fixed note
// is sung at exactly its offset, and is refused if the limits have no room for it.
//
// `weigh` is asked once for each pair of notes in each chord how much it matters that they're pure.
// `hold_weight` says, on the same scale, how much it matters that a held note keeps its pitch.
// An interval with any weight is reported as given up if it's more than `tolerance` from pure, and
// a held note as a slide if it moves by more than that.
pub fn plan(
  progression: [Chord],
  limits: Limits,
  weigh: readonly fn([Chord], Interval) -> Weight,
  hold_weight: Weight = 16.0,
  tolerance: Limit = 1,
) -> List<Tuning> fails InvalidNote {
  claim succeeds == score.has_plan(progression, limits)
  claim if fails InvalidNote(refusal) { refusal.is_first_in(progression, limits) }
  claim if succeeds {
    result.size == progression.size
      and every at, chord in progression { result[at].is_sound(chord.notes.size, limits) }
  }

  claim if succeeds {
    every at, chord in progression { result[at].meets_fixed_notes(chord) }
  }

  claim if succeeds { rests_keep_drift(result) }
  claim if succeeds { report_slides(result, progression, tolerance) }
  claim if succeeds {
    every at, tuned in result { tuned.reports_losses(progression, at, weigh, tolerance) }
  }

  claim if succeeds {
    every at, tuned in result {
      tuned.ignores_the_past(progression, at, limits, weigh, tolerance)
    }
  }

  claim never panics except [bounds.nearest]
  claim terminates

  score.check_has_plan(progression, limits)

  var tunings = List<Tuning>()
  for at, chord in progression {
    wishes = wishes_in(progression, at, weigh)
    lead_in = LeadIn(progression, tunings, hold_weight)
    tuned = tune(chord.fixed_offsets(), wishes, lead_in, limits, tolerance)
    prove tuned.is_sound(chord.notes.size, limits)
    prove tuned.reports_losses(progression, at, weigh, tolerance)
    prove tuned.ignores_the_past(progression, at, limits, weigh, tolerance)
    tunings.push(tuned)
  }

  tunings
}

// Is like `plan`, but tunes the chords of each phrase together, so that an early chord can make
// room for a later one. A phrase begins at each chord that has notes and holds none of them, and
// goes on through each chord that holds a note.
//
// Of a phrase's cheapest tunings within the limits, it takes the one nearest to equal temperament.
pub fn plan_ahead(
  progression: [Chord],
  limits: Limits,
  weigh: readonly fn([Chord], Interval) -> Weight,
  hold_weight: Weight = 16.0,
  tolerance: Limit = 1,
) -> List<Tuning> fails InvalidNote {
  claim succeeds == score.has_plan(progression, limits)
  claim if fails InvalidNote(refusal) { refusal.is_first_in(progression, limits) }
  claim if succeeds {
    result.size == progression.size
      and every at, chord in progression { result[at].is_sound(chord.notes.size, limits) }
  }

  claim if succeeds {
    every at, chord in progression { result[at].meets_fixed_notes(chord) }
  }

  claim if succeeds { rests_keep_drift(result) }
  claim if succeeds { report_slides(result, progression, tolerance) }
  claim if succeeds {
    every at, tuned in result { tuned.reports_losses(progression, at, weigh, tolerance) }
  }

  claim never panics except [bounds.nearest]
  claim terminates

  score.check_has_plan(progression, limits)

  wishes = List.filled_by(progression.size, at => wishes_in(progression, at, weigh))
  proposals = phrases.propose(demands_of(progression, wishes), limits, hold_weight)

  var tunings = List<Tuning>()
  for at, chord in progression {
    lead_in = LeadIn(progression, tunings, hold_weight)
    tuned = settle(proposals[at], chord.fixed_offsets(), wishes[at], lead_in, limits, tolerance)
    prove tuned.reports_losses(progression, at, weigh, tolerance)
    tunings.push(tuned)
  }

  tunings
}

// Weighs an interval by its kind alone. Unisons and octaves are 8, fifths and fourths 4, thirds and
// sixths 2, sevenths 1, and seconds and tritones 0.
pub fn standard_weight(_progression: [Chord], interval: Interval) -> Weight {
  interval.kind.standard_weight
}

// Reduces an interval by whole octaves. A falling fifth, -7, has the class of a rising fourth, 5.
pub fn interval_class(semitones: Int) -> IntervalClass {
  claim (semitones - result) % 12 == 0
  claim never panics

  intervals.interval_class(semitones)
}

fn wishes_in(
  progression: [Chord],
  at: Size,
  weigh: readonly fn([Chord], Interval) -> Weight,
) -> List<Wish> {
  require at < progression.size
  claim every wish in result { wish.interval.is_among(progression[at].notes) }
  claim result.all_distinct(wish => wish.interval)

  score.intervals_in(progression, at)
    .map(interval => Wish { interval, weight: weigh(progression, interval) })
}

fn demands_of(progression: [Chord], wishes: [List<Wish>]) -> List<Demand> {
  proved require score.is_singable(progression) and wishes.size == progression.size
  proved require every at, chord in progression {
    every wish in wishes[at] { wish.interval.is_among(chord.notes) }
  }

  claim result.size == progression.size and are_well_formed(result)
  claim every at, chord in progression { result[at].voices() == chord.notes.size }
  claim never panics

  List.filled_by(progression.size, at => Demand {
    fixed: progression[at].fixed_offsets(),
    stretches: wishes[at].map(wish => wish.stretch()),
    ties: score.ties_in(progression, at),
  })
}
