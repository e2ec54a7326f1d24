// Plans just intonation for an unaccompanied choir.
//
// `plan` gives each voice in each chord an offset from equal temperament. It balances pure
// intervals against keeping held notes still, and keeps the choir's drift within a bound.

pub module

import ./cost { Anchor }
import ./intervals
import ./limits as bounds
import ./score
import ./tuning { Wish, rests_keep_drift, tune }

pub type Cents = intervals.Cents
pub type IntervalClass = intervals.IntervalClass
pub type IntervalKind = intervals.IntervalKind
pub type Weight = intervals.Weight

pub type Note = score.Note
pub type Chord = score.Chord
pub type Interval = score.Interval
pub type InvalidNote = score.InvalidNote
pub type Mistake = score.Mistake

pub type Limit = bounds.Limit
pub type Limits = bounds.Limits
pub type Tuning = tuning.Tuning
pub type Compromise = tuning.Compromise

// Returns a tuning for each chord. One that has notes and holds none of them is tuned as if it
// opened the piece, and one that holds a note is tuned from the chord before it.
//
// `weigh` is asked once for each pair of notes in each chord how much it matters that they're pure.
// `hold_weight` says, on the same scale, how much it matters that a held note keeps its pitch.
// An interval with any weight is reported as given up if it's more than `tolerance` from pure.
pub fn plan(
  progression: [Chord],
  limits: Limits,
  weigh: readonly fn([Chord], Interval) -> Weight,
  hold_weight: Weight = 16.0,
  tolerance: Limit = 1,
) -> List<Tuning> fails InvalidNote {
  claim succeeds == score.is_singable(progression)
  claim if fails InvalidNote(refusal) { refusal.is_first_in(progression) }
  claim if succeeds {
    result.size == progression.size
      and every at, chord in progression { result[at].is_sound(chord.notes.size, limits) }
  }

  claim if succeeds { rests_keep_drift(result) }
  claim if succeeds {
    every at, tuned in result { tuned.reports_losses(progression, at, weigh, tolerance) }
  }

  claim if succeeds {
    every at, tuned in result {
      tuned.ignores_the_past(progression, at, limits, weigh, tolerance)
    }
  }

  claim never panics except [bounds.nearest]
  claim terminates

  score.check_singable(progression)

  var tunings = List<Tuning>()
  for at, chord in progression {
    wishes = score.intervals_in(progression, at)
      .map(interval => Wish { interval, weight: weigh(progression, interval) })
    holds = if at == 0 {
      []
    } else {
      holds_in(chord, progression[at - 1], tunings[at - 1], hold_weight)
    }

    // With nothing held, the choir returns to pitch. A rest only passes the drift on.
    returns_to_pitch = holds.is_empty() and not chord.notes.is_empty()
    drift = if returns_to_pitch { 0 } else { tunings.last()?.drift else 0 }
    tuned = tune(chord.notes.size, wishes, holds, drift, limits, tolerance)
    prove if score.is_struck_afresh(chord) { holds.is_empty() and drift == 0 }
    prove tuned.reports_losses(progression, at, weigh, tolerance)
    tunings.push(tuned)
  }

  tunings
}

// Weighs an interval by its kind alone. Unisons and octaves are 8, fifths and fourths 4, thirds and
// sixths 2, sevenths 1, and seconds and tritones 0.
pub fn standard_weight(_progression: [Chord], interval: Interval) -> Weight {
  interval.kind.standard_weight
}

// Reduces an interval by whole octaves. A falling fifth, -7, has the class of a rising fourth, 5.
pub fn interval_class(semitones: Int) -> IntervalClass {
  claim (semitones - result) % 12 == 0
  claim never panics

  intervals.interval_class(semitones)
}

// Anchors each held note to the offset that it had in the chord before.
fn holds_in(chord: Chord, before: Chord, tuned_before: Tuning, weight: Weight) -> List<Anchor> {
  proved require tuned_before.offsets.size == before.notes.size
  proved require every note in chord.notes {
    if note.is_held {
      any sung in before.notes { sung.voice == note.voice and sung.pitch == note.pitch }
    }
  }

  claim every voice, note in chord.notes {
    note.is_held == any hold in result { hold.voice == voice }
  }

  claim every hold in result {
    hold.voice < chord.notes.size and hold.weight == weight and any position, sung in before.notes {
      sung.voice == chord.notes[hold.voice].voice
        and identical(hold.cents, F64(tuned_before.offsets[position]))
    }
  }

  claim never panics

  var holds = List<Anchor>()
  for voice, note in chord.notes {
    if not note.is_held { continue }
    position = before.position_of(note) else panic("the progression was checked")
    holds.push(Anchor { voice, cents: F64(tuned_before.offsets[position]), weight })
  }

  holds
}
