// A chord progression, and what makes one singable.

part proofs/score

import ./intervals { Cents, IntervalKind, kind_between }
import ./limits { Limits }

// `voice` is the name of who sings it. `pitch` counts equal-tempered semitones, as MIDI numbers do,
// and the count may start anywhere. `is_held` says that this voice holds it over from the chord
// before. A note with a `fixed_offset` is sung exactly that far from equal temperament, in this
// chord alone. It's 0 for a pitch pipe, and 7.85 for an organ at A = 442.
pub data Note { voice: Text, pitch: Int, is_held: Bool = false, fixed_offset: Cents? = none }

// The notes may be in any order, and a voice that's silent is left out. With no notes, it's a rest.
pub data Chord { notes: List<Note> }

// Two notes that sound together. `lower` and `upper` are their positions in the chord's notes. In a
// unison, `lower` is the one that's listed first.
pub data Interval { chord: Size, lower: Size, upper: Size, kind: IntervalKind }

// A held note. `note` is its position in its chord, and `from` its position in the chord before.
pub data Tie { note: Size, from: Size }

pub type Mistake = repeated_voice | nothing_to_hold | fixed_past_max_offset | fixed_past_max_drift

// `chord` is a position in the progression, counting from 0.
pub data InvalidNote { chord: Size, voice: Text, mistake: Mistake }

InvalidNote is Shown {
  fn text(self) -> Text {
    problem = match @mistake {
      :repeated_voice => "has more than one note"
      :nothing_to_hold => "holds a note that it didn't sing in the chord before"
      :fixed_past_max_offset => "has a note that's fixed past the maximum offset"
      :fixed_past_max_drift => "has the first of the fixed notes that put the drift past its bound"
    }

    "in the chord at index {@chord}, {@voice} {problem}"
  }
}

// Whether a note's voice is listed earlier in the same chord.
spec fn is_repeated(notes: [Note], position: Int) -> Bool {
  require 0 <= position < notes.size

  any earlier in 0..position { notes[earlier].voice == notes[position].voice }
}

// Whether a note is marked as held, though its voice didn't sing it in the chord just before.
spec fn holds_nothing(progression: [Chord], at: Int, note: Note) -> Bool {
  require 0 <= at < progression.size

  note.is_held
    and not (at > 0 and any sung in progression[at - 1].notes {
      sung.voice == note.voice and sung.pitch == note.pitch
    })
}

// Whether the chord at index `at` has no repeated voice, and no note with nothing to hold.
spec fn is_singable_at(progression: [Chord], at: Int) -> Bool {
  require 0 <= at < progression.size

  notes = progression[at].notes
  every position in 0..notes.size {
    not is_repeated(notes, position) and not holds_nothing(progression, at, notes[position])
  }
}

// Whether each voice has at most one note in a chord, and only holds a note that it just sang.
pub spec fn is_singable(progression: [Chord]) -> Bool {
  every at in 0..progression.size { is_singable_at(progression, at) }
}

// Whether a note is fixed further from equal temperament than a voice may be sent.
spec fn is_fixed_too_far(note: Note, limits: Limits) -> Bool {
  note.fixed_offset is some(offset) and offset.units.abs() > limits.reach().max_offset.units
}

// Whether the limits have room for a chord's fixed notes.
pub spec fn Chord.fits(self, limits: Limits) -> Bool {
  limits.reach().have_room_for(@fixed_offsets())
}

// Whether a progression can be sung as it's written, within the limits.
pub spec fn has_plan(progression: [Chord], limits: Limits) -> Bool {
  is_singable(progression) and every chord in progression { chord.fits(limits) }
}

// The first mistake that a note makes by itself, if it makes any.
spec fn mistake_at(progression: [Chord], at: Int, position: Int, limits: Limits) -> Mistake? {
  require 0 <= at < progression.size, 0 <= position < progression[at].notes.size

  notes = progression[at].notes
  if is_repeated(notes, position) { return :repeated_voice }
  if holds_nothing(progression, at, notes[position]) { return :nothing_to_hold }
  if is_fixed_too_far(notes[position], limits) { :fixed_past_max_offset } else { none }
}

// Whether a refusal names the first chord that can't be sung, and the voice and the mistake of its
// first note that makes one. If only the drift is at fault, it names the first fixed note.
pub spec fn InvalidNote.is_first_in(self, progression: [Chord], limits: Limits) -> Bool {
  if @chord >= progression.size { return false }

  notes = progression[@chord].notes
  (every at in 0..@chord {
    is_singable_at(progression, at) and progression[at].fits(limits)
  })
    and any position, note in notes {
      note.voice == @voice
        and if @mistake == :fixed_past_max_drift {
          not progression[@chord].fits(limits)
            and notes.find_where(sung => sung.fixed_offset is not none) == position
            and every other in 0..notes.size {
              mistake_at(progression, @chord, other, limits) is none
            }
        } else {
          mistake_at(progression, @chord, position, limits) == @mistake
            and every earlier in 0..position {
              mistake_at(progression, @chord, earlier, limits) is none
            }
        }
    }
}

// Fails with the first note that isn't singable, or that's fixed where the limits have no room.
pub fn check_has_plan(progression: [Chord], limits: Limits) fails InvalidNote {
  claim succeeds == has_plan(progression, limits)
  claim if fails InvalidNote(refusal) { refusal.is_first_in(progression, limits) }

  reach = limits.reach()
  for at, chord in progression {
    for position, note in chord.notes {
      if chord.notes[..position].any(earlier => earlier.voice == note.voice) {
        fail InvalidNote { chord: at, voice: note.voice, mistake: :repeated_voice }
      }

      if note.is_held and (at == 0 or progression[at - 1].position_of(note) is none) {
        fail InvalidNote { chord: at, voice: note.voice, mistake: :nothing_to_hold }
      }

      if note.fixed_offset is some(offset)
          and not (-reach.max_offset <= offset <= reach.max_offset) {
        fail InvalidNote { chord: at, voice: note.voice, mistake: :fixed_past_max_offset }
      }
    }

    first_fixed = chord.notes.first_where(note => note.fixed_offset is not none) else continue
    if not reach.can_balance(chord.fixed_offsets()) {
      fail InvalidNote { chord: at, voice: first_fixed.voice, mistake: :fixed_past_max_drift }
    }
  }
}

internal fn Chord.fixed_offsets(self) -> List<Cents?> { @notes.map(note => note.fixed_offset) }

// Whether a chord has notes, and none of them is marked as held.
pub spec fn is_struck_afresh(chord: Chord) -> Bool {
  not chord.notes.is_empty() and every note in chord.notes { not note.is_held }
}

// Finds where the same voice sings the same pitch in this chord.
fn Chord.position_of(self, note: Note) -> Size? {
  @notes.find_where(sung => sung.voice == note.voice and sung.pitch == note.pitch)
}

// Whether `ties` has just the held notes of the chord at index `at`, in order, each with the place
// of its voice in the chord before.
pub spec fn lists_ties(ties: [Tie], progression: [Chord], at: Int) -> Bool {
  require 0 <= at < progression.size

  notes = progression[at].notes
  ties.strictly_sorted((a, b) => a.note < b.note)
    and (every position, note in notes {
      note.is_held == any tie in ties { tie.note == position }
    })
    and every tie in ties {
      at > 0
        and tie.note < notes.size
        and tie.from < progression[at - 1].notes.size
        and every position, sung in progression[at - 1].notes {
          (sung.voice == notes[tie.note].voice) == (position == tie.from)
        }
    }
}

// Lists the held notes of the chord at index `at`.
pub fn ties_in(progression: [Chord], at: Size) -> List<Tie> {
  proved require at < progression.size and is_singable(progression)
  claim lists_ties(result, progression, at)
  claim never panics

  var ties = List<Tie>()
  for position, note in progression[at].notes {
    if not note.is_held { continue }
    from = progression[at - 1].position_of(note) else panic("the progression was checked")
    ties.push(Tie { note: position, from })
  }

  ties
}

// Whether an interval is between two of these notes, the right way up and of the right kind.
pub spec fn Interval.is_among(self, notes: [Note]) -> Bool {
  if @lower >= notes.size or @upper >= notes.size { return false }

  semitones = notes[@upper].pitch - notes[@lower].pitch
  (semitones > 0 or semitones == 0 and @lower < @upper) and semitones % 12 == Int(@kind)
}

// Lists the interval between each pair of notes in the chord at index `at`.
pub fn intervals_in(progression: [Chord], at: Size) -> List<Interval> {
  require at < progression.size
  claim every interval: Interval {
    result.has(interval) == (interval.chord == at and interval.is_among(progression[at].notes))
  }

  claim result.all_distinct(interval => interval)
  claim result.strictly_sorted(is_listed_before)

  notes = progression[at].notes
  var found = List<Interval>()
  for first in 0..notes.size {
    for second in first + 1..notes.size {
      invariant lists_pairs_before(found, notes, at, first, second)
      invariant found.strictly_sorted(is_listed_before)

      is_rising = notes[first].pitch <= notes[second].pitch
      (lower, upper) = if is_rising { (first, second) } else { (second, first) }
      kind = kind_between(notes[lower].pitch, notes[upper].pitch)
      found.push(Interval { chord: at, lower, upper, kind })
    }
  }

  found
}

// Pairs are in order of the note that's listed first, and then of the other.
spec fn is_listed_before(a: Interval, b: Interval) -> Bool {
  (a_first, b_first) = (min(a.lower, a.upper), min(b.lower, b.upper))
  a_first < b_first or a_first == b_first and max(a.lower, a.upper) < max(b.lower, b.upper)
}

// Whether `found` has just the intervals of the pairs that come before (first, second), once each.
spec fn lists_pairs_before(
  found: [Interval],
  notes: [Note],
  at: Int,
  first: Int,
  second: Int,
) -> Bool {
  found.all_distinct(interval => interval) and every interval: Interval {
    (earlier, later) = (min(interval.lower, interval.upper), max(interval.lower, interval.upper))
    is_passed = earlier < first or earlier == first and later < second
    found.has(interval) == (is_passed and interval.chord == at and interval.is_among(notes))
  }
}
