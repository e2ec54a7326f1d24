// Finds the held notes that a plan moves.

import ./intervals { Cents }
import ./limits { Limit, are_within_reach }
import ./score { Chord, Tie }

// `note` is a held note's position in its chord. `cents` is how much sharper it's sung than in the
// chord before, and is negative if it goes flat.
pub data Slide { note: Size, cents: Cents }

// Whether `slides` has just the held notes of the chord at index `at` that are past the tolerance
// from the same voice's offset in the chord before, in order and with how far they really moved.
pub spec fn lists_slides(
  slides: [Slide],
  progression: [Chord],
  at: Int,
  before: [Cents],
  offsets: [Cents],
  tolerance: Limit,
) -> Bool {
  opaque
  if at <= 0 or at >= progression.size { return slides.is_empty() }

  (notes, sung) = (progression[at].notes, progression[at - 1].notes)
  offsets.size == notes.size
    and before.size == sung.size
    and slides.strictly_sorted((a, b) => a.note < b.note)
    and (every slide in slides { slide.note < notes.size and notes[slide.note].is_held })
    and every position, note in notes {
      every from, earlier in sung {
        if note.is_held and earlier.voice == note.voice {
          moved = offsets[position].units - before[from].units
          (moved.abs() > tolerance.units) == (any slide in slides { slide.note == position })
            and every slide in slides {
              if slide.note == position { slide.cents.units == moved }
            }
        }
      }
    }
}

// The same, given the chord's held notes.
pub spec fn follow_ties(
  slides: [Slide],
  ties: [Tie],
  before: [Cents],
  offsets: [Cents],
  tolerance: Limit,
) -> Bool {
  (every tie in ties { tie.from < before.size and tie.note < offsets.size })
    and (if ties.strictly_sorted((a, b) => a.note < b.note) {
      slides.strictly_sorted((a, b) => a.note < b.note)
    })
    and (every slide in slides {
      slide.cents.units.abs() > tolerance.units and any tie in ties {
        slide.note == tie.note
          and slide.cents.units == offsets[tie.note].units - before[tie.from].units
      }
    })
    and every tie in ties {
      if (offsets[tie.note].units - before[tie.from].units).abs() > tolerance.units {
        any slide in slides { slide.note == tie.note }
      }
    }
}

// This goes by the rounded offsets, so that it describes what the choir is really asked to sing.
pub fn slides_of(ties: [Tie], before: [Cents], offsets: [Cents], tolerance: Limit) -> List<Slide> {
  proved require every tie in ties { tie.from < before.size and tie.note < offsets.size }
  proved require are_within_reach(before) and are_within_reach(offsets)
  claim follow_ties(result, ties, before, offsets, tolerance)
  claim never panics

  ties.filter_map(Tie { note, from } => {
    cents = offsets[note] - before[from]
    if -tolerance <= cents <= tolerance { none } else { Slide { note, cents } }
  })
}
