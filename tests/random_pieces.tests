// Draws random pieces. The recorded plans are of these, so a seed has to keep giving the same one.

import choir { Chord, Limits, Note, Weight }
import random
import ./model { Piece }

// Voices come and go, cross each other and hold about a third of their notes.
fn random_chord(edit rng: random.Rng, before: [Note]) -> Chord {
  var notes = List<Note>()
  for number in 0..6 {
    voice = "voice {number}"
    if rng.below(4) == 0 { continue }
    if rng.below(2) == 0 and before.first_where(note => note.voice == voice) is some(sung) {
      notes.push(Note { ..sung, is_held: true })
    } else {
      notes.push(Note { voice, pitch: rng.below(40) - 20 })
    }
  }

  rng.shuffle(edit notes)
  Chord { notes }
}

pub fn random_piece(seed: u32, weights: [Weight]) -> Piece {
  var rng = random.new(seed), chords: List<Chord> = [Chord { notes: [] }]
  for at in 0..12 { chords.push(random_chord(edit rng, chords[at].notes)) }

  sizes: [choir.Limit; 6] = [0, 0.01, 3.33, 10, 20, 500]
  Piece {
    chords: chords[1..],
    limits: Limits { max_offset: sizes[rng.below(6)], max_drift: sizes[rng.below(6)] },
    weights: List.filled_by(12, _ => weights[rng.below(weights.size)]),
    hold_weight: weights[rng.below(weights.size)],
  }
}

// Fixes about a quarter of a chord's notes, often at the maximum offset and never past 30 cents.
pub fn randomly_fixed(edit rng: random.Rng, chord: Chord, max_offset: choir.Limit) -> Chord {
  most = min(max_offset, 30).units
  notes = chord.notes.map(note => {
    units = [-most, 0, most, rng.below(2 * most + 1) - most][rng.below(4)]
    if rng.below(4) == 0 { Note { ..note, fixed_offset: choir.Cents.units(units) } } else { note }
  })

  Chord { notes }
}

pub fn with_fixed_notes(piece: Piece, seed: u32) -> Piece {
  var rng = random.new(seed)
  chords = piece.chords.map(chord => {
    fixed = randomly_fixed(edit rng, chord, piece.limits.max_offset)
    if piece.has_room_for(fixed) { fixed } else { chord }
  })

  Piece { ..piece, chords }
}

// A test that calls this runs on a piece with no fixed notes, and then on one with some.
pub fn any_piece(seed: u32, weights: [Weight]) -> Piece {
  piece = random_piece(seed, weights)
  if each(true, false) { piece } else { with_fixed_notes(piece, seed +% 1) }
}
