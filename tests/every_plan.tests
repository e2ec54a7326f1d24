// Whatever the piece, its plan keeps the limits, tells the truth and depends only on what it
// should.

import choir { Chord, Interval, Note, Tuning }
import random
import system { FakeLog }
import ./helpers { Way }
import ./model { Pair, Piece }
import ./random_pieces { any_piece, random_piece, randomly_fixed }

test "whatever the weights, a plan keeps its limits and fixed notes, and reports its losses" (
  seed: u32,
) {
  piece = any_piece(seed, [0.0, 5e-324, 1e-9, 1.0, 1e9, F64.max_value()]).planned(each(Way.all))
  tunings = piece.plan()
  expect tunings.size == piece.chords.size

  for at, tuned in tunings {
    offsets = tuned.offsets.map(F64)
    expect offsets.size == piece.chords[at].notes.size and piece.allows(at, offsets)
    expect (F64(tuned.drift) * F64(offsets.size) - offsets.sum()).abs()
      <= 0.0051 * F64(offsets.size)

    var expected = List<(Size, Size, choir.Cents?)>()
    for Pair { lower, upper, weight, error } in piece.pairs(at, offsets) {
      if weight > 0.0 and error.abs() > 1.005 {
        expected.push((lower, upper, choir.Cents.from_float(error, :half_even)))
      }
    }

    listed =
      tuned.given_up.map(lost => (lost.interval.lower, lost.interval.upper, some(lost.error)))
    expect listed.size == expected.size and expected.all(lost => listed.has(lost))
  }
}

test "whatever the weights, a plan lists just the held notes that move" (seed: u32) {
  piece = any_piece(seed, [0.0, 5e-324, 1.0, 5.0, 1e9]).planned(each(Way.all))
  tunings = piece.plan()
  for at, tuned in tunings {
    var expected = List<choir.Slide>()
    for i, note in piece.chords[at].notes {
      if not note.is_held { continue }
      for j, sung in piece.chords[at - 1].notes {
        cents = tuned.offsets[i] - tunings[at - 1].offsets[j]
        if sung.voice == note.voice and cents.abs() > 1 {
          expected.push(choir.Slide { note: i, cents })
        }
      }
    }

    expect tuned.slides == expected
  }
}

test "a chord's tuning doesn't depend on the chords after it" (seed: u32) {
  piece = any_piece(seed, [0.0, 1.0, 2.0, 5.0])
  count = each(1, 2, 7, 12)
  expect Piece { ..piece, chords: piece.chords[..count] }.plan() == piece.plan()[..count]
}

// Forgets which chord each loss is in, so that chords in different places can be compared.
fn unplaced(tuned: Tuning) -> Tuning {
  given_up = tuned.given_up.map(lost => {
    choir.Compromise { ..lost, interval: Interval { ..lost.interval, chord: 0 } }
  })

  Tuning { ..tuned, given_up }
}

// Each of a piece's chords is struck afresh after the first few, so one of them is a repeat.
test "a chord that holds nothing is tuned as if it opened the piece" (seed: u32) {
  piece = any_piece(seed, each([0.0, 1.0, 2.0, 5.0], [0.0, 5e-324, 1.0, 1e9]))
  before = piece.chords[..each(2, 12)] + List.filled(each(0, 1), Chord { notes: [] })
  for chord in piece.chords {
    if chord.notes.is_empty() { continue }
    fresh = Chord { notes: chord.notes.map(note => Note { ..note, is_held: false }) }
    later = Piece { ..piece, chords: before + [fresh] }.plan()[before.size]
    expect unplaced(later) == Piece { ..piece, chords: [fresh] }.plan()[0]
  }
}

// The proof of `given_up` covers every callback only because of this.
test "the callback is asked about each pair of notes exactly once" (seed: u32) {
  piece = any_piece(seed, [0.0, 1e-9, 1.0, 1e9]).planned(each(Way.all))
  var log = FakeLog.new()
  _ = with Log = edit log {
    piece.plan_with((_, interval) => {
      Log.line("{interval.chord} {interval.lower} {interval.upper}")
      piece.weights[Int(interval.kind)]
    }, 1)
  }

  var expected = List<Text>()
  for at, chord in piece.chords {
    for pair in piece.pairs(at, chord.notes.map(_ => 0.0)) {
      expected.push("{at} {pair.lower} {pair.upper}")
    }
  }

  expect log.lines.sorted() == expected.sorted()
}

test "a piece is tuned alike in any key" (seed: u32, semitones: i32) {
  piece = any_piece(seed, [0.0, 1.0, 2.0, 5.0]).planned(each(Way.all))
  chords = piece.chords.map(chord => Chord {
    notes: chord.notes.map(note => Note { ..note, pitch: note.pitch + semitones }),
  })

  expect Piece { ..piece, chords }.plan() == piece.plan()
}

test "the tolerance doesn't change the offsets" (seed: u32, tolerance: choir.Limit) {
  piece = Piece { ..any_piece(seed, [1.0]), hold_weight: 16.0, way: each(Way.all) }
  usual = piece.plan_with(choir.standard_weight, 1)
  other = piece.plan_with(choir.standard_weight, tolerance)
  expect other.map(tuned => tuned.offsets) == usual.map(tuned => tuned.offsets)
}

test "a phrase is tuned exactly the same alone, however much its neighbors weigh" (seed: u32) {
  piece = any_piece(seed, [0.0, 1.0, 2.0, 5.0]).planned(each(Way.all))
  outside = each(1.0, 1e300)
  for phrase in piece.phrases() {
    whole = piece.plan_with((_, interval) => {
      piece.weights[Int(interval.kind)] * if phrase.has(interval.chord) { 1.0 } else { outside }
    }, 1)

    alone = Piece { ..piece, chords: phrase.map(at => piece.chords[at]) }.plan()
    expect phrase.map(at => unplaced(whole[at])) == alone.map(unplaced)
  }
}

test "a phrase of one chord is tuned alike in both ways, to within rounding" (seed: u32) {
  piece = any_piece(seed, each([0.0, 1.0, 2.0, 5.0], [0.0, 5e-324, 1.0, 1e9]))
  chords = piece.chords.map(chord => Chord {
    notes: chord.notes.map(note => Note { ..note, is_held: false }),
  })

  by_chord = Piece { ..piece, chords }.plan()
  for at, tuned in Piece { ..piece, chords, way: :ahead }.plan() {
    for i, offset in tuned.offsets { expect (offset - by_chord[at].offsets[i]).abs() <= 0.01 }
  }
}

test "a piece is refused at the first chord whose fixed notes can't be balanced" (seed: u32) {
  unfixed = random_piece(seed, [0.0, 1.0, 2.0, 5.0]).planned(each(Way.all))
  var rng = random.new(~seed)
  chords = unfixed.chords.map(chord => randomly_fixed(edit rng, chord, unfixed.limits.max_offset))
  piece = Piece { ..unfixed, chords }
  if chords.find_where(chord => not piece.has_room_for(chord)) is some(at) {
    expect piece.plan() fails choir.InvalidNote(refusal)
      and refusal.chord == at
      and refusal.mistake == :fixed_past_max_drift
  } else {
    expect piece.plan() succeeds
  }
}
