// Judged by the model, a random piece is tuned as well as it can be.

import choir { Tuning, Weight }
import random
import ./helpers { Way }
import ./model { Piece, Place }
import ./random_pieces { any_piece }

test "no voice, and no pair of voices, would do better a cent or a tenth away" (seed: u32) {
  nudge = each(1.0, 0.1)
  piece = any_piece(seed, [0.0, 1.0, 2.0, 5.0])
  tunings = piece.plan()
  for at, tuned in tunings {
    offsets = tuned.offsets.map(F64)
    cost = piece.cost(tunings, at, offsets)

    // The position past the last voice stands for nobody.
    for raised in 0..=offsets.size {
      for lowered in 0..=offsets.size {
        var nudged = copy offsets
        if raised < offsets.size { nudged[raised] += nudge }
        if lowered < offsets.size { nudged[lowered] -= nudge }
        if piece.allows(at, nudged) { expect piece.cost(tunings, at, nudged) >= cost - 1e-6 }
      }
    }
  }
}

// Moving a whole group leaves its huge weights as they were, so only the others judge that move.
test "voices that huge weights join are placed as well as the other weights allow" (seed: u32) {
  huge = each(1e6, 1e9, 1e300)
  piece = any_piece(seed, [0.0, 1.0, 2.0, 5.0])
  var rng = random.new(~seed)
  is_huge = List.filled_by(12, _ => rng.below(6) == 0)
  heavy = Piece { ..piece, weights: is_huge.map(is_chosen => if is_chosen { huge } else { 0.0 }) }
  light = Piece {
    ..piece,
    weights: List.filled_by(12, kind => if is_huge[kind] { 0.0 } else { piece.weights[kind] }),
  }

  tunings = Piece {
    ..piece,
    weights: List.filled_by(12, kind => heavy.weights[kind] + light.weights[kind]),
  }.plan()

  for at, tuned in tunings {
    offsets = tuned.offsets.map(F64)
    cost = light.cost(tunings, at, offsets)

    // The empty group stands for nobody.
    groups = heavy.groups(at) + [List<Int>()]
    for raised in groups {
      for lowered in groups {
        var nudged = copy offsets
        for voice in raised { nudged[voice] += 1.0 / F64(raised.size) }
        for voice in lowered { nudged[voice] -= 1.0 / F64(lowered.size) }
        if piece.allows(at, nudged) { expect light.cost(tunings, at, nudged) >= cost - 1e-6 }
      }
    }
  }
}

test "planned ahead, no voice or pair of voices would do better for its phrase" (seed: u32) {
  nudge: choir.Cents = each(1, 0.1)
  piece = any_piece(seed, [0.0, 1.0, 2.0, 5.0]).planned(:ahead)
  tunings = piece.plan()
  for phrase in piece.phrases() {
    for at in phrase {
      // Only this chord's cost and the next one's can change. The empty choice stands for nobody.
      near = phrase.filter(other => other == at or other == at + 1)
      cost = piece.phrase_cost(tunings, near)
      choices = piece.places([at]).map(place => List.filled(1, place)) + [List<Place>()]
      for raised in choices {
        for lowered in choices {
          moved = piece.nudged(tunings, raised, lowered, nudge) else continue
          expect piece.phrase_cost(moved, near) >= cost - 1e-6
        }
      }
    }
  }
}

fn Piece.map_weights(self, change: fn(Weight) -> Weight) -> Piece {
  Piece {
    ..self,
    weights: @weights.map(weight => change(weight)),
    hold_weight: change(@hold_weight),
  }
}

// Moving a whole set that the heavier weights join leaves those as they were, so only the lighter
// ones judge that move.
test "beside huge weights of two sizes, the lighter weights are balanced as they ask" (seed: u32) {
  (heavy, huge) = each((1e3, 1e9), (1e6, 1e9), (1e150, 1e300))
  piece = any_piece(seed, [0.0, 1.0, 1.0, 2.0, 4.0, 8.0, 16.0, heavy, huge]).planned(each(Way.all))
  tunings = piece.plan()

  // The chords that are tuned together.
  phrases = piece.phrases()
  alone = phrases.flat_map(phrase => phrase.map(at => List.filled(1, at)))
  for least in [heavy, huge] {
    heavier = piece.map_weights(weight => if weight >= least { weight } else { 0.0 })
    lighter = piece.map_weights(weight => if weight < least { weight } else { 0.0 })
    for chords in if piece.way == :ahead { phrases } else { alone } {
      // A set can't leave a heavy hold to a chord that's already tuned.
      is_tied_down = heavier.hold_weight > 0.0 and piece.way == :by_chord
      sets = heavier.joined(chords).filter(set => {
        not (is_tied_down and set.any(((at, i)) => piece.chords[at].notes[i].is_held))
      })

      cost = lighter.phrase_cost(tunings, chords)
      for set in sets {
        for nudge in [choir.Cents(0.2), -0.2] {
          moved = piece.nudged(tunings, set, [], nudge) else continue
          expect lighter.phrase_cost(moved, chords) >= cost * (1.0 - 1e-12) - 1e-6
        }
      }
    }
  }
}

fn squared_offsets(tunings: [Tuning]) -> F64 {
  tunings.sum(tuned => tuned.offsets.sum(offset => F64(offset).powi(2)))
}

// Moving a whole set costs nothing, whatever the weights.
test "planned ahead, no tuning that's as cheap is nearer to equal temperament" (seed: u32) {
  piece =
    any_piece(seed, each([0.0, 0.0, 1.0, 2.0, 5.0], [0.0, 0.0, 5e-324, 1.0, 1e9])).planned(:ahead)
  tunings = piece.plan()
  for phrase in piece.phrases() {
    sets = piece.joined(phrase) + [List<Place>()]
    for raised in sets {
      for lowered in sets {
        moved = piece.nudged(tunings, raised, lowered, 0.1) else continue
        expect squared_offsets(moved) >= squared_offsets(tunings) - 1e-6
      }
    }
  }
}

// Rounding puts each miss out by up to 0.02 cents, and the package's table of intervals by 0.005 in
// each plan. So the root of the cost is out by at most 0.03 times the root of the weights' total.
test "no phrase costs more planned ahead than chord by chord, apart from rounding" (seed: u32) {
  piece = any_piece(seed, each([0.0, 1.0, 2.0, 5.0, 100.0], [0.0, 1e-9, 1e-4, 1.0, 1e9]))
  (by_chord, ahead) = (piece.plan(), piece.planned(:ahead).plan())
  for phrase in piece.phrases() {
    weight = phrase.sum(at => {
      piece.pairs(at, ahead[at].offsets.map(F64)).sum(pair => pair.weight)
        + piece.hold_weight * F64(piece.chords[at].notes.count(note => note.is_held))
    })

    expect piece.phrase_cost(ahead, phrase).sqrt()
      <= piece.phrase_cost(by_chord, phrase).sqrt() + 0.03 * weight.sqrt()
  }
}
