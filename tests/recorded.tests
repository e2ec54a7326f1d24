// Compares plans with those that were recorded, so that no change retunes a piece unnoticed.

import choir { Weight }
import codec
import sha256
import ./helpers { offsets }
import ./model { Piece }
import ./random_pieces { random_piece, with_fixed_notes }

// These have weights that span up to a million to one, and half of them have fixed notes.
fn recorded_piece(seed: u32) -> Piece {
  weights: [Weight] = if seed % 2 == 0 { [0.0, 1.0, 2.0, 5.0] } else { [0.0, 1.0, 16.0, 1e3, 1e6] }
  piece = random_piece(seed, weights)
  if seed % 4 < 2 { piece } else { with_fixed_notes(piece, seed + 1) }
}

test "chord by chord, pieces get exactly the plans that were recorded" {
  var printed = ""
  for seed in 0..400 { printed.add("{recorded_piece(u32(seed)).plan()}") }
  expect codec.hex(sha256.sha256(printed))[..16] == "2694a078cee58ca8"
}

// Each line has one piece's offsets, in hundredths of a cent.
const planned_ahead: [u8] = embed "planned_ahead.txt"

test "planned ahead, pieces get the offsets that were recorded, to a hundredth of a cent" {
  text = planned_ahead.utf8_lossy()
  for seed, line in text.lines() {
    recorded = line.words().map(word => word.to_int() else panic("{word} isn't a number"))
    found = offsets(recorded_piece(u32(seed)).planned(:ahead).plan())
    expect found.size == recorded.size
    for i, offset in found { expect (offset.units - recorded[i]).abs() <= 1 }
  }
}
