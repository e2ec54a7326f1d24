// Plans pieces that are made to strain the search's floats, with huge limits or uneven weights.

import choir { Cents, Chord, Limits, Note }
import random

// The voices take turns to stand apart, and each then holds that note into the next chord.
fn relay(edit rng: random.Rng, voices: Size, length: Size) -> List<Chord> {
  var chords = List<Chord>()
  for at in 0..length {
    notes = List.filled_by(voices, voice => {
      if at > 0 and (voice == (at - 1) % voices or rng.below(20) == 0) {
        return Note { ..chords[at - 1].notes[voice], is_held: true }
      }

      Note { voice: "{voice}", pitch: rng.below(24) }
    })

    chords.push(Chord { notes })
  }

  chords
}

// The voice that stands apart has no weight, so it's sent as far as it takes to keep the drift.
test "however far the voices are pushed apart, a plan keeps its limits" (seed: u32) {
  var rng = random.new(seed)
  voices = Size(3 + rng.below(4))
  max_offset = Cents.units(Int.max_value() >> [0, 1, 8, 24, 40][rng.below(5)])
  max_drift = Cents(rng.below(3))
  chords = relay(edit rng, voices, 90)

  tunings = choir.plan(chords, Limits { max_offset, max_drift }, (_, interval) => {
    apart = interval.chord % voices
    if interval.lower == apart or interval.upper == apart { 0.0 } else { 1.0 }
  })

  expect tunings.size == chords.size
  for tuned in tunings {
    expect tuned.offsets.all(offset => offset.abs() <= max_offset)
    expect tuned.offsets.sum(offset => i128(offset.units)).abs() <= max_drift.units * voices
  }
}
