// Plans pieces of the sizes that README.md names, and checks their limits.

import choir { Chord, Limits, Note }
import random

// Each voice holds about a third of its notes, and the rest are any in four octaves.
fn random_piece(length: Size, voices: Size) -> List<Chord> {
  var rng = random.new(1), chords = List<Chord>()
  for at in 0..length {
    notes = List.filled_by(voices, voice => {
      if at > 0 and rng.below(3) == 0 {
        return Note { ..chords[at - 1].notes[voice], is_held: true }
      }

      Note { voice: "{voice}", pitch: 36 + rng.below(48) }
    })

    chords.push(Chord { notes })
  }

  chords
}

fn main() {
  for (length, voices) in [(Size(100_000), Size(4)), (1_000, 40)] {
    chords = random_piece(length, voices)
    started = Clock.monotonic()
    tunings = choir.plan(chords, Limits { max_offset: 15, max_drift: 5 }, choir.standard_weight)
    Console.print("{length} chords of {voices} voices took {Clock.monotonic() - started}")

    is_within_limits = tunings.all(
      tuned => tuned.offsets.size == voices
        and tuned.offsets.all(offset => offset.abs() <= 15)
        and tuned.offsets.sum().abs() <= choir.Cents(5) * voices
    )
    if tunings.size != length or not is_within_limits { panic("the plan breaks a limit") }
  }
}
