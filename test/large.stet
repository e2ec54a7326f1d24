// Plans pieces of the sizes that README.md names, and checks their limits and the time to plan
// ahead.

import choir { Chord, Limits, Note, Tuning }
import random

// Each voice holds about a third of its notes, and the rest are any in four octaves.
fn random_piece(length: Size, voices: Size) -> List<Chord> {
  var rng = random.new(1), chords = List<Chord>()
  for at in 0..length {
    notes = List.filled_by(voices, voice => {
      if at > 0 and rng.below(3) == 0 {
        return Note { ..chords[at - 1].notes[voice], is_held: true }
      }

      Note { voice: "{voice}", pitch: 36 + rng.below(48) }
    })

    chords.push(Chord { notes })
  }

  chords
}

// The lowest voice holds a pedal note through each phrase, and the others hold what they held.
fn in_phrases(chords: [Chord], length: Size) -> List<Chord> {
  List.filled_by(chords.size, at => {
    goes_on = at % length > 0
    pedal = Note { voice: "0", pitch: 36, is_held: goes_on }
    others = chords[at].notes[1..].map(note => Note { ..note, is_held: note.is_held and goes_on })
    Chord { notes: [pedal] + others }
  })
}

fn check_limits(chords: [Chord], tunings: [Tuning], limits: Limits) {
  is_within_limits = tunings.size == chords.size and every at, tuned in tunings {
    tuned.offsets.size == chords[at].notes.size
      and tuned.offsets.all(offset => offset.abs() <= limits.max_offset)
      and tuned.offsets.sum().abs() <= limits.max_drift * tuned.offsets.size
  }

  if not is_within_limits { panic("the plan breaks a limit") }
}

fn main() {
  for (length, voices) in [(Size(100_000), Size(4)), (1_000, 40)] {
    chords = random_piece(length, voices)
    limits = Limits { max_offset: 15, max_drift: 5 }
    started = Clock.monotonic()
    tunings = choir.plan(chords, limits, choir.standard_weight)
    Console.print("{length} chords of {voices} voices took {Clock.monotonic() - started}")
    check_limits(chords, tunings, limits)
  }

  for (length, phrase) in [(Size(1_000), Size(1_000)), (20_000, 10)] {
    chords = in_phrases(random_piece(length, 4), phrase)
    limits = Limits { max_offset: 4, max_drift: 1 }
    started = Clock.monotonic()
    tunings = choir.plan_ahead(chords, limits, choir.standard_weight)
    elapsed = Clock.monotonic() - started
    Console.print("{length} chords in phrases of {phrase} took {elapsed}, planned ahead")
    check_limits(chords, tunings, limits)

    pressed = tunings.count(tuned => tuned.offsets.any(offset => offset.abs() == limits.max_offset))
    if 2 * pressed <= length { panic("the limits should press on most chords") }
    if elapsed >= 5s { panic("planning ahead is too slow") }
  }
}
