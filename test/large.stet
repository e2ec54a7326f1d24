// Plans pieces of the sizes that README.md names, with fixed notes and without, and checks their
// limits and the time to plan ahead.

import choir { Cents, Chord, Limits, Note, Tuning }
import random

// Each voice holds about a third of its notes, and the rest are any in four octaves.
fn random_piece(length: Size, voices: Size) -> List<Chord> {
  var rng = random.new(1), chords = List<Chord>()
  for at in 0..length {
    notes = List.filled_by(voices, voice => {
      if at > 0 and rng.below(3) == 0 {
        return Note { ..chords[at - 1].notes[voice], is_held: true }
      }

      Note { voice: "{voice}", pitch: 36 + rng.below(48) }
    })

    chords.push(Chord { notes })
  }

  chords
}

// The lowest voice holds a pedal note through each phrase, and the others hold what they held.
fn in_phrases(chords: [Chord], length: Size) -> List<Chord> {
  List.filled_by(chords.size, at => {
    goes_on = at % length > 0
    pedal = Note { voice: "0", pitch: 36, is_held: goes_on }
    others = chords[at].notes[1..].map(note => Note { ..note, is_held: note.is_held and goes_on })
    Chord { notes: [pedal] + others }
  })
}

// Fixes one note in about half of the chords, up to 4 cents sharp or flat.
fn with_fixed_notes(chords: [Chord]) -> List<Chord> {
  var rng = random.new(2), fixed = copy chords
  for edit chord in fixed {
    if rng.below(2) == 0 { continue }
    voice = rng.below(chord.notes.size)
    chord.notes[voice].fixed_offset = Cents.units(rng.below(801) - 400)
  }

  fixed
}

fn check_limits(chords: [Chord], tunings: [Tuning], limits: Limits) {
  is_within_limits = tunings.size == chords.size and every at, tuned in tunings {
    tuned.offsets.size == chords[at].notes.size
      and tuned.offsets.all(offset => offset.abs() <= limits.max_offset)
      and tuned.offsets.sum().abs() <= limits.max_drift * tuned.offsets.size
      and every i, note in chords[at].notes {
        note.fixed_offset is none or note.fixed_offset == tuned.offsets[i]
      }
  }

  if not is_within_limits { panic("the plan breaks a limit, or moves a fixed note") }
}

fn time_chord_by_chord(title: Str, chords: [Chord]) {
  limits = Limits { max_offset: 15, max_drift: 5 }
  started = Clock.monotonic()
  tunings = choir.plan(chords, limits, choir.standard_weight)
  Console.print("{title} took {Clock.monotonic() - started}")
  check_limits(chords, tunings, limits)
}

fn time_ahead(title: Str, chords: [Chord]) {
  limits = Limits { max_offset: 4, max_drift: 1 }
  started = Clock.monotonic()
  tunings = choir.plan_ahead(chords, limits, choir.standard_weight)
  elapsed = Clock.monotonic() - started
  Console.print("{title} took {elapsed}, planned ahead")
  check_limits(chords, tunings, limits)

  pressed = tunings.count(tuned => tuned.offsets.any(offset => offset.abs() == limits.max_offset))
  if 2 * pressed <= chords.size { panic("the limits should press on most chords") }
  if elapsed >= 5s { panic("planning ahead is too slow") }
}

fn main() {
  for (length, voices) in [(Size(100_000), Size(4)), (1_000, 40)] {
    chords = random_piece(length, voices)
    title = "{length} chords of {voices} voices"
    time_chord_by_chord(title, chords)
    time_chord_by_chord("{title}, with fixed notes,", with_fixed_notes(chords))
  }

  for (length, phrase) in [(Size(1_000), Size(1_000)), (20_000, 10)] {
    chords = in_phrases(random_piece(length, 4), phrase)
    title = "{length} chords in phrases of {phrase}"
    time_ahead(title, chords)
    time_ahead("{title}, with fixed notes,", with_fixed_notes(chords))
  }
}
