// Plans a progression that sinks by a comma each time round if it's sung purely, first with room to
// sink and then without.

import choir { Chord, Limits, Note, Tuning }

const voices = ["bass", "tenor", "alto", "soprano"]
const names = ["C", "Am", "Dm", "G", "C"]

const pitches = [
  [48, 55, 64, 72],
  [45, 57, 64, 72],
  [50, 57, 65, 74],
  [43, 55, 71, 74],
  [48, 55, 64, 72],
]

// A voice holds any note that it has in two chords running.
fn chord_at(at: Size) -> Chord {
  var notes = List<Note>()
  for part, pitch in pitches[at] {
    notes.push(Note {
      voice: voices[part],
      pitch,
      is_held: at > 0 and pitches[at - 1][part] == pitch,
    })
  }

  Chord { notes }
}

fn print_chord(name: Str, chord: Chord, tuned: Tuning) {
  var line = name.pad_end(3)
  for i, note in chord.notes {
    line.add("{tuned.offsets[i]}".pad_start(8) + if note.is_held { "~" } else { " " })
  }

  Console.print(line + "{tuned.drift}".pad_start(8))
  for lost in tuned.given_up {
    pair = "{chord.notes[lost.interval.lower].voice} and {chord.notes[lost.interval.upper].voice}"
    side = if lost.error > 0 { "wide" } else { "narrow" }
    Console.print(
      "     {pair}: {lost.interval.kind.name.replace("_", " ")}, {lost.error.abs()} {side}"
    )
  }
}

fn main() {
  progression = List.filled_by(pitches.size, chord_at)
  Console.print("Offsets are in cents from equal temperament, and ~ marks a held note.")

  bounds: List<choir.Limit> = [30, 15]
  for max_drift in bounds {
    Console.print("\nWith the drift kept within {max_drift}:")
    Console.print("       bass    tenor     alto  soprano    drift")
    tunings = choir.plan(progression, Limits { max_offset: 40, max_drift }, choir.standard_weight)
    for at, tuned in tunings { print_chord(names[at], progression[at], tuned) }
  }
}
