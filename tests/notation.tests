// Reads chords as the tickets write them.

import choir { Chord, Note }

// Pitches go from the lowest voice up, a dash is a silent voice, and ~ marks a held note.
pub fn chord(row: Str) -> Chord {
  var notes = List<Note>()
  for voice, word in row.words().list() {
    if word == "-" { continue }
    pitch = word.trim_suffix("~").to_int() else panic("{word} isn't a pitch")
    notes.push(Note { voice: "{voice}", pitch, is_held: word.ends_with("~") })
  }

  Chord { notes }
}
