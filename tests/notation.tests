// Reads chords as the tickets write them.

import choir { Cents, Chord, Note }

// Pitches go from the lowest voice up, a dash is a silent voice, ~ marks a held note, and @ gives
// a fixed offset.
pub fn chord(row: Str) -> Chord {
  var notes = List<Note>()
  for voice, word in row.words().list() {
    if word == "-" { continue }
    (sung, cents) = word.cut('@')
    fixed_offset = cents.map(text => Cents.read(text) else panic("{text} isn't an offset"))
    pitch = sung.trim_suffix("~").to_int() else panic("{word} isn't a pitch")
    notes.push(Note { voice: "{voice}", pitch, is_held: sung.ends_with("~"), fixed_offset })
  }

  Chord { notes }
}
