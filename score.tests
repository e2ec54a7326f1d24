const usual = Limits { max_offset: 30, max_drift: 10 }

fn sung(voice: Str, pitch: Int) -> Note { Note { voice, pitch } }
fn held(voice: Str, pitch: Int) -> Note { Note { voice, pitch, is_held: true } }

test "voices may enter, drop out and change places in the list" {
  expect check_has_plan(
    [
      Chord { notes: [sung("bass", 48), sung("alto", 64)] },
      Chord { notes: [held("alto", 64), sung("tenor", 57)] },
      Chord { notes: [] },
    ],
    usual,
  ) succeeds
}

test "a voice can't have two notes in a chord" {
  chord = Chord { notes: [sung("alto", 60), sung("bass", 48), sung("alto", 64)] }
  expect check_has_plan([chord], usual) fails InvalidNote {
    chord: 0,
    voice: "alto",
    mistake: :repeated_voice,
  }
}

test "a refusal names the first mistake, in whichever chord it is" {
  at = each(0..3)
  good = List.filled(at, Chord { notes: [sung("bass", 48), sung("alto", 60)] })
  twice = [sung("alto", 60), sung("alto", 64)]
  unsung = [held("tenor", 55)]
  twice_first = Chord { notes: twice[..] + unsung[..] }
  unsung_first = Chord { notes: unsung[..] + twice[..] }

  expect check_has_plan(good + [twice_first, unsung_first], usual) fails InvalidNote(refusal)
    and refusal == InvalidNote { chord: at, voice: "alto", mistake: :repeated_voice }
  expect check_has_plan(good + [unsung_first, twice_first], usual) fails InvalidNote(refusal)
    and refusal == InvalidNote { chord: at, voice: "tenor", mistake: :nothing_to_hold }
}

test "a repeated voice that also has nothing to hold is reported as a repeated voice" {
  chord = Chord { notes: [sung("alto", 60), held("alto", 64)] }
  expect check_has_plan([chord], usual) fails InvalidNote { mistake: :repeated_voice, .. }
}

test "nothing is held into the first chord" {
  expect check_has_plan([Chord { notes: [held("alto", 60)] }], usual) fails InvalidNote {
    chord: 0,
    voice: "alto",
    mistake: :nothing_to_hold,
  }
}

test "a held note is the same pitch, in the same voice, in the chord just before" {
  first = Chord { notes: [sung("alto", 60)] }
  between = Chord { notes: [each(sung("alto", 62), sung("alto", 72), sung("bass", 60))] }
  expect check_has_plan(
    [first, between, Chord { notes: [held("alto", 60)] }],
    usual,
  ) fails InvalidNote { chord: 2, voice: "alto", mistake: :nothing_to_hold }
}

test "a refusal says where the mistake is" {
  refusal = InvalidNote { chord: 3, voice: "alto", mistake: :repeated_voice }
  expect "{refusal}" == "in the chord at index 3, alto has more than one note"
  expect "{InvalidNote { ..refusal, mistake: :nothing_to_hold }}"
    == "in the chord at index 3, alto holds a note that it didn't sing in the chord before"
  expect "{InvalidNote { ..refusal, mistake: :fixed_past_max_offset }}"
    == "in the chord at index 3, alto has a note that's fixed past the maximum offset"
  expect "{InvalidNote { ..refusal, mistake: :fixed_past_max_drift }}"
    == "in the chord at index 3, alto has the first of the fixed notes that put the drift past its bound"
}

test "intervals are measured upward, however the notes are listed" {
  chord = Chord { notes: [sung("alto", 64), sung("bass", 48), sung("tenor", 64)] }
  expect intervals_in([Chord { notes: [] }, chord], 1) == [
    Interval { chord: 1, lower: 1, upper: 0, kind: :major_third },
    Interval { chord: 1, lower: 0, upper: 2, kind: :unison },
    Interval { chord: 1, lower: 1, upper: 2, kind: :major_third },
  ]
}
