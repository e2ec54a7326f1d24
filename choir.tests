import system { FakeLog }
import ./tests/helpers { Way, are_near, are_pure, chord, comma_pump, drifts, errors, kinds }

const roomy = Limits { max_offset: 200, max_drift: 200 }
const voices: List<Text> = ["bass", "tenor", "alto", "soprano"]

// Makes a progression in which each note that a voice repeats is held.
fn tied(rows: [List<Int>]) -> List<Chord> {
  List.filled_by(rows.size, at => Chord {
    notes: List.filled_by(rows[at].size, voice => Note {
      voice: voices[voice],
      pitch: rows[at][voice],
      is_held: at > 0 and rows[at - 1].get(voice) == rows[at][voice],
    }),
  })
}

fn above_bass(tuned: Tuning) -> List<Cents> {
  tuned.offsets.map(offset => offset - tuned.offsets[0])
}

test "a major triad is pure, and centered on the given pitch" {
  tuned = plan(tied([[60, 64, 67]]), roomy, standard_weight)[0]
  expect tuned.offsets == [3.91, -9.78, 5.87] and tuned.drift == 0
}

test "seventh chords are pure, in any inversion" {
  tunings = plan(
    tied([[43, 59, 62, 65], [50, 57, 60, 65], [48, 55, 64, 71], [41, 55, 59, 62]]),
    roomy,
    standard_weight,
  )

  expect are_near(above_bass(tunings[0]), [0, -13.69, 1.96, 17.60])
  expect are_near(above_bass(tunings[1]), [0, 1.96, 17.60, 15.64])
  expect are_near(above_bass(tunings[2]), [0, 1.96, -13.69, -11.73])
  expect are_near(above_bass(tunings[3]), [0, -17.60, -31.28, -15.64])
}

test "with room to sink, held notes stay still and the choir loses a syntonic comma" {
  tunings = plan(comma_pump(1).map(chord), roomy, standard_weight)
  expect tunings[1].offsets[2..] == tunings[0].offsets[2..]
  expect are_near([tunings[4].drift], [-21.51])
}

test "the choir stops sinking at the bound" {
  tunings =
    plan(comma_pump(25).map(chord), Limits { max_offset: 50, max_drift: 10 }, standard_weight)
  expect tunings.all(tuned => tuned.drift.abs() <= 10)
  expect tunings[100].drift == -10
}

test "the hold weight decides between a held note and a pure interval" {
  // C and E are a pure third. Held under a G sharp, they leave it no pure place to be.
  chords = tied([[60, 64], [60, 64, 68]])
  firm = plan(chords, roomy, standard_weight, hold_weight: each(1e5, F64.max_value()))
  expect firm[1].offsets[..2] == firm[0].offsets[..]

  loose = plan(chords, roomy, standard_weight, hold_weight: each(0.0, 1e-300))
  expect are_near(above_bass(loose[1]), [0, 0, 0])
}

test "a held note is followed by its voice, and not by its place in the list" {
  first = Chord { notes: [Note { voice: "bass", pitch: 48 }, Note { voice: "alto", pitch: 64 }] }
  second = Chord {
    notes: [Note { voice: "alto", pitch: 64, is_held: true }, Note { voice: "tenor", pitch: 57 }],
  }

  tunings = plan([first, second], roomy, standard_weight)
  expect tunings[1].offsets[0] == tunings[0].offsets[1]
}

test "the drift carries over a rest, but not into a chord that holds nothing" {
  chords = comma_pump(1).map(chord) + tied([[], [53, 57, 60], [62]])
  tunings = plan(chords, roomy, standard_weight)
  expect tunings[5].offsets.is_empty()
  expect drifts(tunings[5..]) == [tunings[4].drift, 0, 0]
}

test "the callback can look up the progression, to weigh only the intervals above the bass" {
  tunings = plan(tied([[48, 64, 68]]), roomy, (chords, interval) => {
    if chords[interval.chord].notes[interval.lower].voice == "bass" { 1.0 } else { 0.0 }
  })

  expect above_bass(tunings[0]) == [0, -13.69, 13.69]
}

test "an empty progression has an empty plan" { expect plan([], roomy, standard_weight).is_empty() }

test "a progression that can't be sung is refused" {
  unsung = Chord { notes: [Note { voice: "alto", pitch: 60, is_held: true }] }
  expect plan([unsung], roomy, standard_weight) fails InvalidNote { mistake: :nothing_to_hold, .. }
}

test "a progression that can be sung purely gives nothing up" {
  expect are_pure(plan(comma_pump(2).map(chord), roomy, standard_weight))
}

test "an augmented triad gives up all three of its intervals" {
  expect plan(tied([[60, 64, 68]]), roomy, standard_weight)[0].given_up == [
    Compromise {
      interval: Interval { chord: 0, lower: 0, upper: 1, kind: :major_third },
      error: 13.69,
    },
    Compromise {
      interval: Interval { chord: 0, lower: 0, upper: 2, kind: :minor_sixth },
      error: -13.69,
    },
    Compromise {
      interval: Interval { chord: 0, lower: 1, upper: 2, kind: :major_third },
      error: 13.69,
    },
  ]
}

test "an interval is given up only if it has a weight, and is past the tolerance" {
  fifth = tied([[60, 67]])
  tempered = Limits { max_offset: 0, max_drift: 0 }
  expect plan(fifth, tempered, standard_weight, tolerance: 1.95)[0].given_up.size == 1
  expect plan(fifth, tempered, standard_weight, tolerance: 1.96)[0].given_up.is_empty()
  expect plan(fifth, tempered, (_, _) => 0.0)[0].given_up.is_empty()
}

test "a tolerance of 0 reports the hundredth by which a triad's pure intervals don't add up" {
  tuned = each(Way.all).sing(["48 55 64"], tolerance: 0)[0]
  expect tuned.offsets == [3.91, 5.87, -9.78]
  expect kinds(tuned) == [:major_sixth] and errors(tuned) == [-0.01]
}

test "a weight that dwarfs the others doesn't stop them from counting" {
  tunings = plan(comma_pump(1).map(chord), roomy, (_, interval) => {
    if interval.kind == :unison { 1e15 } else { interval.kind.standard_weight }
  })

  expect are_pure(tunings)
  expect are_near([tunings[4].drift], [-21.51])
}

// Under the G sharp, the held third has to widen or leave the new intervals out of tune.
test "a huge weight on octaves doesn't change how the other weights are balanced" {
  chords = tied([[60, 64], [60, 64, 68, 80]])
  huge = each(1e9, F64.max_value())
  tunings = plan(chords, roomy, (_, interval) => {
    if interval.kind == :unison { huge } else { interval.kind.standard_weight }
  })

  // The octave is pure at the standard weights too, since both G sharps are pulled alike.
  expect are_near(tunings[1].offsets, plan(chords, roomy, standard_weight)[1].offsets)
}

// An augmented triad can't be pure. With its outer voices held to a pure sixth by a heavy weight,
// the two thirds share 41.07 cents in inverse proportion to their own.
test "weights far below the heaviest keep their ratios" {
  (lower_third, upper_third, shares) = each(
    (3e-6, 1e-6, [Cents(10.27), 30.80]),
    (3e-7, 1e-7, [Cents(10.27), 30.80]),
    (1e-7, 1e-10, [Cents(0.04), 41.03]),
  )

  tuned = plan(tied([[60, 64, 68]]), roomy, (_, interval) => {
    if interval.kind == :minor_sixth {
      1.0
    } else if interval.lower == 0 {
      lower_third
    } else {
      upper_third
    }
  }, tolerance: 0.02)[0]

  expect are_near(errors(tuned), shares)
}

test "a held note that nothing pulls on stays still, however little it weighs" {
  tunings = plan(
    tied([[48, 64], [55, 64]]),
    roomy,
    (_, interval) => {
      if interval.chord == 0 { 1.0 } else { 0.0 }
    },
    hold_weight: each(5e-324, 1.0, F64.max_value()),
  )

  expect tunings[1].offsets == [0, tunings[0].offsets[1]]
}

test "the lightest hold stays still, even with forty voices to keep in place" {
  first = Chord { notes: [Note { voice: "alto", pitch: 64 }, Note { voice: "bass", pitch: 48 }] }
  second = Chord {
    notes: [Note { ..first.notes[0], is_held: true }]
      + List.filled_by(39, i => Note { voice: "{i}", pitch: 55 }),
  }

  tunings = plan([first, second], roomy, standard_weight, hold_weight: 5e-324)
  expect tunings[1].offsets[0] == tunings[0].offsets[0]
}

test "nor does it creep, however often those voices come and go" {
  pedal = Note { voice: "alto", pitch: 64 }
  solo = Chord { notes: [Note { ..pedal, is_held: true }] }
  tutti = Chord { notes: solo.notes + List.filled_by(39, i => Note { voice: "{i}", pitch: 48 }) }
  chords =
    [Chord { notes: [pedal] }] + List.filled_by(40, at => if at % 2 == 0 { tutti } else { solo })

  tunings = plan(chords, roomy, standard_weight, hold_weight: 5e-324)
  expect tunings.last()?.offsets == [0]
  expect tunings.all(tuned => tuned.offsets[0] == 0)
}

test "a weight is finite, and 0 or more" {
  expect Weight.of(each(-1e-300, F64.infinity(), 0.0 / 0.0)) is none
}

test "with no bound to speak of, chords are still pure many octaves from where they began" {
  most = Cents.units(Int.max_value())
  tunings =
    plan(comma_pump(500).map(chord), Limits { max_offset: most, max_drift: most }, standard_weight)
  expect are_pure(tunings)
  expect tunings[2000].drift < -10_000
}

// The tenor joins the bass and the alto by turns. The voice that's left out is a second away, which
// has no weight, so it offsets the drift of the other two. It then holds that note, and they swap.
test "with no maximum offset to speak of, offsets that double with each chord still get a plan" {
  chords = tied([[60, 64, 67]]) + List.filled_by(70, at => Chord {
    notes: [
      Note { voice: "bass", pitch: 62, is_held: at % 2 == 1 },
      Note { voice: "tenor", pitch: if at % 2 == 1 { 62 } else { 64 }, is_held: at == 0 },
      Note { voice: "alto", pitch: 64, is_held: at % 2 == 0 and at > 0 },
    ],
  })

  limits = Limits { max_offset: Cents.units(Int.max_value()), max_drift: 0 }
  expect plan(chords, limits, standard_weight).all(tuned => tuned.offsets.sum() == 0)
}

test "forty voices sing a pure triad" {
  notes =
    List.filled_by(40, i => Note { voice: "{i}", pitch: 36 + 12 * (i % 4) + [0, 4, 7][i % 3] })
  tuned = plan([Chord { notes }], Limits { max_offset: 20, max_drift: 0 }, standard_weight)[0]
  expect are_near(above_bass(tuned), List.filled_by(40, i => [Cents(0), -13.69, 1.96][i % 3]))
  expect tuned.offsets.sum() == 0
}

// The search pins the lowest voice of each cluster 5 cents flat, and later has to let every one go.
test "however many voices meet the maximum offset too soon, they all come back from it" {
  cluster = [49, 59, 61, 62, 62]
  count = 5 * each(1, 2, 8)
  notes = List.filled_by(count, i => Note { voice: "{i}", pitch: cluster[i % 5] })
  tunings = plan([Chord { notes }], Limits { max_offset: 5, max_drift: 0 }, (_, interval) => {
    if interval.lower / 5 == interval.upper / 5 { interval.kind.standard_weight } else { 0.0 }
  })

  expect tunings[0].offsets == List.filled_by(count, i => [Cents(-3.60), -3.92, -2.48, 5, 5][i % 5])
}

test "the callback is asked once for each pair, and sees the progression as it was given" {
  chords = tied([[48, 64, 67], [45, 64]])
  var log = FakeLog.new()
  _ = with Log = edit log {
    plan(chords, roomy, (seen, interval) => {
      Log.line("{interval.chord} {interval.lower} {interval.upper} {seen == chords}")
      1.0
    })
  }

  expect log.lines == ["0 0 1 true", "0 0 2 true", "0 1 2 true", "1 0 1 true"]
}

test "any notes, limits and weights get a plan" (
  rows: List<[Int; 4]>,
  limits: Limits,
  weights: [Weight; 12],
  hold_weight: Weight,
) {
  chords = tied(rows.map(row => copy row[..]))
  tunings = plan(chords, limits, (_, interval) => weights[Int(interval.kind)], hold_weight)
  ahead = plan_ahead(chords, limits, (_, interval) => weights[Int(interval.kind)], hold_weight)
  expect tunings.size == rows.size and ahead.size == rows.size
}

// Each voice's exact offset is halfway between two hundredths here, and so may their mean be.
test "rounding doesn't make the choir creep while a duet repeats its interval" {
  held = tied(List.filled(500, [60, 60 + each(0..12)]))
  chords = each(held, List.filled(500, held[0]))
  tunings = plan(chords, roomy, (_, _) => 1.0, hold_weight: each(0.0, 16.0))
  expect tunings.all(tuned => tuned.drift == 0)
}

// The maximum offset pushes the triad off center. Weightless holds pass on that drift, and no more.
test "nor does it creep back, once the choir has drifted" {
  triad: List<Int> = [60, 64, 67]
  chords = tied([triad] + List.filled(50, [60, 60 + each(0..12)]))
  tunings = plan(chords, Limits { ..roomy, max_offset: 9.5 }, standard_weight, hold_weight: 0.0)
  expect tunings[0].drift > 0 and tunings.all(tuned => tuned.drift == tunings[0].drift)
}

// Up a fifth, down a minor third and down a major third is no comma, but 1.96 - 15.64 + 13.69
// isn't 0.
test "the rounded table of pure intervals can move the choir by a hundredth a lap" {
  lap: List<List<Int>> = [[60, 67], [64, 67], [64, 72], [60, 72]]
  tunings = plan(tied(List.filled(101, lap).flat_map(rows => rows)), roomy, standard_weight)
  expect tunings[400].drift == 1
}

test "a solo's drift is its own offset, and doesn't pass to a chord that holds nothing" {
  triad = tied([[48, 55, 64]])[0]
  solo = Chord { notes: [Note { ..triad.notes[2], is_held: true }] }
  tunings = plan([triad, solo, triad, solo, triad], roomy, standard_weight)
  expect drifts(tunings) == [0, -9.78, 0, -9.78, 0]
}

test "a voice with no weighted interval is sent as far as it takes to keep the drift" {
  chords = tied([[60, 64, 67], [62, 64, 64]])
  tunings = plan(chords, Limits { max_offset: 50, max_drift: 0 }, standard_weight)
  expect tunings[1].offsets == [19.56, -9.78, -9.78] and tunings[1].given_up.is_empty()
}

test interval_class {
  19 => 7
  -7 => 5
}
