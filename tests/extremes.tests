// Plans pieces that are made to strain the search's floats, with huge limits or uneven weights.

import choir { Cents, Chord, Limits, Note, Weight }
import random
import ./helpers { Way, chord, lose_nothing, usual }

// The voices take turns to stand apart, and each then holds that note into the next chord.
fn relay(edit rng: random.Rng, voices: Size, length: Size) -> List<Chord> {
  var chords = List<Chord>()
  for at in 0..length {
    notes = List.filled_by(voices, voice => {
      if at > 0 and (voice == (at - 1) % voices or rng.below(20) == 0) {
        return Note { ..chords[at - 1].notes[voice], is_held: true }
      }

      Note { voice: "{voice}", pitch: rng.below(24) }
    })

    chords.push(Chord { notes })
  }

  chords
}

// The voice that stands apart has no weight, so it's sent as far as it takes to keep the drift.
test "however far the voices are pushed apart, a plan keeps its limits" (seed: u32) {
  var rng = random.new(seed)
  voices = Size(3 + rng.below(4))
  max_offset = Cents.units(Int.max_value() >> [0, 1, 8, 24, 40][rng.below(5)])
  max_drift = Cents(rng.below(3))
  chords = relay(edit rng, voices, 90)

  tunings = each(Way.all).plan(chords, Limits { max_offset, max_drift }, (_, interval) => {
    apart = interval.chord % voices
    if interval.lower == apart or interval.upper == apart { 0.0 } else { 1.0 }
  })

  expect tunings.size == chords.size
  for tuned in tunings {
    expect tuned.offsets.all(offset => offset.abs() <= max_offset)
    expect tuned.offsets.sum(offset => i128(offset.units)).abs() <= max_drift.units * voices
  }
}

fn uneven_weight(edit rng: random.Rng) -> Weight { [5e-324, 1e-6, 1e-4, 1.0, 1e9][rng.below(5)] }

// Each voice is weighed against just one before it, and only the first holds its note, so no two
// wishes conflict. The last voice has no weight at all, and can take up any drift.
test "wishes that can all be met are met exactly, however uneven their weights" (seed: u32) {
  var rng = random.new(seed)
  voices = Size(3 + rng.below(38))
  reach = [1, 3, voices][rng.below(3)]
  partners = List.filled_by(voices, voice => max(voice - 1 - rng.below(reach), 0))
  weights = List.filled_by(voices, _ => uneven_weight(edit rng))

  // The pitches rise, so an interval's upper voice is the later one.
  notes = List.filled_by(voices, voice => {
    Note { voice: "{voice}", pitch: 12 * voice + rng.below(12), is_held: voice == 0 }
  })

  opening = Chord { notes: [Note { ..notes[0], is_held: false }] }
  limits = Limits { max_offset: 100_000, max_drift: each(0, 100_000) }
  tuned = choir.plan(
    [opening, Chord { notes }],
    limits,
    (_, interval) => {
      is_weighed = interval.upper < voices - 1 and interval.lower == partners[interval.upper]
      if is_weighed { weights[interval.upper] } else { 0.0 }
    },
    hold_weight: uneven_weight(edit rng),
    tolerance: 0,
  )[1]

  expect tuned.offsets[0] == 0 and tuned.given_up.is_empty()
}

// The more voices there are, the larger the search's rounding errors are against the tie-break.
test "a huge choir's first chord is centered, even with a huge weight on octaves" {
  notes = List.filled_by(10 * each(6..=10), i => {
    Note { voice: "{i}", pitch: 36 + 12 * (i % 4) + [0, 4, 7][i % 3] }
  })

  tunings = each(Way.all)
    .plan([Chord { notes }], Limits { max_offset: 50, max_drift: 50 }, (_, interval) => {
      if interval.kind == :unison { 1e9 } else { interval.kind.standard_weight }
    })

  expect tunings[0].drift == 0
}

// Each duet's upper note is held as the next one's lower note, so each is a fifth's 1.96 sharper.
test "a thousand chords stay pure and centered, however light or heavy their weights" {
  chords = List.filled_by(1000, at => {
    (lower, upper) = (7 * at, 7 * at + 7)
    held = if at == 0 { "{lower}" } else { "{lower}~" }
    chord(if at % 2 == 0 { "{held} {upper}" } else { "{upper} {held}" })
  })

  first_weight = each(1.0, 1e300)
  tunings = choir.plan_ahead(
    chords,
    Limits { max_offset: 2000, max_drift: 2000 },
    (_, interval) => if interval.chord == 0 { first_weight } else { 1.0 },
    hold_weight: each(5e-324, 16.0, F64.max_value()),
    tolerance: 0,
  )

  expect lose_nothing(tunings)
  expect tunings[0].offsets == [-980, -978.04] and tunings[999].offsets == [980, 978.04]
}

test "a duet that holds its interval doesn't move, even where each offset is a tie to round" {
  upper = 60 + each(0..12)
  chords = [chord("60 {upper}")] + List.filled(500, chord("60~ {upper}~"))
  limits = Limits { max_offset: 30, max_drift: each(0, 10) }
  tunings = choir.plan_ahead(chords, limits, (_, _) => 1.0, each(0.0, 16.0), tolerance: 0)
  expect tunings.all(tuned => tuned.drift == 0 and tuned.slides.is_empty())
}

// Each voice is weighed against just the one below it, so nothing stops them following the bass.
test "forty voices follow a fixed note exactly, however far off it is and however light they are" {
  offset: Cents = each(7.85, -101.27, 199, 1200, -1_000_000)
  weight = each(1.0, 0.01, 5e-324)
  notes = List.filled_by(40, voice => {
    Note {
      voice: "{voice}",
      pitch: 12 * voice,
      fixed_offset: if voice == 0 { offset } else { none },
    }
  })

  limits = Limits { max_offset: 2_000_000, max_drift: 2_000_000 }
  tunings = each(Way.all).plan([Chord { notes }], limits, (_, interval) => {
    if interval.upper != interval.lower + 1 {
      0.0
    } else if interval.upper == 39 {
      1.0
    } else {
      weight
    }
  })

  expect tunings[0].offsets == List.filled(40, offset)
}

test "a thousand chords prepare for an organ at their end, however light or heavy the hold" {
  chords = [chord("48 55")] + List.filled(998, chord("48~ 55~")) + [chord("48~@7.85 55~")]
  hold_weight = each(5e-324, 16.0, F64.max_value())
  tunings = choir.plan_ahead(chords, usual, choir.standard_weight, hold_weight)
  expect tunings.all(tuned => tuned.offsets == [7.85, 9.81])
}

test "any fixed offsets, limits and weights get an exact plan or a refusal" (
  rows: List<[Cents?; 3]>,
  limits: Limits,
  weights: [Weight; 12],
  hold_weight: Weight,
) {
  chords = List.filled_by(rows.size, at => Chord {
    notes: List.filled_by(3, voice => Note {
      voice: "{voice}",
      pitch: if voice == 0 { 48 } else { 48 + voice * at },
      is_held: voice == 0 and at > 0,
      fixed_offset: rows[at][voice],
    }),
  })

  tunings = each(Way.all).plan(
    chords,
    limits,
    (_, interval) => weights[Int(interval.kind)],
    hold_weight,
  ) catch refusal {
    expect refusal.mistake is :fixed_past_max_offset | :fixed_past_max_drift
    return
  }

  for at, row in rows {
    expect every voice, given in row { given is none or given == tunings[at].offsets[voice] }
  }
}
