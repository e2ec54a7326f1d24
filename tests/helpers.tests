// What the tests of whole plans share: a short way to write chords, plan them and read the answers.

import choir { Cents, Chord, Interval, IntervalKind, Limit, Limits, Note, Slide, Tuning, Weight }

pub const usual = Limits { max_offset: 30, max_drift: 10 }

// Reads a chord such as "48@0 - 64~". Pitches are in the order of the voices, a dash is a silent
// voice, ~ marks a held note, and @ gives a fixed offset.
pub fn chord(row: Str) -> Chord {
  var notes = List<Note>()
  for voice, word in row.words().list() {
    if word == "-" { continue }
    (sung, cents) = word.cut('@')
    fixed_offset = cents.map(text => Cents.read(text) else panic("{text} isn't an offset"))
    pitch = sung.trim_suffix("~").to_int() else panic("{word} isn't a pitch")
    notes.push(Note { voice: "{voice}", pitch, is_held: sung.ends_with("~"), fixed_offset })
  }

  Chord { notes }
}

// C, and then A minor, D minor, G and C again and again. Sung purely, each lap sinks by a comma.
pub fn comma_pump(laps: Size) -> List<Str> {
  var rows: List<Str> = ["48 55 64 72"]
  for _ in 0..laps {
    rows.extend(["45 57 64~ 72~", "50 57~ 65 74", "43 55 71 74~", "48 55~ 64 72"])
  }

  rows
}

// A test runs with both planners if it says `each(Way.all)`.
pub type Way = by_chord | ahead

pub fn Way.plan(
  self,
  chords: [Chord],
  limits: Limits,
  weigh: readonly fn([Chord], Interval) -> Weight,
  hold_weight: Weight = 16.0,
  tolerance: Limit = 1,
) -> List<Tuning> {
  match self {
    :by_chord => choir.plan(chords, limits, weigh, hold_weight, tolerance)
    :ahead => choir.plan_ahead(chords, limits, weigh, hold_weight, tolerance)
  }
}

// Plans written chords with the standard weights.
pub fn Way.sing(
  self,
  rows: [Str],
  limits: Limits = usual,
  hold_weight: Weight = 16.0,
  tolerance: Limit = 1,
) -> List<Tuning> {
  @plan(rows.map(chord), limits, choir.standard_weight, hold_weight, tolerance)
}

// Rounding may leave a plan a hundredth or two from a figure that was worked out exactly.
pub fn are_near(found: [Cents], expected: [Cents]) -> Bool {
  found.size == expected.size and every i, cents in expected { (found[i] - cents).abs() <= 0.02 }
}

pub fn offsets(tunings: [Tuning]) -> List<Cents> { tunings.flat_map(tuned => tuned.offsets) }
pub fn drifts(tunings: [Tuning]) -> List<Cents> { tunings.map(tuned => tuned.drift) }
pub fn slides(tunings: [Tuning]) -> List<List<Slide>> { tunings.map(tuned => tuned.slides) }

pub fn errors(tuned: Tuning) -> List<Cents> { tuned.given_up.map(lost => lost.error) }
pub fn kinds(tuned: Tuning) -> List<IntervalKind> { tuned.given_up.map(lost => lost.interval.kind) }
pub fn slid(tuned: Tuning) -> List<Cents> { tuned.slides.map(slide => slide.cents) }

pub fn are_pure(tunings: [Tuning]) -> Bool { tunings.all(tuned => tuned.given_up.is_empty()) }
pub fn hold_still(tunings: [Tuning]) -> Bool { tunings.all(tuned => tuned.slides.is_empty()) }
pub fn lose_nothing(tunings: [Tuning]) -> Bool { are_pure(tunings) and hold_still(tunings) }
