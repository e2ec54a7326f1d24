// Plans long phrases ahead, and checks their offsets and how long they take. test/long_phrases.sh
// builds and runs this.

import choir { Cents, Chord, Limits, Note, Slide, Tuning, Weight }
import random

// A row has a chord's pitches. A voice holds any note that it has in two chords running.
type Piece {
  rows: List<List<Int>>,
  limits: Limits,
  fixed: List<FixedNote> = [],
  weights: Weights = :standard,
  hold_weight: Weight = 16.0,
}

type Weights = standard | equal
type FixedNote { at: Size, voice: Size, offset: Cents }

fn within(max_drift: choir.Limit) -> Limits { Limits { max_offset: 30, max_drift } }

fn Piece.chords(self) -> List<Chord> {
  var chords = List.filled_by(@rows.size, at => Chord {
    notes: List.filled_by(@rows[at].size, voice => Note {
      voice: "{voice}",
      pitch: @rows[at][voice],
      is_held: at > 0 and @rows[at - 1][voice] == @rows[at][voice],
    }),
  })

  for FixedNote { at, voice, offset } in @fixed { chords[at].notes[voice].fixed_offset = offset }
  chords
}

fn Piece.starting_at(self, offset: Cents) -> Piece {
  Piece { ..self, fixed: [FixedNote { at: 0, voice: 0, offset }] }
}

fn Piece.plan(self) -> (List<Tuning>, Duration) {
  chords = @chords()
  started = Clock.monotonic()
  tunings = choir.plan_ahead(
    chords,
    @limits,
    (_, interval) => if @weights == :equal { 1.0 } else { interval.kind.standard_weight },
    @hold_weight,
  )

  (tunings, Clock.monotonic() - started)
}

// A busy machine can only add time, so a piece that seems slow gets this many tries.
const tries = 3

fn Piece.plan_in(self, title: Str, allowed: Duration) -> List<Tuning> {
  for _ in 0..tries {
    (tunings, elapsed) = @plan()
    Console.print("{title} took {elapsed}")
    if elapsed < allowed { return tunings }
  }

  panic("planning ahead is too slow")
}

// A figure may be a hundredth or two out by rounding.
fn check_begins(tuned: Tuning, expected: [Cents], tolerance: Cents = 0.02) {
  is_near = every voice, cents in expected { (tuned.offsets[voice] - cents).abs() <= tolerance }
  if is_near { return }
  Console.print("{tuned.offsets} should begin with {expected}")
  panic("a chord has the wrong offsets")
}

fn times_over(row: [Int], count: Size) -> List<Int> {
  List.filled_by(row.size * count, voice => row[voice % row.size])
}

fn check_no_drift() {
  (first, held) = ([48, 57, 65, 72], [52, 55, 64, 72])
  rows = [times_over(first, 6)] + List.filled(999, times_over(held, 6))
  wide = Piece { rows, limits: within(0) }.plan_in("24 voices with no drift", 5s)
  check_begins(wide[0], [4.40, -11.37, 2.39, 4.58])
  check_begins(wide[999], [-7.33, 8.31, -7.33, 6.35])

  long_rows = [times_over(first, 1)] + List.filled(19_999, times_over(held, 1))
  long = Piece { rows: long_rows, limits: within(0) }.plan_in("20,000 chords with no drift", 2s)
  check_begins(long[0], [4.39, -11.66, 2.26, 5.00])
  check_begins(long[1], [-7.12, 8.42, -7.12, 5.83])
  check_begins(long[19_999], [-7.33, 8.31, -7.33, 6.35])
}

// C, A minor, D minor and G. Sung purely, each lap sinks by a comma.
const comma_pump = [[48, 55, 64, 72], [45, 57, 64, 72], [50, 57, 65, 74], [43, 55, 71, 74]]

fn check_fixed_first_note() {
  laps = List.filled_by(20_001, at => times_over(comma_pump[at % 4], 1))
  sinking = Piece { rows: laps, limits: within(5) }.starting_at(0).plan_in("A sinking phrase", 2s)
  check_begins(sinking[0], [0, 3.90, -9.29, 2.64])
  check_begins(sinking[20_000], [-1.94, -0.66, -15.46, -1.94])

  triad = Piece { rows: List.filled(20_000, [48, 55, 64]), limits: within(0) }
  held = triad.starting_at(7.85).plan_in("A held triad", 2s)
  check_begins(held[0], [7.85, 4.44, -12.29])
  check_begins(held[1], [5.84, 5.31, -11.15])
  check_begins(held[19_999], [3.91, 5.87, -9.78])
  slides = [Slide { note: 0, cents: -2.01 }, Slide { note: 2, cents: 1.14 }]
  if held.flat_map(tuned => tuned.slides) != slides or held[1].slides != slides {
    panic("only the outer voices should slide, and only in the second chord")
  }

  tutti: List<Int> = [
    48, 52, 52, 60, 52, 60, 72, 72, 72, 76, 67, 79, 64, 60, 67, 76, 67, 55, 60, 52, 55, 72, 60, 60,
  ]

  rows = List.filled(1_000, tutti)
  wide = Piece { rows, limits: within(0) }.starting_at(0).plan_in("A held tutti", 5s)
  check_begins(wide[0], [0, -9.85, -9.85, 3.52])
  check_begins(wide[999], [3.50, -10.18, -10.18, 3.50])

  if [sinking, held, wide].map(tunings => tunings[0].offsets[0]) != [0, 7.85, 0] {
    panic("a fixed offset should be exact")
  }
}

// `recorded` has the lowest four offsets of some chords, and the other voices double those.
fn check_forty_voices(
  max_offset: choir.Limit,
  weights: Weights,
  hold_weight: Weight,
  recorded: [(Int, [Cents; 4])],
) {
  rows = List.filled_by(1_000, at => times_over(comma_pump[at / 50 % 4], 10))
  piece = Piece { rows, limits: Limits { max_offset, max_drift: 1 }, weights, hold_weight }
  tunings = piece.plan_in("Forty voices with {weights} weights and a hold of {hold_weight}", 15s)
  keeps_limits = tunings.all(tuned => {
    tuned.offsets.all(offset => offset.abs() <= max_offset) and tuned.offsets.sum().abs() <= 40
  })

  if not keeps_limits { panic("the plan breaks a limit") }
  for (at, offsets) in recorded {
    check_begins(tunings[at], List.filled_by(40, voice => offsets[voice % 4]), tolerance: 0.01)
  }
}

fn check_tight_limits() {
  check_forty_voices(4, :standard, 1e6, [
    (0, [1.56, 2.91, -4, 3.52]),
    (99, [-2.30, -2.17, -3.52, 4]),
    (149, [-3.20, -2.14, 4, -0.19]),
    (500, [-3.21, -2.18, 4, -0.87]),
    (999, [1.93, 1.93, -4, 0.22]),
  ])

  check_forty_voices(2, :equal, 16.0, [
    (0, [2, 2, -2, 2]),
    (99, [-2, -2, -2, 2]),
    (500, [-2, -2, 2, -2]),
    (999, [2, 2, -2, 2]),
  ])

  check_forty_voices(2, :equal, 1e6, [
    (0, [2, 2, -2, 2]),
    (149, [-2, -2, 2, 0.32]),
    (500, [-2, -2, 2, 0.08]),
    (999, [2, 2, -2, 0.58]),
  ])
}

// Voices a triad in C major.
fn random_triad(edit rng: random.Rng) -> List<Int> {
  scale = [0, 2, 4, 5, 7, 9, 11]
  root = rng.below(7)
  [43, 52, 60, 67].map(lowest => {
    lowest + (scale[(root + 2 * rng.below(3)) % 7] - lowest).floor_mod(12)
  })
}

// Goes round a few triads in one phrase. Each is sung `usual` times, or in some pieces anything
// from once to the end. Unlike random notes, that has many chords meet their limits alike.
fn random_rows(edit rng: random.Rng, length: Size, usual: Size = 1) -> List<List<Int>> {
  loop {
    triads = List.filled_by(2 + rng.below(3), _ => random_triad(edit rng))
    is_one_phrase = every at, triad in triads {
      any voice, pitch in triad { triads[(at + 1) % triads.size][voice] == pitch }
    }

    if not is_one_phrase { continue }
    repeats: List<Size> = if rng.below(3) == 0 { [1, 3, 50, length] } else { [usual] }
    lap = triads.flat_map(triad => List.filled(repeats[rng.below(repeats.size)], triad))
    return List.filled_by(length, at => lap[at % lap.size])
  }
}

// The two pieces of each pair are timed in turn, and twice each, in case the machine is busy.
fn check_about_as_long(title: Str, draw: fn(edit random.Rng) -> (Piece, Piece)) {
  var rng = random.new(1), before = 0s, after = 0s
  for _ in 0..100 {
    (plain, changed) = draw(edit rng)
    before += min(plain.plan().1, plain.plan().1)
    after += min(changed.plan().1, changed.plan().1)
  }

  Console.print("Random phrases took {after} with {title}, and {before} without")
  if after > before * 3 { panic("the two should take about as long") }
}

fn check_any_chords_with_no_drift() {
  check_about_as_long("a drift bound of 0", (edit rng) => {
    rows = random_rows(edit rng, 2_000)
    (Piece { rows, limits: within(0.01) }, Piece { rows, limits: within(0) })
  })
}

// Fixes up to three notes, at either end of the piece or anywhere between.
fn Piece.randomly_fixed(self, edit rng: random.Rng) -> Piece {
  fixed = List.filled_by(1 + rng.below(3), _ => FixedNote {
    at: [0, @rows.size - 1, rng.below(@rows.size)][rng.below(3)],
    voice: rng.below(@rows[0].size),
    offset: min([Cents(0), 7.85][rng.below(2)], @limits.max_offset),
  })

  Piece { ..self, fixed }
}

fn random_drift(edit rng: random.Rng) -> choir.Limit { Cents.units(max(rng.below(1_100) - 99, 0)) }

fn check_any_fixed_notes() {
  check_about_as_long("fixed notes", (edit rng) => {
    piece = Piece { rows: random_rows(edit rng, 2_000), limits: within(random_drift(edit rng)) }
    (piece, piece.randomly_fixed(edit rng))
  })
}

// A phrase is solved just once if no limit presses on it, so that's the measure of any other
// limits.
fn Piece.check_no_stall(self) {
  roomy = Piece { ..self, limits: Limits { max_offset: 1_000_000, max_drift: 1_000_000 } }
  for _ in 0..tries {
    (once, elapsed) = (roomy.plan().1, @plan().1)
    if elapsed < once * 50 { return }
    Console.print("A phrase took {elapsed}, and {once} with room to spare")
  }

  panic("planning ahead has stalled")
}

fn check_no_fixed_note_stalls() {
  var rng = random.new(2)
  for _ in 0..500 {
    piece = Piece { rows: random_rows(edit rng, 2_000), limits: within(random_drift(edit rng)) }
    piece.randomly_fixed(edit rng).check_no_stall()
  }
}

fn check_no_tight_limit_stalls() {
  var rng = random.new(3)
  for _ in 0..100 {
    sections = Size(1 + rng.below(4))
    piece = Piece {
      rows: random_rows(edit rng, 1_000, usual: 50).map(row => times_over(row, sections)),
      limits: Limits { max_offset: Cents(rng.below(7)), max_drift: Cents(rng.below(4)) },
      weights: Weights.all[rng.below(2)],
      hold_weight: [1e-3, 16.0, 1e3, 1e6, 1e300][rng.below(5)],
    }

    piece.check_no_stall()
  }
}

fn main() {
  check_no_drift()
  check_fixed_first_note()
  check_tight_limits()
  check_any_chords_with_no_drift()
  check_any_fixed_notes()
  check_no_fixed_note_stalls()
  check_no_tight_limit_stalls()
}
