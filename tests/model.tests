// Judges plans for random progressions by a model that shares no code with the package.

import choir { Chord, Interval, Limits, Note, Tuning, Weight }
import codec
import random
import sha256
import system { FakeLog }
import ./helpers { Way }

const ratios = [
  1.0,
  16.0 / 15.0,
  9.0 / 8.0,
  6.0 / 5.0,
  5.0 / 4.0,
  4.0 / 3.0,
  45.0 / 32.0,
  3.0 / 2.0,
  8.0 / 5.0,
  5.0 / 3.0,
  9.0 / 5.0,
  15.0 / 8.0,
]

// There's a weight for each number of semitones within an octave.
data Piece {
  chords: List<Chord>,
  limits: Limits,
  weights: List<Weight>,
  hold_weight: Weight,
  way: Way = :by_chord,
}

// Voices come and go, cross each other and hold about a third of their notes.
fn random_chord(edit rng: random.Rng, before: [Note]) -> Chord {
  var notes = List<Note>()
  for number in 0..6 {
    voice = "voice {number}"
    if rng.below(4) == 0 { continue }
    if rng.below(2) == 0 and before.first_where(note => note.voice == voice) is some(sung) {
      notes.push(Note { ..sung, is_held: true })
    } else {
      notes.push(Note { voice, pitch: rng.below(40) - 20 })
    }
  }

  rng.shuffle(edit notes)
  Chord { notes }
}

fn random_piece(seed: u32, weights: [Weight]) -> Piece {
  var rng = random.new(seed), chords: List<Chord> = [Chord { notes: [] }]
  for at in 0..12 { chords.push(random_chord(edit rng, chords[at].notes)) }

  sizes: [choir.Limit; 6] = [0, 0.01, 3.33, 10, 20, 500]
  Piece {
    chords: chords[1..],
    limits: Limits { max_offset: sizes[rng.below(6)], max_drift: sizes[rng.below(6)] },
    weights: List.filled_by(12, _ => weights[rng.below(weights.size)]),
    hold_weight: weights[rng.below(weights.size)],
  }
}

// Fixes about a quarter of a chord's notes, often at the maximum offset and never past 30 cents.
fn randomly_fixed(edit rng: random.Rng, chord: Chord, max_offset: choir.Limit) -> Chord {
  most = min(max_offset, 30).units
  notes = chord.notes.map(note => {
    units = [-most, 0, most, rng.below(2 * most + 1) - most][rng.below(4)]
    if rng.below(4) == 0 { Note { ..note, fixed_offset: choir.Cents.units(units) } } else { note }
  })

  Chord { notes }
}

// Whether the drift is within its bound once the free notes cancel all they can of the fixed ones.
fn Piece.has_room_for(self, chord: Chord) -> Bool {
  fixed = chord.notes.filter_map(note => note.fixed_offset)
  spare = @limits.max_offset * (chord.notes.size - fixed.size)
  least_total = max(fixed.sum().abs() - spare, 0)
  least_total <= @limits.max_drift * chord.notes.size
}

// A test that calls this runs on a piece with no fixed notes, and then on one with some.
fn any_piece(seed: u32, weights: [Weight]) -> Piece {
  piece = random_piece(seed, weights)
  if each(true, false) { piece } else { piece.with_fixed_notes(seed +% 1) }
}

fn Piece.with_fixed_notes(self, seed: u32) -> Piece {
  var rng = random.new(seed)
  chords = @chords.map(chord => {
    fixed = randomly_fixed(edit rng, chord, @limits.max_offset)
    if @has_room_for(fixed) { fixed } else { chord }
  })

  Piece { ..self, chords }
}

fn Piece.plan(self) -> List<Tuning> { @plan_with((_, interval) => @weights[Int(interval.kind)], 1) }

fn Piece.plan_with(
  self,
  weigh: readonly fn([Chord], Interval) -> Weight,
  tolerance: choir.Limit,
) -> List<Tuning> {
  @way.plan(@chords, @limits, weigh, @hold_weight, tolerance)
}

fn Piece.planned(take self, way: Way) -> Piece { Piece { ..self, way } }

fn Piece.allows(self, at: Size, offsets: [F64]) -> Bool {
  offsets.all(cents => cents.abs() <= F64(@limits.max_offset) + 1e-9)
    and offsets.sum().abs() <= F64(@limits.max_drift) * F64(offsets.size) + 1e-9
    and every i, note in @chords[at].notes {
      note.fixed_offset is none or note.fixed_offset.map(F64) == offsets[i]
    }
}

// `error` is how many cents wider than pure two notes are.
data Pair { lower: Size, upper: Size, weight: F64, error: F64 }

fn Piece.pairs(self, at: Size, offsets: [F64]) -> List<Pair> {
  var pairs = List<Pair>()
  for lower, low in @chords[at].notes {
    for upper, high in @chords[at].notes {
      if (low.pitch, lower) >= (high.pitch, upper) { continue }
      semitones = (high.pitch - low.pitch) % 12
      sung = 100.0 * F64(semitones) + offsets[upper] - offsets[lower]
      error = sung - 1200.0 * ratios[semitones].log2()
      pairs.push(Pair { lower, upper, weight: @weights[semitones], error })
    }
  }

  pairs
}

// What it would cost to sing one chord with these offsets, after the plan's earlier chords.
fn Piece.cost(self, tunings: [Tuning], at: Size, offsets: [F64]) -> F64 {
  var total = @pairs(at, offsets).sum(pair => pair.weight * pair.error * pair.error)
  for i, note in @chords[at].notes {
    if not note.is_held { continue }
    for j, sung in @chords[at - 1].notes {
      slide = offsets[i] - F64(tunings[at - 1].offsets[j])
      if sung.voice == note.voice { total += @hold_weight * slide * slide }
    }
  }

  total
}

test "no voice, and no pair of voices, would do better a cent or a tenth away" (seed: u32) {
  nudge = each(1.0, 0.1)
  piece = any_piece(seed, [0.0, 1.0, 2.0, 5.0])
  tunings = piece.plan()
  for at, tuned in tunings {
    offsets = tuned.offsets.map(F64)
    cost = piece.cost(tunings, at, offsets)

    // The position past the last voice stands for nobody.
    for raised in 0..=offsets.size {
      for lowered in 0..=offsets.size {
        var nudged = copy offsets
        if raised < offsets.size { nudged[raised] += nudge }
        if lowered < offsets.size { nudged[lowered] -= nudge }
        if piece.allows(at, nudged) { expect piece.cost(tunings, at, nudged) >= cost - 1e-6 }
      }
    }
  }
}

// Returns the groups of voices that a chord's weighted intervals join together.
fn Piece.groups(self, at: Size) -> List<List<Int>> {
  voices = List.filled_by(@chords[at].notes.size, voice => voice)
  var labels = copy voices
  for Pair { lower, upper, weight, .. } in @pairs(at, voices.map(_ => 0.0)) {
    (kept, merged) = (labels[lower], labels[upper])
    if weight > 0.0 {
      labels = labels.map(label => if label == merged { kept } else { label })
    }
  }

  voices
    .map(label => voices.filter(voice => labels[voice] == label))
    .filter(group => group.size > 0)
}

// Moving a whole group leaves its huge weights as they were, so only the others judge that move.
test "voices that huge weights join are placed as well as the other weights allow" (seed: u32) {
  huge = each(1e6, 1e9, 1e300)
  piece = any_piece(seed, [0.0, 1.0, 2.0, 5.0])
  var rng = random.new(~seed)
  is_huge = List.filled_by(12, _ => rng.below(6) == 0)
  heavy = Piece { ..piece, weights: is_huge.map(is_chosen => if is_chosen { huge } else { 0.0 }) }
  light = Piece {
    ..piece,
    weights: List.filled_by(12, kind => if is_huge[kind] { 0.0 } else { piece.weights[kind] }),
  }

  tunings = Piece {
    ..piece,
    weights: List.filled_by(12, kind => heavy.weights[kind] + light.weights[kind]),
  }.plan()

  for at, tuned in tunings {
    offsets = tuned.offsets.map(F64)
    cost = light.cost(tunings, at, offsets)

    // The empty group stands for nobody.
    groups = heavy.groups(at) + [List<Int>()]
    for raised in groups {
      for lowered in groups {
        var nudged = copy offsets
        for voice in raised { nudged[voice] += 1.0 / F64(raised.size) }
        for voice in lowered { nudged[voice] -= 1.0 / F64(lowered.size) }
        if piece.allows(at, nudged) { expect light.cost(tunings, at, nudged) >= cost - 1e-6 }
      }
    }
  }
}

test "whatever the weights, a plan keeps its limits and fixed notes, and reports its losses" (
  seed: u32,
) {
  piece = any_piece(seed, [0.0, 5e-324, 1e-9, 1.0, 1e9, F64.max_value()]).planned(each(Way.all))
  tunings = piece.plan()
  expect tunings.size == piece.chords.size

  for at, tuned in tunings {
    offsets = tuned.offsets.map(F64)
    expect offsets.size == piece.chords[at].notes.size and piece.allows(at, offsets)
    expect (F64(tuned.drift) * F64(offsets.size) - offsets.sum()).abs()
      <= 0.0051 * F64(offsets.size)

    var expected = List<(Size, Size, choir.Cents?)>()
    for Pair { lower, upper, weight, error } in piece.pairs(at, offsets) {
      if weight > 0.0 and error.abs() > 1.005 {
        expected.push((lower, upper, choir.Cents.from_float(error, :half_even)))
      }
    }

    listed =
      tuned.given_up.map(lost => (lost.interval.lower, lost.interval.upper, some(lost.error)))
    expect listed.size == expected.size and expected.all(lost => listed.has(lost))
  }
}

test "whatever the weights, a plan lists just the held notes that move" (seed: u32) {
  piece = any_piece(seed, [0.0, 5e-324, 1.0, 5.0, 1e9]).planned(each(Way.all))
  tunings = piece.plan()
  for at, tuned in tunings {
    var expected = List<choir.Slide>()
    for i, note in piece.chords[at].notes {
      if not note.is_held { continue }
      for j, sung in piece.chords[at - 1].notes {
        cents = tuned.offsets[i] - tunings[at - 1].offsets[j]
        if sung.voice == note.voice and cents.abs() > 1 {
          expected.push(choir.Slide { note: i, cents })
        }
      }
    }

    expect tuned.slides == expected
  }
}

test "a chord's tuning doesn't depend on the chords after it" (seed: u32) {
  piece = any_piece(seed, [0.0, 1.0, 2.0, 5.0])
  count = each(1, 2, 7, 12)
  expect Piece { ..piece, chords: piece.chords[..count] }.plan() == piece.plan()[..count]
}

// Forgets which chord each loss is in, so that chords in different places can be compared.
fn unplaced(tuned: Tuning) -> Tuning {
  given_up = tuned.given_up.map(lost => {
    choir.Compromise { ..lost, interval: Interval { ..lost.interval, chord: 0 } }
  })

  Tuning { ..tuned, given_up }
}

// Each of a piece's chords is struck afresh after the first few, so one of them is a repeat.
test "a chord that holds nothing is tuned as if it opened the piece" (seed: u32) {
  piece = any_piece(seed, each([0.0, 1.0, 2.0, 5.0], [0.0, 5e-324, 1.0, 1e9]))
  before = piece.chords[..each(2, 12)] + List.filled(each(0, 1), Chord { notes: [] })
  for chord in piece.chords {
    if chord.notes.is_empty() { continue }
    fresh = Chord { notes: chord.notes.map(note => Note { ..note, is_held: false }) }
    later = Piece { ..piece, chords: before + [fresh] }.plan()[before.size]
    expect unplaced(later) == Piece { ..piece, chords: [fresh] }.plan()[0]
  }
}

// The proof of `given_up` covers every callback only because of this.
test "the callback is asked about each pair of notes exactly once" (seed: u32) {
  piece = any_piece(seed, [0.0, 1e-9, 1.0, 1e9]).planned(each(Way.all))
  var log = FakeLog.new()
  _ = with Log = edit log {
    piece.plan_with((_, interval) => {
      Log.line("{interval.chord} {interval.lower} {interval.upper}")
      piece.weights[Int(interval.kind)]
    }, 1)
  }

  var expected = List<Text>()
  for at, chord in piece.chords {
    for pair in piece.pairs(at, chord.notes.map(_ => 0.0)) {
      expected.push("{at} {pair.lower} {pair.upper}")
    }
  }

  expect log.lines.sorted() == expected.sorted()
}

test "a piece is tuned alike in any key" (seed: u32, semitones: i32) {
  piece = any_piece(seed, [0.0, 1.0, 2.0, 5.0]).planned(each(Way.all))
  chords = piece.chords.map(chord => Chord {
    notes: chord.notes.map(note => Note { ..note, pitch: note.pitch + semitones }),
  })

  expect Piece { ..piece, chords }.plan() == piece.plan()
}

test "the tolerance doesn't change the offsets" (seed: u32, tolerance: choir.Limit) {
  piece = Piece { ..any_piece(seed, [1.0]), hold_weight: 16.0, way: each(Way.all) }
  usual = piece.plan_with(choir.standard_weight, 1)
  other = piece.plan_with(choir.standard_weight, tolerance)
  expect other.map(tuned => tuned.offsets) == usual.map(tuned => tuned.offsets)
}

// Returns the positions of each phrase's chords.
fn Piece.phrases(self) -> List<List<Size>> {
  var phrases = List<List<Size>>()
  for at, chord in @chords {
    if chord.notes.any(note => note.is_held) {
      phrases[phrases.size - 1].push(at)
    } else if not chord.notes.is_empty() {
      phrases.push([at])
    }
  }

  phrases
}

fn Piece.phrase_cost(self, tunings: [Tuning], phrase: [Size]) -> F64 {
  phrase.sum(at => @cost(tunings, at, tunings[at].offsets.map(F64)))
}

// A note is given by the positions of its chord, and of itself in that chord.
type Place = (Size, Size)

fn Piece.places(self, phrase: [Size]) -> List<Place> {
  phrase.flat_map(at => List.filled_by(@chords[at].notes.size, i => (at, Size(i))))
}

// Raises some notes and lowers others, if the limits and the fixed notes allow it.
fn Piece.nudged(
  self,
  tunings: [Tuning],
  raised: [Place],
  lowered: [Place],
  nudge: choir.Cents,
) -> List<Tuning>? {
  var moved = copy tunings
  for (at, i) in raised { moved[at].offsets[i] += nudge }
  for (at, i) in lowered { moved[at].offsets[i] -= nudge }
  is_allowed = every at, tuned in moved { @allows(at, tuned.offsets.map(F64)) }
  if is_allowed { moved } else { none }
}

test "planned ahead, no voice or pair of voices would do better for its phrase" (seed: u32) {
  nudge: choir.Cents = each(1, 0.1)
  piece = any_piece(seed, [0.0, 1.0, 2.0, 5.0]).planned(:ahead)
  tunings = piece.plan()
  for phrase in piece.phrases() {
    for at in phrase {
      // Only this chord's cost and the next one's can change. The empty choice stands for nobody.
      near = phrase.filter(other => other == at or other == at + 1)
      cost = piece.phrase_cost(tunings, near)
      choices = piece.places([at]).map(place => List.filled(1, place)) + [List<Place>()]
      for raised in choices {
        for lowered in choices {
          moved = piece.nudged(tunings, raised, lowered, nudge) else continue
          expect piece.phrase_cost(moved, near) >= cost - 1e-6
        }
      }
    }
  }
}

// Returns the sets of notes that a phrase's weighted intervals and holds join together.
fn Piece.joined(self, phrase: [Size]) -> List<List<Place>> {
  var sets = List<List<Place>>()
  for at in phrase {
    for group in @groups(at) {
      held = group.map(i => @chords[at].notes[i]).filter(note => note.is_held)
      sources = held.map(
        note => (
          Size(at - 1),
          Size(
            @chords[at - 1].notes.find_where(sung => { sung.voice == note.voice })
              else panic("a held note was sung")
          ),
        )
      )

      tied = sets.filter(set => @hold_weight > 0.0 and sources.any(source => set.has(source)))
      sets.retain(set => not tied.has(set))
      sets.push(tied.flat_map(set => set) + group.map(i => (at, Size(i))))
    }
  }

  sets
}

fn Piece.map_weights(self, change: fn(Weight) -> Weight) -> Piece {
  Piece {
    ..self,
    weights: @weights.map(weight => change(weight)),
    hold_weight: change(@hold_weight),
  }
}

// Moving a whole set that the heavier weights join leaves those as they were, so only the lighter
// ones judge that move.
test "beside huge weights of two sizes, the lighter weights are balanced as they ask" (seed: u32) {
  (heavy, huge) = each((1e3, 1e9), (1e6, 1e9), (1e150, 1e300))
  piece = any_piece(seed, [0.0, 1.0, 1.0, 2.0, 4.0, 8.0, 16.0, heavy, huge]).planned(each(Way.all))
  tunings = piece.plan()

  // The chords that are tuned together.
  phrases = piece.phrases()
  alone = phrases.flat_map(phrase => phrase.map(at => List.filled(1, at)))
  for least in [heavy, huge] {
    heavier = piece.map_weights(weight => if weight >= least { weight } else { 0.0 })
    lighter = piece.map_weights(weight => if weight < least { weight } else { 0.0 })
    for chords in if piece.way == :ahead { phrases } else { alone } {
      // A set can't leave a heavy hold to a chord that's already tuned.
      is_tied_down = heavier.hold_weight > 0.0 and piece.way == :by_chord
      sets = heavier.joined(chords).filter(set => {
        not (is_tied_down and set.any(((at, i)) => piece.chords[at].notes[i].is_held))
      })

      cost = lighter.phrase_cost(tunings, chords)
      for set in sets {
        for nudge in [choir.Cents(0.2), -0.2] {
          moved = piece.nudged(tunings, set, [], nudge) else continue
          expect lighter.phrase_cost(moved, chords) >= cost * (1.0 - 1e-12) - 1e-6
        }
      }
    }
  }
}

fn squared_offsets(tunings: [Tuning]) -> F64 {
  tunings.sum(tuned => tuned.offsets.sum(offset => F64(offset).powi(2)))
}

// Moving a whole set costs nothing, whatever the weights.
test "planned ahead, no tuning that's as cheap is nearer to equal temperament" (seed: u32) {
  piece =
    any_piece(seed, each([0.0, 0.0, 1.0, 2.0, 5.0], [0.0, 0.0, 5e-324, 1.0, 1e9])).planned(:ahead)
  tunings = piece.plan()
  for phrase in piece.phrases() {
    sets = piece.joined(phrase) + [List<Place>()]
    for raised in sets {
      for lowered in sets {
        moved = piece.nudged(tunings, raised, lowered, 0.1) else continue
        expect squared_offsets(moved) >= squared_offsets(tunings) - 1e-6
      }
    }
  }
}

// Rounding puts each miss out by up to 0.02 cents, and the package's table of intervals by 0.005 in
// each plan. So the root of the cost is out by at most 0.03 times the root of the weights' total.
test "no phrase costs more planned ahead than chord by chord, apart from rounding" (seed: u32) {
  piece = any_piece(seed, each([0.0, 1.0, 2.0, 5.0, 100.0], [0.0, 1e-9, 1e-4, 1.0, 1e9]))
  (by_chord, ahead) = (piece.plan(), piece.planned(:ahead).plan())
  for phrase in piece.phrases() {
    weight = phrase.sum(at => {
      piece.pairs(at, ahead[at].offsets.map(F64)).sum(pair => pair.weight)
        + piece.hold_weight * F64(piece.chords[at].notes.count(note => note.is_held))
    })

    expect piece.phrase_cost(ahead, phrase).sqrt()
      <= piece.phrase_cost(by_chord, phrase).sqrt() + 0.03 * weight.sqrt()
  }
}

test "a phrase is tuned exactly the same alone, however much its neighbors weigh" (seed: u32) {
  piece = any_piece(seed, [0.0, 1.0, 2.0, 5.0]).planned(each(Way.all))
  outside = each(1.0, 1e300)
  for phrase in piece.phrases() {
    whole = piece.plan_with((_, interval) => {
      piece.weights[Int(interval.kind)] * if phrase.has(interval.chord) { 1.0 } else { outside }
    }, 1)

    alone = Piece { ..piece, chords: phrase.map(at => piece.chords[at]) }.plan()
    expect phrase.map(at => unplaced(whole[at])) == alone.map(unplaced)
  }
}

test "a phrase of one chord is tuned alike in both ways, to within rounding" (seed: u32) {
  piece = any_piece(seed, each([0.0, 1.0, 2.0, 5.0], [0.0, 5e-324, 1.0, 1e9]))
  chords = piece.chords.map(chord => Chord {
    notes: chord.notes.map(note => Note { ..note, is_held: false }),
  })

  by_chord = Piece { ..piece, chords }.plan()
  for at, tuned in Piece { ..piece, chords, way: :ahead }.plan() {
    for i, offset in tuned.offsets { expect (offset - by_chord[at].offsets[i]).abs() <= 0.01 }
  }
}

test "a piece is refused at the first chord whose fixed notes can't be balanced" (seed: u32) {
  unfixed = random_piece(seed, [0.0, 1.0, 2.0, 5.0]).planned(each(Way.all))
  var rng = random.new(~seed)
  chords = unfixed.chords.map(chord => randomly_fixed(edit rng, chord, unfixed.limits.max_offset))
  piece = Piece { ..unfixed, chords }
  if chords.find_where(chord => not piece.has_room_for(chord)) is some(at) {
    expect piece.plan() fails choir.InvalidNote(refusal)
      and refusal.chord == at
      and refusal.mistake == :fixed_past_max_drift
  } else {
    expect piece.plan() succeeds
  }
}

// These have weights that span up to a million to one, and half of them have fixed notes.
fn recorded_piece(seed: u32) -> Piece {
  weights: [Weight] = if seed % 2 == 0 { [0.0, 1.0, 2.0, 5.0] } else { [0.0, 1.0, 16.0, 1e3, 1e6] }
  piece = random_piece(seed, weights)
  if seed % 4 < 2 { piece } else { piece.with_fixed_notes(seed + 1) }
}

test "chord by chord, pieces get exactly the plans that were recorded" {
  var printed = ""
  for seed in 0..400 { printed.add("{recorded_piece(u32(seed)).plan()}") }
  expect codec.hex(sha256.sha256(printed))[..16] == "2694a078cee58ca8"
}

// Each line has one piece's offsets, in hundredths of a cent.
const planned_ahead: [u8] = embed "planned_ahead.txt"

test "planned ahead, pieces get the offsets that were recorded, to a hundredth of a cent" {
  text = planned_ahead.utf8_lossy()
  for seed, line in text.lines() {
    recorded = line.words().map(word => word.to_int() else panic("{word} isn't a number"))
    offsets = recorded_piece(u32(seed)).planned(:ahead).plan().flat_map(tuned => tuned.offsets)
    expect offsets.size == recorded.size
    for i, offset in offsets { expect (offset.units - recorded[i]).abs() <= 1 }
  }
}
