// A piece to plan, and a model of what its plans cost and what its limits allow. The model shares
// no code with the package, and mustn't, or one slip would change both.

import choir { Chord, Interval, Limits, Tuning, Weight }
import ./helpers { Way }

const ratios = [
  1.0,
  16.0 / 15.0,
  9.0 / 8.0,
  6.0 / 5.0,
  5.0 / 4.0,
  4.0 / 3.0,
  45.0 / 32.0,
  3.0 / 2.0,
  8.0 / 5.0,
  5.0 / 3.0,
  9.0 / 5.0,
  15.0 / 8.0,
]

// There's a weight for each number of semitones within an octave.
pub data Piece {
  chords: List<Chord>,
  limits: Limits,
  weights: List<Weight>,
  hold_weight: Weight,
  way: Way = :by_chord,
}

pub fn Piece.plan(self) -> List<Tuning> {
  @plan_with((_, interval) => @weights[Int(interval.kind)], 1)
}

pub fn Piece.plan_with(
  self,
  weigh: readonly fn([Chord], Interval) -> Weight,
  tolerance: choir.Limit,
) -> List<Tuning> {
  @way.plan(@chords, @limits, weigh, @hold_weight, tolerance)
}

pub fn Piece.planned(take self, way: Way) -> Piece { Piece { ..self, way } }

// Whether the drift is within its bound once the free notes cancel all they can of the fixed ones.
pub fn Piece.has_room_for(self, chord: Chord) -> Bool {
  fixed = chord.notes.filter_map(note => note.fixed_offset)
  spare = @limits.max_offset * (chord.notes.size - fixed.size)
  least_total = max(fixed.sum().abs() - spare, 0)
  least_total <= @limits.max_drift * chord.notes.size
}

pub fn Piece.allows(self, at: Size, offsets: [F64]) -> Bool {
  offsets.all(cents => cents.abs() <= F64(@limits.max_offset) + 1e-9)
    and offsets.sum().abs() <= F64(@limits.max_drift) * F64(offsets.size) + 1e-9
    and every i, note in @chords[at].notes {
      note.fixed_offset is none or note.fixed_offset.map(F64) == offsets[i]
    }
}

// `error` is how many cents wider than pure two notes are.
pub data Pair { lower: Size, upper: Size, weight: F64, error: F64 }

pub fn Piece.pairs(self, at: Size, offsets: [F64]) -> List<Pair> {
  var pairs = List<Pair>()
  for lower, low in @chords[at].notes {
    for upper, high in @chords[at].notes {
      if (low.pitch, lower) >= (high.pitch, upper) { continue }
      semitones = (high.pitch - low.pitch) % 12
      sung = 100.0 * F64(semitones) + offsets[upper] - offsets[lower]
      error = sung - 1200.0 * ratios[semitones].log2()
      pairs.push(Pair { lower, upper, weight: @weights[semitones], error })
    }
  }

  pairs
}

// What it would cost to sing one chord with these offsets, after the plan's earlier chords.
pub fn Piece.cost(self, tunings: [Tuning], at: Size, offsets: [F64]) -> F64 {
  var total = @pairs(at, offsets).sum(pair => pair.weight * pair.error * pair.error)
  for i, note in @chords[at].notes {
    if not note.is_held { continue }
    for j, sung in @chords[at - 1].notes {
      slide = offsets[i] - F64(tunings[at - 1].offsets[j])
      if sung.voice == note.voice { total += @hold_weight * slide * slide }
    }
  }

  total
}

// Returns the groups of voices that a chord's weighted intervals join together.
pub fn Piece.groups(self, at: Size) -> List<List<Int>> {
  voices = List.filled_by(@chords[at].notes.size, voice => voice)
  var labels = copy voices
  for Pair { lower, upper, weight, .. } in @pairs(at, voices.map(_ => 0.0)) {
    (kept, merged) = (labels[lower], labels[upper])
    if weight > 0.0 {
      labels = labels.map(label => if label == merged { kept } else { label })
    }
  }

  voices
    .map(label => voices.filter(voice => labels[voice] == label))
    .filter(group => group.size > 0)
}

// Returns the positions of each phrase's chords.
pub fn Piece.phrases(self) -> List<List<Size>> {
  var phrases = List<List<Size>>()
  for at, chord in @chords {
    if chord.notes.any(note => note.is_held) {
      phrases[phrases.size - 1].push(at)
    } else if not chord.notes.is_empty() {
      phrases.push([at])
    }
  }

  phrases
}

pub fn Piece.phrase_cost(self, tunings: [Tuning], phrase: [Size]) -> F64 {
  phrase.sum(at => @cost(tunings, at, tunings[at].offsets.map(F64)))
}

// A note is given by the positions of its chord, and of itself in that chord.
pub type Place = (Size, Size)

pub fn Piece.places(self, phrase: [Size]) -> List<Place> {
  phrase.flat_map(at => List.filled_by(@chords[at].notes.size, i => (at, Size(i))))
}

// Raises some notes and lowers others, if the limits and the fixed notes allow it.
pub fn Piece.nudged(
  self,
  tunings: [Tuning],
  raised: [Place],
  lowered: [Place],
  nudge: choir.Cents,
) -> List<Tuning>? {
  var moved = copy tunings
  for (at, i) in raised { moved[at].offsets[i] += nudge }
  for (at, i) in lowered { moved[at].offsets[i] -= nudge }
  is_allowed = every at, tuned in moved { @allows(at, tuned.offsets.map(F64)) }
  if is_allowed { moved } else { none }
}

// Returns the sets of notes that a phrase's weighted intervals and holds join together.
pub fn Piece.joined(self, phrase: [Size]) -> List<List<Place>> {
  var sets = List<List<Place>>()
  for at in phrase {
    for group in @groups(at) {
      held = group.map(i => @chords[at].notes[i]).filter(note => note.is_held)
      sources = held.map(
        note => (
          Size(at - 1),
          Size(
            @chords[at - 1].notes.find_where(sung => { sung.voice == note.voice })
              else panic("a held note was sung")
          ),
        )
      )

      tied = sets.filter(set => @hold_weight > 0.0 and sources.any(source => set.has(source)))
      sets.retain(set => not tied.has(set))
      sets.push(tied.flat_map(set => set) + group.map(i => (at, Size(i))))
    }
  }

  sets
}
