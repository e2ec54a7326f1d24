// What it costs to tune a whole phrase a certain way: a weighted sum of squared misses, in cents.
//
// A tuning is one list of numbers. Each chord has a place in it for each of its offsets, and then
// one for their total.

import ./intervals { Cents, Weight }
import ./scale { Scale }
import ./score { Tie }
import ./skyline { Skyline }
import ./terms { Anchor, Stretch, Terms }
import ./wide { Wide }

// What's asked of one chord. `fixed` has an entry for each of its voices. Its stretches and ties go
// by positions in their own chords.
pub data Demand { fixed: List<Cents?>, stretches: List<Stretch>, ties: List<Tie> }

pub fn Demand.voices(self) -> Size { @fixed.size }

// Whether each demand names only its own chord's voices, and holds only those of the chord before.
pub spec fn are_well_formed(demands: [Demand]) -> Bool {
  every at, demand in demands {
    (every stretch in demand.stretches {
      stretch.lower < demand.voices() and stretch.upper < demand.voices()
    })
      and every tie in demand.ties {
        at > 0 and tie.note < demand.voices() and tie.from < demands[at - 1].voices()
      }
  }
}

// A chord's offsets are at the places `first..total`, and their total is at `total`.
pub data Span { first: Size, total: Size }

// A total is never `fixed`. `home` is the offset that each voice takes if nothing else decides it.
pub type PhraseCost {
  pub readonly places: Size,
  pub readonly spans: List<Span>,
  pub readonly fixed: List<Cents?>,
  terms: Terms,
  home: F64,
}
  claim @fixed.size == @places and @terms.are_among(@places)
  claim every span in @spans { span.first <= span.total < @places }

// Every voice is drawn home by this weight, which settles what nothing else does. It pulls on all
// of a phrase's notes at once, and mustn't bend a thousand chords that are joined by the lightest
// holds. So it's far lighter than one chord's, and only wide floats can keep it.
const tie_break = 1e-19

const equal_temperament = 0.0

// Brings the weights into range, all together.
fn PhraseCost.new(
  take spans: List<Span>,
  take fixed: List<Cents?>,
  take terms: Terms,
  home: F64,
) -> PhraseCost {
  proved require terms.are_among(fixed.size)
  proved require every span in spans { span.first <= span.total < fixed.size }

  scale = Scale(terms.weights())
  scaled = terms.reweighed(weight => scale.count(weight))
  PhraseCost { places: fixed.size, spans, fixed, terms: scaled, home }
}

pub fn PhraseCost.of_chord(fixed: [Cents?], take terms: Terms, home: F64) -> PhraseCost {
  proved require terms.are_among(fixed.size)
  claim result.spans == [Span { first: 0, total: fixed.size }]
  claim never panics

  PhraseCost([Span { first: 0, total: fixed.size }], fixed + [none], terms, home)
}

pub fn PhraseCost.of_phrase(demands: [Demand], hold_weight: Weight) -> PhraseCost {
  proved require are_well_formed(demands)
  claim result.spans.size == demands.size
  claim every at, span in result.spans { span.total - span.first == demands[at].voices() }

  var spans = List<Span>(), fixed = List<Cents?>()
  var stretches = List<Stretch>(), holds = List<Stretch>()
  for at, demand in demands {
    invariant spans.size == at and every i, span in spans {
      span.total - span.first == demands[i].voices() and span.total < fixed.size
    }

    first = fixed.size
    fixed.extend(demand.fixed)
    spans.push(Span { first, total: fixed.size })
    fixed.push(none)

    for stretch in demand.stretches {
      (lower, upper) = (first + stretch.lower, first + stretch.upper)
      stretches.push(Stretch { ..stretch, lower, upper })
    }

    for tie in demand.ties {
      (lower, upper) = (spans[at - 1].first + tie.from, first + tie.note)
      holds.push(Stretch { lower, upper, cents: 0.0, weight: hold_weight })
    }
  }

  stretches.append(holds)
  PhraseCost(spans, fixed, Terms { stretches, anchors: [] }, equal_temperament)
}

// Returns half of how fast the cost falls as each voice goes sharp. A total's place has 0.
pub fn PhraseCost.downhill(self, cents: [F64]) -> List<Wide> {
  require cents.size == @places
  claim result.size == @places
  claim never panics

  var pulls = cents.map(offset => Wide(tie_break * (@home - offset)))
  for span in @spans { pulls[span.total] = Wide(0.0) }
  for Anchor { voice, cents: held, weight } in @terms.anchors {
    pulls[voice] = pulls[voice].plus(Wide(held).minus(Wide(cents[voice])).times(Wide(weight)))
  }

  for Stretch { lower, upper, cents: wanted, weight } in @terms.stretches {
    pull = Wide(cents[upper]).minus(Wide(cents[lower])).minus(Wide(wanted)).times(Wide(weight))
    pulls[lower] = pulls[lower].plus(pull)
    pulls[upper] = pulls[upper].minus(pull)
  }

  pulls
}

// Returns half of the matrix of second derivatives. A total's row adds up its chord's offsets.
pub fn PhraseCost.curvature(self) -> Skyline {
  claim result.rows.size == @places
  claim never panics

  var matrix = Skyline(@places)
  for Stretch { lower, upper, weight, .. } in @terms.stretches {
    matrix.add(lower, lower, weight)
    matrix.add(upper, upper, weight)
    matrix.add(lower, upper, -weight)
  }

  for Anchor { voice, weight, .. } in @terms.anchors { matrix.add(voice, voice, weight) }
  for span in @spans {
    for voice in span.first..span.total {
      matrix.add(voice, voice, tie_break)
      matrix.add(span.total, voice, 1.0)
    }
  }

  matrix
}
