// What it costs to tune a whole phrase a certain way: a weighted sum of squared misses, in cents.
//
// A tuning is one list of numbers. Each chord has a place in it for each of its offsets, and then
// one for their total.

import ./cost { Anchor, Stretch }
import ./scale { Scale }
import ./score { Tie }
import ./skyline { Skyline }
import ./intervals { Cents, Weight }
import ./wide { Wide }

// What's asked of one chord. `fixed` has an entry for each of its voices. Its stretches and ties go
// by positions in their own chords.
pub data Demand { fixed: List<Cents?>, stretches: List<Stretch>, ties: List<Tie> }

pub fn Demand.voices(self) -> Size { @fixed.size }

// Whether each demand names only its own chord's voices, and holds only those of the chord before.
pub spec fn are_well_formed(demands: [Demand]) -> Bool {
  every at, demand in demands {
    (every stretch in demand.stretches {
      stretch.lower < demand.voices() and stretch.upper < demand.voices()
    })
      and every tie in demand.ties {
        at > 0 and tie.note < demand.voices() and tie.from < demands[at - 1].voices()
      }
  }
}

// A chord's offsets are at the places `first..total`, and their total is at `total`.
pub data Span { first: Size, total: Size }

// A held note is a stretch of 0 cents between its places in two chords, or an anchor if it's held
// from a chord that's already tuned. `tie_breaks` has the weight that draws each place to `home`,
// which is none for a total. A total is never `fixed`.
pub type PhraseCost {
  pub readonly places: Size,
  pub readonly spans: List<Span>,
  pub readonly fixed: List<Cents?>,
  stretches: List<Stretch>,
  anchors: List<Anchor> = [],
  tie_breaks: List<F64>,
  home: F64 = 0.0,
}
  claim @tie_breaks.size == @places and @fixed.size == @places
  claim every span in @spans { span.first <= span.total < @places }
  claim every stretch in @stretches { stretch.lower < @places and stretch.upper < @places }
  claim every anchor in @anchors { anchor.voice < @places }

// Every voice is drawn home by this weight, which settles what nothing else does. It pulls on all
// of a phrase's notes at once, and mustn't bend a thousand chords that are joined by the lightest
// holds. So it's far lighter than one chord's, and only wide floats can keep it.
const tie_break = 1e-19

pub fn PhraseCost.new(demands: [Demand], hold_weight: Weight) -> PhraseCost {
  proved require are_well_formed(demands)
  claim result.spans.size == demands.size
  claim every at, span in result.spans { span.total - span.first == demands[at].voices() }

  var spans = List<Span>(), fixed = List<Cents?>(), tie_breaks = List<F64>()
  var stretches = List<Stretch>(), holds = List<Stretch>()
  for at, demand in demands {
    invariant spans.size == at and every i, span in spans {
      span.total - span.first == demands[i].voices() and span.total < tie_breaks.size
    }

    invariant every stretch in stretches { max(stretch.lower, stretch.upper) < tie_breaks.size }
    invariant every hold in holds { max(hold.lower, hold.upper) < tie_breaks.size }

    first = tie_breaks.size
    tie_breaks.grow_by(demand.voices(), tie_break)
    spans.push(Span { first, total: tie_breaks.size })
    tie_breaks.push(0.0)
    fixed.extend(demand.fixed)
    fixed.push(none)

    for stretch in demand.stretches {
      (lower, upper) = (first + stretch.lower, first + stretch.upper)
      stretches.push(Stretch { ..stretch, lower, upper })
    }

    for tie in demand.ties {
      (lower, upper) = (spans[at - 1].first + tie.from, first + tie.note)
      holds.push(Stretch { lower, upper, cents: 0.0, weight: hold_weight })
    }
  }

  wanted = (stretches + holds).filter(stretch => stretch.weight > 0.0)
  scale = Scale(wanted.map(stretch => stretch.weight))
  scaled = wanted.map(stretch => Stretch { ..stretch, weight: scale.count(stretch.weight) })
  PhraseCost { places: tie_breaks.size, spans, fixed, stretches: scaled, tie_breaks }
}

// Makes a phrase of just one chord, which costs what it does in cost.stet. That's for weights that
// are too uneven for plain floats.
pub fn PhraseCost.of_chord(
  fixed: [Cents?],
  stretches: [Stretch],
  holds: [Anchor],
  home: F64,
) -> PhraseCost {
  proved require every stretch in stretches { max(stretch.lower, stretch.upper) < fixed.size }
  proved require every hold in holds { hold.voice < fixed.size }
  claim result.spans == [Span { first: 0, total: fixed.size }]
  claim never panics

  wanted = stretches.filter(stretch => stretch.weight > 0.0)
  kept = holds.filter(hold => hold.weight > 0.0)
  scale = Scale(wanted.map(stretch => stretch.weight) + kept.map(hold => hold.weight))
  tie_breaks = List.filled(fixed.size, tie_break) + [0.0]
  PhraseCost {
    places: tie_breaks.size,
    spans: [Span { first: 0, total: fixed.size }],
    fixed: fixed + [none],
    stretches: wanted.map(stretch => Stretch { ..stretch, weight: scale.count(stretch.weight) }),
    anchors: kept.map(hold => Anchor { ..hold, weight: scale.count(hold.weight) }),
    tie_breaks,
    home,
  }
}

// Returns half of how fast the cost falls as each voice goes sharp. A total's place has 0.
pub fn PhraseCost.downhill(self, cents: [F64]) -> List<Wide> {
  require cents.size == @places
  claim result.size == @places
  claim never panics

  var pulls = List.filled_by(@places, place => Wide(@tie_breaks[place] * (@home - cents[place])))
  for Anchor { voice, cents: held, weight } in @anchors {
    pulls[voice] = pulls[voice].plus(Wide(held).minus(Wide(cents[voice])).times(Wide(weight)))
  }

  for Stretch { lower, upper, cents: wanted, weight } in @stretches {
    pull = Wide(cents[upper]).minus(Wide(cents[lower])).minus(Wide(wanted)).times(Wide(weight))
    pulls[lower] = pulls[lower].plus(pull)
    pulls[upper] = pulls[upper].minus(pull)
  }

  pulls
}

// Returns half of the matrix of second derivatives. A total's row adds up its chord's offsets.
pub fn PhraseCost.curvature(self) -> Skyline {
  claim result.rows.size == @places
  claim never panics

  var matrix = Skyline(@places)
  for Stretch { lower, upper, weight, .. } in @stretches {
    matrix.add(lower, lower, weight)
    matrix.add(upper, upper, weight)
    matrix.add(lower, upper, -weight)
  }

  for Anchor { voice, weight, .. } in @anchors { matrix.add(voice, voice, weight) }
  for place, weight in @tie_breaks { matrix.add(place, place, weight) }
  for span in @spans {
    for voice in span.first..span.total { matrix.add(span.total, voice, 1.0) }
  }

  matrix
}
