// What it costs to tune a whole phrase a certain way: a weighted sum of squared misses, in cents.
//
// A tuning is one list of numbers. Each chord has a place in it for each of its offsets, and then
// one for their total.

import ./cost { Stretch }
import ./scale { Scale }
import ./score { Tie }
import ./skyline { Skyline }
import ./intervals { Weight }
import ./wide { Wide }

// What's asked of one chord. Its stretches and ties go by positions in their own chords.
pub data Demand { voices: Size, stretches: List<Stretch>, ties: List<Tie> }

// A chord's offsets are at the places `first..total`, and their total is at `total`.
pub data Span { first: Size, total: Size }

// A held note is a stretch of 0 cents between its places in two chords.
pub type PhraseCost {
  pub readonly places: Size,
  pub readonly spans: List<Span>,
  stretches: List<Stretch>,
}
  claim every span in @spans { span.first <= span.total < @places }
  claim every stretch in @stretches { stretch.lower < @places and stretch.upper < @places }

// Every voice is drawn to equal temperament by this weight, which settles what nothing else does.
// It pulls on all of a phrase's notes at once, and mustn't bend a thousand chords that are joined
// by the lightest holds. So it's far lighter than one chord's, and only wide floats can keep it.
const tie_break = 1e-19

pub fn PhraseCost.new(demands: [Demand], hold_weight: Weight) -> PhraseCost {
  var spans = List<Span>(), places = Size(0)
  var stretches = List<Stretch>(), holds = List<Stretch>()
  for at, demand in demands {
    for stretch in demand.stretches {
      (lower, upper) = (places + stretch.lower, places + stretch.upper)
      stretches.push(Stretch { ..stretch, lower, upper })
    }

    for tie in demand.ties {
      (lower, upper) = (spans[at - 1].first + tie.from, places + tie.note)
      holds.push(Stretch { lower, upper, cents: 0.0, weight: hold_weight })
    }

    spans.push(Span { first: places, total: places + demand.voices })
    places += demand.voices + 1
  }

  wanted = stretches.filter(stretch => stretch.weight > 0.0)
  kept = holds.filter(hold => hold.weight > 0.0)
  scale = Scale(wanted.map(stretch => stretch.weight), kept.map(hold => hold.weight))
  scaled =
    (wanted + kept).map(stretch => Stretch { ..stretch, weight: scale.count(stretch.weight) })
  PhraseCost { places, spans, stretches: scaled }
}

// Returns half of how fast the cost falls as each voice goes sharp. A total's place has 0.
pub fn PhraseCost.downhill(self, cents: [F64]) -> List<Wide> {
  require cents.size == @places
  claim result.size == @places
  claim never panics

  var pulls = List.filled(@places, Wide(0.0))
  for span in @spans {
    for voice in span.first..span.total { pulls[voice] = Wide(-tie_break * cents[voice]) }
  }

  for Stretch { lower, upper, cents: wanted, weight } in @stretches {
    pull = Wide(cents[upper]).minus(Wide(cents[lower])).minus(Wide(wanted)).times(Wide(weight))
    pulls[lower] = pulls[lower].plus(pull)
    pulls[upper] = pulls[upper].minus(pull)
  }

  pulls
}

// Returns half of the matrix of second derivatives. A total's row adds up its chord's offsets.
pub fn PhraseCost.curvature(self) -> Skyline {
  claim result.rows.size == @places
  claim never panics

  var matrix = Skyline(@places)
  for Stretch { lower, upper, weight, .. } in @stretches {
    matrix.add(lower, lower, weight)
    matrix.add(upper, upper, weight)
    matrix.add(lower, upper, -weight)
  }

  for span in @spans {
    for voice in span.first..span.total {
      matrix.add(voice, voice, tie_break)
      matrix.add(span.total, voice, 1.0)
    }
  }

  matrix
}
