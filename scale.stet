// Fits one chord's weights into the range that the search's floats can balance.

import ./intervals { Weight }

// The heaviest interval counts as 1. Floats can't balance weights against each other, or against
// the tie-break, beyond this range.
const lightest = 1e-6
const heaviest = 1e6

// A weight that's this many times another all but overrules it, so a wider gap changes little.
const decisive = 1e4

// The weight that counts as 1.
type Unit = F64 where it > 0.0

// The weights up to `top` have a smaller unit than the rest.
type Tier { top: Weight, unit: Unit }

pub type Scale { unit: Unit, light: Tier? }

pub fn Scale.new(intervals: [Weight], holds: [Weight]) -> Scale {
  proved require intervals.all(weight => weight > 0.0) and holds.all(weight => weight > 0.0)
  claim never panics

  unit = intervals.max() else 1.0
  weights = intervals + holds.filter(weight => weight <= unit)
  fits = weights.all(weight => weight / unit >= lightest)
  Scale { unit, light: if fits { none } else { light_tier(weights.sorted(), unit) } }
}

// Returns what a weight counts as.
pub fn Scale.count(self, weight: Weight) -> Weight {
  claim never panics

  unit = if @light is some(tier) and weight <= tier.top { tier.unit } else { @unit }
  (weight / unit).clamp(lightest, heaviest)
}

// Makes room by narrowing the highest decisive gap, no further than it takes, so that the weights
// below it keep their ratios. The range has no room for a second such gap.
fn light_tier(rising: [Weight], unit: Unit) -> Tier? {
  proved require rising.all(weight => weight > 0.0)

  for i in reverse 1..rising.size {
    (below, above) = (rising[i - 1], rising[i])
    if above / below > decisive {
      fits_all = rising[0] / lightest
      keeps_gap = below * decisive * (unit / above)
      return Tier { top: below, unit: if keeps_gap > fits_all { keeps_gap } else { fits_all } }
    }
  }

  none
}
