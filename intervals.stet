// The twelve kinds of interval, and how each is tuned when it's pure.

// A hundredth of an equal-tempered semitone. Cents are exact decimals, so that a limit can't be
// passed by a rounding error.
pub type Cents = Decimal(2)

pub type IntervalClass = Int where 0 <= it <= 11

// How much something matters. Only the ratios between weights count, and 0 means not at all.
pub type Weight = F64 where it.is_finite() and it >= 0.0

// The rows are in order of their classes. `pure_stretch` is how much wider the pure interval is
// than the equal-tempered one.
//
// Seconds and tritones have no standard weight, since which ratio is right for them depends on the
// chord. They follow from the intervals around them.
pub table IntervalKind | ratio: (Int, Int) | pure_stretch: Cents | standard_weight: Weight {
  unison               | (1, 1)            | 0.00                | 8.0
  minor_second         | (16, 15)          | 11.73               | 0.0
  major_second         | (9, 8)            | 3.91                | 0.0
  minor_third          | (6, 5)            | 15.64               | 2.0
  major_third          | (5, 4)            | -13.69              | 2.0
  fourth               | (4, 3)            | -1.96               | 4.0
  tritone              | (45, 32)          | -9.78               | 0.0
  fifth                | (3, 2)            | 1.96                | 4.0
  minor_sixth          | (8, 5)            | 13.69               | 2.0
  major_sixth          | (5, 3)            | -15.64              | 2.0
  minor_seventh        | (9, 5)            | 17.60               | 1.0
  major_seventh        | (15, 8)           | -11.73              | 1.0
}

// Reduces an interval by whole octaves. A falling fifth, -7, has the class of a rising fourth, 5.
pub fn interval_class(semitones: Int) -> IntervalClass {
  claim (semitones - result) % 12 == 0

  semitones.floor_mod(12)
}

// Returns the kind of the interval from one pitch up to another. Octaves count as unisons, tenths
// as thirds, and so on.
pub fn kind_between(lower: Int, upper: Int) -> IntervalKind {
  claim (upper - lower - Int(result)) % 12 == 0

  // Each pitch is reduced first, since their difference may not fit in an Int.
  IntervalKind.all[interval_class(interval_class(upper) - interval_class(lower))]
}
