// Plans just intonation for an unaccompanied choir.

pub module

import ./intervals

pub type Cents = intervals.Cents
pub type IntervalClass = intervals.IntervalClass
pub type IntervalKind = intervals.IntervalKind
pub type Weight = intervals.Weight

// Reduces an interval by whole octaves. A falling fifth, -7, has the class of a rising fourth, 5.
pub fn interval_class(semitones: Int) -> IntervalClass {
  claim (semitones - result) % 12 == 0
  claim never panics

  intervals.interval_class(semitones)
}
