// Plans long phrases ahead, and checks their offsets and how long they take.

import choir { Cents, Chord, Limits, Note, Tuning }

// A row has a chord's pitches. A voice holds any note that it has in two chords running.
type Piece { rows: List<List<Int>>, limits: Limits }

fn within(max_drift: choir.Limit) -> Limits { Limits { max_offset: 30, max_drift } }

fn Piece.chords(self) -> List<Chord> {
  List.filled_by(@rows.size, at => Chord {
    notes: List.filled_by(@rows[at].size, voice => Note {
      voice: "{voice}",
      pitch: @rows[at][voice],
      is_held: at > 0 and @rows[at - 1][voice] == @rows[at][voice],
    }),
  })
}

fn Piece.plan(self) -> (List<Tuning>, Duration) {
  chords = @chords()
  started = Clock.monotonic()
  tunings = choir.plan_ahead(chords, @limits, choir.standard_weight)
  (tunings, Clock.monotonic() - started)
}

fn Piece.plan_in(self, title: Str, allowed: Duration) -> List<Tuning> {
  (tunings, elapsed) = @plan()
  Console.print("{title} took {elapsed}")
  if elapsed >= allowed {
    panic("{title} took {elapsed}, and should take under {allowed}")
  }

  tunings
}

// A figure may be a hundredth or two out by rounding.
fn check_begins(tuned: Tuning, expected: [Cents]) {
  is_near = every voice, cents in expected { (tuned.offsets[voice] - cents).abs() <= 0.02 }
  if not is_near { panic("{tuned.offsets} should begin with {expected}") }
}

fn times_over(row: [Int], count: Size) -> List<Int> {
  List.filled_by(row.size * count, voice => row[voice % row.size])
}

fn check_no_drift() {
  (first, held) = ([48, 57, 65, 72], [52, 55, 64, 72])
  rows = [times_over(first, 6)] + List.filled(999, times_over(held, 6))
  wide = Piece { rows, limits: within(0) }.plan_in("24 voices with no drift", 5s)
  check_begins(wide[0], [4.40, -11.37, 2.39, 4.58])
  check_begins(wide[999], [-7.33, 8.31, -7.33, 6.35])

  long_rows = [times_over(first, 1)] + List.filled(19_999, times_over(held, 1))
  long = Piece { rows: long_rows, limits: within(0) }.plan_in("20,000 chords with no drift", 2s)
  check_begins(long[0], [4.39, -11.66, 2.26, 5.00])
  check_begins(long[1], [-7.12, 8.42, -7.12, 5.83])
  check_begins(long[19_999], [-7.33, 8.31, -7.33, 6.35])
}

fn main() { check_no_drift() }
