// Holds the package to the table of weights in README.md, by reading that table.

import choir { Cents, Chord, Interval, IntervalKind, Limits, Note }

const readme: [u8] = embed "../README.md"

data Row { kind: IntervalKind, ratio: F64, weight: F64 }

fn number(text: Str) -> F64 { text.trim().to_float() else panic("{text} isn't a number") }

// A line of the table may have several kinds, and has a ratio for each.
fn rows_in(line: Str) -> List<Row> {
  [_, names, ratios, weight, _] = line.split('|').list() else panic("{line} isn't three cells")

  var rows = List<Row>()
  for i, name in names.split(',').list() {
    kind = IntervalKind.from_name(name.trim().trim_chars("`")) else panic("{name} isn't a kind")
    [upper, lower] = ratios.split(',').list()[i].split(':').list() else panic("{name} has no ratio")
    rows.push(Row { kind, ratio: number(upper) / number(lower), weight: number(weight) })
  }

  rows
}

fn row_for(kind: IntervalKind) -> Row {
  text = readme.utf8_lossy()
  lines = text.lines()
  heading = lines.find("| Kinds | Pure ratios | Weight |") else panic("the table is missing")

  var rows = List<Row>()
  for line in lines[heading + 2..] {
    if line.is_blank() { break }
    rows.extend(rows_in(line))
  }

  [row] = rows.filter(row => row.kind == kind) else panic("{kind} isn't listed exactly once")
  row
}

test "each kind of interval has the standard weight that the README gives" {
  kind = each(IntervalKind.all)
  interval = Interval { chord: 0, lower: 0, upper: 1, kind }
  expect choir.standard_weight([], interval) == row_for(kind).weight
}

test "a duet that wants only one kind pure sings the README's ratio, in any octave" {
  kind = each(IntervalKind.all)
  pure = 1200.0 * (row_for(kind).ratio.log2() + F64(each(0..3)))
  semitones = (pure / 100.0).round().to_int() else panic("the ratio isn't finite")
  duet = Chord {
    notes: [Note { voice: "bass", pitch: 40 }, Note { voice: "alto", pitch: 40 + semitones }],
  }

  tunings = choir.plan([duet], Limits { max_offset: 50, max_drift: 50 }, (_, interval) => {
    if interval.kind == kind { 1.0 } else { 0.0 }
  })

  // Each of the two offsets is rounded to a hundredth, and so is the pure interval.
  sung = 100.0 * F64(semitones) + F64(tunings[0].offsets[1] - tunings[0].offsets[0])
  expect (sung - pure).abs() <= 0.015
}
