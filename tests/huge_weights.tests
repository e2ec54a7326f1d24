// Beside huge weights of one or two sizes, the standard weights keep their ratios.

import choir { Chord, Interval, Weight }
import ./helpers { Way, are_near, chord, usual }

fn huge_octaves(_chords: [Chord], interval: Interval) -> Weight {
  if interval.kind == :unison { 1e9 } else { interval.kind.standard_weight }
}

test "a hold that pulls on no interval changes nothing, however heavy it is beside huge octaves" {
  chords = [chord("48 55 62 64 72"), chord("48~ 55 62 64 72")]
  tunings = each(Way.all).plan(chords, usual, huge_octaves, each(16.0, 1e3, 1e6))
  for tuned in tunings {
    expect are_near(tuned.offsets, [3.15, 3.41, 1.40, -11.11, 3.15])
  }
}

test "thirds still outweigh sevenths, beside huge octaves and heavy fifths" {
  tunings = each(Way.all).plan([chord("48 52 62 72 77")], usual, (chords, interval) => {
    if interval.kind is :fifth | :fourth { 1e6 } else { huge_octaves(chords, interval) }
  })

  expect are_near(tunings[0].offsets, [6.42, -10.66, -6.65, 6.42, 4.46])
}
