// Beside huge weights of one or two sizes, the standard weights keep their ratios. With more sizes,
// the gaps between them are narrowed.

import choir { Chord, Interval, Limits, Weight }
import ./helpers { Way, are_near, chord, kinds, lose_nothing, usual }

fn huge_octaves(_chords: [Chord], interval: Interval) -> Weight {
  if interval.kind == :unison { 1e9 } else { interval.kind.standard_weight }
}

test "a hold that pulls on no interval changes nothing, however heavy it is beside huge octaves" {
  chords = [chord("48 55 62 64 72"), chord("48~ 55 62 64 72")]
  tunings = each(Way.all).plan(chords, usual, huge_octaves, each(16.0, 1e3, 1e6))
  for tuned in tunings {
    expect are_near(tuned.offsets, [3.15, 3.41, 1.40, -11.11, 3.15])
  }
}

test "thirds still outweigh sevenths, beside huge octaves and heavy fifths" {
  tunings = each(Way.all).plan([chord("48 52 62 72 77")], usual, (chords, interval) => {
    if interval.kind is :fifth | :fourth { 1e6 } else { huge_octaves(chords, interval) }
  })

  expect are_near(tunings[0].offsets, [6.42, -10.66, -6.65, 6.42, 4.46])
}

test "beside huge octaves, a held note stays still and a seventh stays pure" {
  chords = [chord("48 55 64"), chord("45 60 64~"), chord("52 62 64~")]
  by_chord = choir.plan(chords, usual, huge_octaves)
  expect by_chord[2].offsets == [-9.78, 7.82, -9.78] and lose_nothing(by_chord)

  ahead = choir.plan_ahead(chords, usual, huge_octaves)
  expect ahead[2].offsets == [-6.52, 11.08, -6.52] and lose_nothing(ahead)
}

test "a huge octave stays pure above a fixed note, even with no room to drift" {
  limits = Limits { ..usual, max_drift: 0 }
  tuned = each(Way.all).plan([chord("48@7.85 55 64 72")], limits, huge_octaves)[0]
  expect tuned.offsets == [7.85, 1.94, -17.64, 7.85]
  expect kinds(tuned) == [:fifth, :major_third, :major_sixth, :fourth, :minor_sixth]
}

test "planned ahead, huge weights in later chords narrow the gap between the first one's" {
  chords = [chord("60 64 68")] + List.filled(5, chord("60~ 72"))
  heaviest: List<Weight> = [1e20, 1e40, 1e60, 1e80, 1e100, 1e120]
  way = each(Way.all)
  tuned = way.plan(chords, usual, (_, interval) => {
    if interval.kind == :major_third { 1.0 } else { heaviest[interval.chord] }
  }, hold_weight: 0.0)[0]

  expect tuned.offsets == match way {
    :by_chord => [-6.84, 0, 6.85]
    :ahead => [-6.74, 0, 6.74]
  }
}
