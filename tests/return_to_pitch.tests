// Where nothing is held the choir returns to pitch, and a held note still carries its drift on.

import choir { Cents, Limits, Tuning }
import ./helpers { Way, are_pure, drifts, usual }

const c_major: List<Cents> = [3.91, 5.87, -9.78]

// A pure major triad can't be centered within these.
const tight = Limits { ..usual, max_offset: 9 }

test "a chord comes back where it was after a held solo" {
  tunings = Way.by_chord.sing(["48 55 64", "- - 64~", "48 55 64", "- - 64~"])
  expect tunings.map(tuned => tuned.offsets) == [c_major, [-9.78], c_major, [-9.78]]
  expect drifts(tunings) == [0, -9.78, 0, -9.78] and are_pure(tunings)
}

test "every round of I-V-I is the same" {
  round: List<Str> = ["48 55 64 72", "48~ 55~ 64~ 76", "43 59 62 74"]
  tunings = Way.by_chord.sing(round + round + round)
  expect drifts(tunings[..3]) == [0, -3.42, 0] and are_pure(tunings)
  expect tunings[2].offsets == [2.44, -11.24, 4.40, 4.40]
  expect tunings[3..6] == tunings[..3] and tunings[6..] == tunings[..3]
}

test "a rest reports the drift before it, and the chord after it returns to pitch" {
  tunings = Way.by_chord.sing(["48 55 64", "45 60 64~", "", "48 55 64"])
  expect drifts(tunings) == [0, -5.87, -5.87, 0] and are_pure(tunings)
  expect tunings[3].offsets == c_major
}

test "the same notes return to pitch if they're struck again" {
  tunings = Way.by_chord.sing(["48 55 64", "45 60 64~", "45 60 64"])
  expect tunings[1].offsets == [-11.74, 3.91, -9.78]
  expect tunings[2].offsets == [-5.87, 9.78, -3.91]
  expect tunings[2].drift == 0 and are_pure(tunings)
}

test "a chord with no weighted interval returns to equal temperament" {
  tunings = Way.by_chord.sing(["48 55 64", "45 60 64~", "- 60 62"])
  expect tunings[2].offsets == [0, 0] and are_pure(tunings)
}

test "beside a held note, a voice with no weighted interval stays at the drift" {
  tunings = Way.by_chord.sing(["48 55 64", "45 60 64~", "- 62 64~"])
  expect tunings[2].offsets == [-5.87, -9.78] and are_pure(tunings)
}

test "a chord that the maximum offset keeps off center comes back just as far off" {
  tunings = Way.by_chord.sing(["48 55 64", "45 60 64~", "48 55 64"], tight)
  expect tunings[0] == Tuning { offsets: [4.69, 6.64, -9], drift: 0.78, given_up: [] }
  expect tunings[1].offsets == [-9, 5.90, -8.53]
  expect tunings[1].given_up is [lost] and lost.interval.kind == :fifth and lost.error == -1.49
  expect tunings[2] == tunings[0]
}

test "a real comma still moves the choir" {
  tunings = Way.by_chord.sing(["48 55 64 72", "45 57 64~ 72~", "50 57~ 65 74"])
  expect drifts(tunings) == [0, -8.31, -10] and are_pure(tunings)
}

test "a note that's marked as held carries the drift on, even if the hold weighs nothing" {
  tunings = Way.by_chord.sing(["48 55 64", "- 55~ 67", "- 55 67"], tight, hold_weight: 0.0)
  expect drifts(tunings) == [0.78, 0.78, 0]
}
