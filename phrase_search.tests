import random
import ./chord_search { random_fixed }
import ./intervals { Cents, Weight }
import ./phrase_cost { Demand }
import ./score { Tie }
import ./terms { Anchor, Stretch, Terms }

fn are_near(found: [List<F64>], expected: [F64]) -> Bool {
  offsets = found.flat_map(chord => chord)
  offsets.size == expected.size and every i, cents in expected { (offsets[i] - cents).abs() < 1e-6 }
}

// A test that calls this runs as usual, and then with the barrier alone.
fn any_steps() -> Size { each(usual_steps, 0) }

// Voice 1 wants to be 12 cents below voice 0, and is then held alone.
fn third_then_solo(hold_weight: Weight, fixed: [Cents?; 3] = [none, none, none]) -> PhraseCost {
  third = Stretch { lower: 0, upper: 1, cents: -12.0, weight: 1.0 }
  demands = [
    Demand { fixed: fixed[..2], stretches: [third], ties: [] },
    Demand { fixed: fixed[2..], stretches: [], ties: [Tie { note: 0, from: 1 }] },
  ]

  PhraseCost.of_phrase(demands, hold_weight)
}

test "with room to spare, every wish is met, as near to equal temperament as can be" {
  steps = any_steps()
  hold_weight = each(5e-324, 1.0, 1e300)
  expect are_near(cheapest_phrase(third_then_solo(hold_weight), 50.0, 50.0, steps), [
    8.0, -4.0, -4.0,
  ])
  expect are_near(cheapest_phrase(third_then_solo(0.0), 50.0, 50.0, steps), [6.0, -6.0, 0.0])
}

test "the whole phrase moves to keep a limit, if that costs nothing" {
  steps = any_steps()
  expect are_near(cheapest_phrase(third_then_solo(1.0), 7.0, 50.0, steps), [7.0, -5.0, -5.0])
  expect are_near(cheapest_phrase(third_then_solo(1.0), 50.0, 3.0, steps), [9.0, -3.0, -3.0])
}

test "where the limits leave no way to meet every wish, the miss is shared by weight" {
  steps = any_steps()
  expect are_near(cheapest_phrase(third_then_solo(4.0), 50.0, 0.0, steps), [3.0, -3.0, 0.0])
  expect are_near(cheapest_phrase(third_then_solo(1.0), 0.0, each(0.0, 5.0), steps), [
    0.0, 0.0, 0.0,
  ])
}

test "the phrase is tuned around a fixed voice, in whichever chord it is" {
  steps = any_steps()
  cost = third_then_solo(1.0, each([14, none, none], [none, 2, none], [none, none, 2]))
  expect are_near(cheapest_phrase(cost, 50.0, 50.0, steps), [14.0, 2.0, 2.0])
}

test "between two fixed voices, the miss is shared by weight" {
  steps = any_steps()
  expect are_near(cheapest_phrase(third_then_solo(3.0, [0, none, 0]), 50.0, 50.0, steps), [
    0.0, -3.0, 0.0,
  ])
}

test "a fixed voice may leave the others just one place to be" {
  steps = any_steps()
  expect are_near(cheapest_phrase(third_then_solo(1.0, [-9, none, none]), 9.0, 0.0, steps), [
    -9.0, 9.0, 0.0,
  ])
  expect are_near(cheapest_phrase(third_then_solo(1.0, [-9, 9, 0]), 9.0, 0.0, steps), [
    -9.0, 9.0, 0.0,
  ])
}

fn all_free(voices: Size) -> List<Cents?> { List.filled(voices, none) }

// Few and round values, so that places often meet their limits at the same moment.
fn random_cost(
  edit rng: random.Rng,
  length: Size,
  fix: fn(Size) -> List<Cents?> = all_free,
) -> PhraseCost {
  weights = [0.0, 0.01, 1.0, 1.0, 3.0, 100.0]
  var demands = List<Demand>()
  for _ in 0..length {
    voices = Size(1 + rng.below(5))
    var stretches = List<Stretch>(), ties = List<Tie>()
    for upper in 0..voices {
      for lower in 0..upper {
        cents = F64(rng.below(9) - 4) * 5.0
        stretches.push(Stretch { lower, upper, cents, weight: weights[rng.below(6)] })
      }

      if upper < (demands.last()?.voices() else 0) and rng.below(2) == 0 {
        ties.push(Tie { note: upper, from: upper })
      }
    }

    demands.push(Demand { fixed: fix(voices), stretches, ties })
  }

  PhraseCost.of_phrase(demands, weights[rng.below(6)])
}

// Every allowed direction is a mix of raising one free voice, lowering one, and doing both at once
// in the same chord. So if none of those is downhill, a convex cost is at its lowest.
fn expect_cheapest(cost: PhraseCost, max_offset: F64, max_drift: F64, steps: Size) {
  chords = cheapest_phrase(cost, max_offset, max_drift, steps)
  downhill = cost.downhill(chords.flat_map(offsets => offsets + [offsets.sum()]))
  for at, offsets in chords {
    max_total = max_drift * F64(offsets.size)
    expect offsets.all(cents => cents.abs() <= max_offset + 1e-7)
    expect offsets.sum().abs() <= max_total + 1e-7

    // Raising nobody is allowed if the total can fall, and lowering nobody if it can rise.
    var raising = List<F64>(), lowering = List<F64>()
    if offsets.sum() > 1e-7 - max_total { raising.push(0.0) }
    if offsets.sum() < max_total - 1e-7 { lowering.push(0.0) }
    for voice, cents in offsets {
      if cost.fixed[cost.spans[at].first + voice] is some(offset) {
        expect cents == F64(offset)
        continue
      }

      gain = downhill[cost.spans[at].first + voice].high
      if cents < max_offset - 1e-7 { raising.push(gain) }
      if cents > 1e-7 - max_offset { lowering.push(-gain) }
    }

    expect raising.all(up => lowering.all(down => up + down < 1e-8))
  }
}

test "the answer fits the limits, and no allowed direction makes it cheaper" (seed: u32) {
  steps = any_steps()
  var rng = random.new(seed)
  for length in [1, 2, 3, 5, 20] {
    cost = random_cost(edit rng, Size(length))
    expect_cheapest(cost, F64(rng.below(5)) * 5.0, F64(rng.below(5)) * 2.5, steps)
  }
}

test "nor does one where some voices are fixed" (seed: u32) {
  steps = any_steps()
  var rng = random.new(seed), fixer = random.new(~seed)
  for length in [1, 2, 3, 5, 20] {
    (max_offset, max_drift) = (F64(rng.below(5)) * 5.0, F64(rng.below(5)) * 2.5)
    cost = random_cost(
      edit rng,
      Size(length),
      voices => random_fixed(edit fixer, voices, max_offset, max_drift),
    )
    expect_cheapest(cost, max_offset, max_drift, steps)
  }
}

// In each of these, a chord has its total and all its voices at their limits at once, and letting
// go of several pins together leads back to the same ones.
test "a search that goes round in a circle still finds the cheapest tuning" {
  var rng = random.new(each(176_215, 189_622, 892_720))
  expect_cheapest(random_cost(edit rng, 8), 5.0, 0.0, any_steps())
}

test "a long phrase is tuned as cheaply as it can be, where the limits press on most chords" {
  var rng = random.new(1)
  expect_cheapest(random_cost(edit rng, 1000), 5.0, each(0.0, 2.5), any_steps())
}

test "one chord is tuned around its holds, or else its home" {
  third = Stretch { lower: 0, upper: 1, cents: -14.0, weight: 1.0 }
  hold = Anchor { voice: 0, cents: -6.0, weight: 3.0 }
  cost = PhraseCost.of_chord([none, none, none], Terms { stretches: [third], anchors: [hold] }, 2.0)
  steps = any_steps()
  expect are_near(cheapest_phrase(cost, 50.0, 50.0, steps), [-6.0, -20.0, 2.0])
  expect are_near(cheapest_phrase(cost, 16.0, 50.0, steps), [-5.0, -16.0, 2.0])
}
