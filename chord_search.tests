import random
import ./cost { with_fixed }
import ./terms { Anchor, Stretch, Terms }

fn are_near(found: [F64], expected: [F64]) -> Bool {
  found.size == expected.size and every i, cents in expected { (found[i] - cents).abs() < 1e-3 }
}

// Voice 1 wants to be 14 cents below voice 0, which wants to stay at `held`.
fn third(held: F64, hold_weight: F64, fixed: [Cents?; 2] = [none, none]) -> Cost {
  stretch = Stretch { lower: 0, upper: 1, cents: -14.0, weight: 1.0 }
  hold = Anchor { voice: 0, cents: held, weight: hold_weight }
  Cost.new(fixed, Terms { stretches: [stretch], anchors: [hold] }, 0.0)
}

test "with room to spare, every wish is met" {
  expect are_near(cheapest_chord(third(-6.0, 1.0), 0.0, 50.0, 50.0), [-6.0, -20.0])
  expect are_near(cheapest_chord(third(-6.0, 0.0), 0.0, 50.0, 50.0), [7.0, -7.0])
}

test "at the maximum offset, the miss is shared by weight" {
  expect are_near(cheapest_chord(third(-6.0, 3.0), 0.0, 16.0, 50.0), [-5.0, -16.0])
}

test "at the drift bound, the miss is shared by weight" {
  expect are_near(cheapest_chord(third(-6.0, 4.0), 0.0, 50.0, 10.0), [-4.5, -15.5])
  expect are_near(cheapest_chord(third(20.0, 4.0), 0.0, 50.0, 10.0), [18.5, 1.5])
}

test "limits of zero leave equal temperament" {
  expect are_near(cheapest_chord(third(-6.0, 1.0), 0.0, 0.0, each(0.0, 5.0)), [0.0, 0.0])
}

test "a fixed voice stays where it's put, however firmly it's held elsewhere" {
  weight = each(0.0, 1.0, 1e300)
  expect are_near(cheapest_chord(third(-6.0, weight, [5, none]), 0.0, 50.0, 50.0), [5.0, -9.0])
  expect are_near(cheapest_chord(third(-6.0, weight, [5, 5]), 0.0, 50.0, 50.0), [5.0, 5.0])
}

test "beside a fixed voice, the free one pays for either limit alone" {
  expect are_near(cheapest_chord(third(0.0, 0.0, [-5, none]), 0.0, 16.0, 50.0), [-5.0, -16.0])
  expect are_near(cheapest_chord(third(0.0, 0.0, [-5, none]), 0.0, 50.0, 10.0), [-5.0, -15.0])
  expect are_near(cheapest_chord(third(0.0, 0.0, [-16, none]), 0.0, 16.0, 0.0), [-16.0, 16.0])
}

test "fixed voices whose floats add up to just past the bound are left alone" {
  expect cheapest_chord(third(0.0, 0.0, [0.1, 0.2]), 0.0, 1.0, 0.15) == [0.1, 0.2]
}

test "a free voice follows a fixed one, however far that is" {
  found = cheapest_chord(third(0.0, 0.0, [900_000_000, none]), 0.0, 1e9, 1e9)
  expect are_near(found, [900_000_000.0, 899_999_986.0])
}

// Few and round values, so that voices often meet their limits at the same moment.
fn random_cents(edit rng: random.Rng) -> F64 { F64(rng.below(9) - 4) * 5.0 }
fn random_weight(edit rng: random.Rng) -> F64 { [0.0, 0.01, 1.0, 1.0, 3.0, 100.0][rng.below(6)] }

fn random_cost(edit rng: random.Rng) -> Cost {
  voices = 1 + rng.below(7)
  var stretches = List<Stretch>(), holds = List<Anchor>()
  for upper in 0..voices {
    for lower in 0..upper {
      cents = random_cents(edit rng)
      stretches.push(Stretch { lower, upper, cents, weight: random_weight(edit rng) })
    }

    if rng.below(2) == 0 {
      cents = random_cents(edit rng)
      holds.push(Anchor { voice: upper, cents, weight: random_weight(edit rng) })
    }
  }

  Cost.new(List.filled(voices, none), Terms { stretches, anchors: holds }, 0.0)
}

fn fits(offsets: [F64], max_offset: F64, max_drift: F64) -> Bool {
  offsets.all(cents => cents.abs() <= max_offset + 1e-9)
    and offsets.sum().abs() <= max_drift * F64(offsets.size) + 1e-9
}

// Fixes about a third of the voices, at offsets that the limits have room for.
pub fn random_fixed(
  edit rng: random.Rng,
  voices: Size,
  max_offset: F64,
  max_drift: F64,
) -> List<Cents?> {
  loop {
    fixed = List.filled_by(voices, _ => {
      cents = max_offset * F64(rng.below(5) - 2) / 2.0
      if rng.below(3) == 0 { Cents.from_float(cents, :half_even) } else { none }
    })

    room = max_drift * F64(voices) + max_offset * F64(fixed.count(given => given is none))
    if fixed.sum(given => F64(given else 0)).abs() <= room { return fixed }
  }
}

// Every allowed direction is a mix of raising one free voice, lowering one, and doing both at once.
// So if none of those helps, a convex cost is at its lowest.
fn expect_cheapest(cost: Cost, level: F64, max_offset: F64, max_drift: F64) {
  best = cheapest_chord(cost, level, max_offset, max_drift)
  expect fits(best, max_offset, max_drift)
  expect every voice, given in cost.fixed { given is none or given.map(F64) == best[voice] }

  // The position past the last voice stands for nobody.
  lowest = cost.at(best)
  for raised in 0..=best.size {
    for lowered in 0..=best.size {
      if [raised, lowered].any(voice => voice < best.size and cost.fixed[voice] is not none) {
        continue
      }

      var nudged = copy best
      if raised < best.size { nudged[raised] += 1e-3 }
      if lowered < best.size { nudged[lowered] -= 1e-3 }
      if fits(nudged, max_offset, max_drift) { expect cost.at(nudged) >= lowest - 1e-9 }
    }
  }
}

test "the answer fits the limits, and no allowed nudge makes it cheaper" (seed: u32) {
  var rng = random.new(seed)
  for _ in 0..20 {
    cost = random_cost(edit rng)
    (max_offset, max_drift) = (F64(rng.below(5)) * 5.0, F64(rng.below(5)) * 2.5)
    expect_cheapest(cost, 0.0, max_offset, max_drift)
    fixed = random_fixed(edit rng, cost.fixed.size, max_offset, max_drift)
    expect_cheapest(with_fixed(cost, fixed), 0.0, max_offset, max_drift)
  }
}

// Many voices hold notes that are out of reach, some far more firmly than others. At the drift
// bound they crowd each other, so the search often pins several that it later has to let go.
fn crowded_cost(edit rng: random.Rng, level: F64) -> Cost {
  voices = 8 + rng.below(9)
  var stretches = List<Stretch>(), holds = List<Anchor>()
  for voice in 0..voices {
    holds.push(Anchor { voice, cents: random_cents(edit rng), weight: random_weight(edit rng) })
    if voice > 0 {
      (lower, cents) = (rng.below(voice), random_cents(edit rng))
      stretches.push(Stretch { lower, upper: voice, cents, weight: random_weight(edit rng) })
    }
  }

  Cost.new(List.filled(voices, none), Terms { stretches, anchors: holds }, level)
}

test "a crowded chord is tuned as cheaply as it can be, from any level" (seed: u32) {
  var rng = random.new(seed)
  for _ in 0..5 {
    (max_offset, max_drift) = (F64(4 + rng.below(5)), F64(rng.below(5)))
    level = max_drift * F64(rng.below(5) - 2) / 2.0
    cost = crowded_cost(edit rng, level)
    expect_cheapest(cost, level, max_offset, max_drift)
    fixed = random_fixed(edit rng, cost.fixed.size, max_offset, max_drift)
    expect_cheapest(with_fixed(cost, fixed), level, max_offset, max_drift)
  }
}
