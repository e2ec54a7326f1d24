import ./phrase_cost { Demand }
import ./terms { Stretch }

// Two voices are joined by a weight of 1. The third place is their total.
fn moves_near(stiffness: [F64; 3], pulls: [F64; 3], expected: [F64; 3]) -> Bool {
  unison = Stretch { lower: 0, upper: 1, cents: 0.0, weight: 1.0 }
  cost = PhraseCost.of_phrase([Demand { fixed: [none, none], stretches: [unison], ties: [] }], 0.0)
  springs = Springs(cost, cost.curvature(), copy stiffness[..])
  moves = springs.moves(cost, pulls.map(pull => Wide(pull)))
  every place, move in moves { (move - expected[place]).abs() < 1e-9 }
}

test "a stiff spring pins a voice or a total" {
  expect moves_near([stiff, slack, slack], [5.0, 6.0, 0.0], [0.0, 6.0, 6.0])
  expect moves_near([slack, slack, stiff], [0.0, 8.0, 5.0], [-2.0, 2.0, 0.0])
}

test "a softer one gives way by its stiffness" {
  expect moves_near([2.0, slack, slack], [0.0, 6.0, 0.0], [3.0, 9.0, 12.0])
  expect moves_near([slack, slack, 2.0], [0.0, 0.0, 6.0], [1.5, 1.5, 3.0])
}
