import random

fn solved(take matrix: Skyline, product: [F64]) -> List<F64> {
  matrix.factor().solve(product.map(entry => Wide(entry))).map(entry => entry.high)
}

test "no equations have an empty solution" { expect solved(Skyline(0), []).is_empty() }

// Each diagonal entry outweighs the rest of its row, so that no rows need swapping.
test "it finds the vector that made a product, whatever the rows' lengths and signs" (seed: u32) {
  var rng = random.new(seed)
  size = Size(1 + rng.below(12))
  vector = List.filled_by(size, _ => F64(1 + rng.below(9)))
  var matrix = Skyline(size), product = List<F64>()
  for i in 0..size {
    diagonal = [-100.0, 100.0][rng.below(2)]
    matrix.add(i, i, diagonal)
    product.push(diagonal * vector[i])
  }

  for _ in 0..2 * size {
    (i, j, entry) = (rng.below(size), rng.below(size), F64(rng.below(7) - 3))
    matrix.add(i, j, entry)
    product[i] += entry * vector[j]
    if i != j { product[j] += entry * vector[i] }
  }

  expect solved(matrix, product) == vector
}

test "a weight of 1e-19 still decides what weights of a million leave open" {
  var matrix = Skyline(1000)
  for i in 0..1000 { matrix.add(i, i, 1e-19) }
  for i in 1..1000 {
    matrix.add(i, i, 1e6)
    matrix.add(i - 1, i - 1, 1e6)
    matrix.add(i, i - 1, -1e6)
  }

  expect solved(matrix, List.filled(1000, 7e-19)).all(entry => (entry - 7.0).abs() < 1e-5)
}
