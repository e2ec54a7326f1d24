// Solves linear equations whose matrix is symmetric and positive definite.

import math

// The rows of a lower triangular matrix, which gives the original when multiplied by its transpose.
pub type Cholesky { pub readonly rows: List<List<F64>> }
  claim every i, row in @rows { row.size == i + 1 }

pub fn Cholesky.new(size: Size, entry: fn(Size, Size) -> F64) -> Cholesky {
  claim result.rows.size == size

  var rows = List<List<F64>>()
  for i in 0..size {
    var row = List<F64>()
    for j, above in rows {
      row.push((entry(i, j) - math.dot(row, above[..j])) / above[j])
    }

    row.push((entry(i, i) - math.dot(row, row)).sqrt())
    rows.push(row)
  }

  Cholesky { rows }
}

// Returns the vector that the original matrix takes to `product`.
pub fn Cholesky.solve(self, product: [F64]) -> List<F64> {
  require product.size == @rows.size
  claim result.size == product.size
  claim never panics

  var solution = List<F64>()
  for i, row in @rows {
    solution.push((product[i] - math.dot(solution, row[..i])) / row[i])
  }

  for i, row in reverse @rows {
    solution[i] /= row[i]
    for j in 0..i { solution[j] -= row[j] * solution[i] }
  }

  solution
}
