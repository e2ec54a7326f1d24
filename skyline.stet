// Solves symmetric linear equations in which each unknown is only tied to those near it. The time
// grows with the number of unknowns, and not with its cube as in cholesky.stet.

import ./wide { Remainder, Wide }

// `rows[i][gap]` is the entry in row i and column i - gap. Those further from the diagonal are 0.
pub type Skyline { pub readonly rows: List<List<Wide>> }
  claim every i, row in @rows { 1 <= row.size <= i + 1 }

// A matrix as L D Lᵀ. The rows hold L in the same way, with the reciprocals of D on its diagonal.
pub type Factors { pub readonly rows: List<List<Wide>> }
  claim every i, row in @rows { 1 <= row.size <= i + 1 }

// Makes a matrix of zeros.
pub fn Skyline.new(size: Size) -> Skyline {
  claim result.rows.size == size

  Skyline { rows: List.filled(size, [Wide(0.0)]) }
}

// Adds to an entry, and so to its mirror image.
pub fn Skyline.add(edit self, i: Size, j: Size, amount: F64) {
  require i < @rows.size, j < @rows.size
  claim @rows.size == old @rows.size

  gap = (i - j).abs()
  edit row = @rows[max(i, j)]
  row.grow_to(gap + 1, Wide(0.0))
  row[gap] = row[gap].plus(Wide(amount))
}

// Returns the vector that a matrix took to `product`, once that matrix has been factored.
pub fn Factors.solve(self, product: [Wide]) -> List<Wide> {
  require product.size == @rows.size
  claim result.size == product.size
  claim never panics

  var solution = copy product
  for i, row in @rows {
    var rest = Remainder(solution[i])
    for gap in reverse 1..row.size { rest.subtract(row[gap], solution[i - gap]) }
    solution[i] = rest.value()
  }

  for i, row in @rows { solution[i] = solution[i].times(row[0]) }
  for i, row in reverse @rows {
    for gap in 1..row.size {
      solution[i - gap] = solution[i - gap].minus(row[gap].times(solution[i]))
    }
  }

  solution
}

// The matrix needn't be positive definite, but its rows aren't swapped, so the first n equations
// have to settle the first n unknowns.
pub fn Skyline.factor(take self) -> Factors {
  claim result.rows.size == old @rows.size
  claim never panics

  for i in 0..@rows.size {
    width = @rows[i].size
    for gap in reverse 1..width { @rows[i][gap] = eliminated(@rows[i][gap..], @rows[i - gap]) }

    var pivot = Remainder(@rows[i][0])
    for gap in reverse 1..width {
      ratio = @rows[i][gap].times(@rows[i - gap][0])
      pivot.subtract(ratio, @rows[i][gap])
      @rows[i][gap] = ratio
    }

    @rows[i][0] = pivot.value().reciprocal()
  }

  Factors { rows: @rows }
}

// Returns a row's first entry, less the products of its others with those of an earlier row. It
// begins furthest from the diagonal, since the nearest entries have only just been worked out.
fn eliminated(row: [Wide], earlier: [Wide]) -> Wide {
  proved require not row.is_empty()

  var entry = Remainder(row[0])
  for gap in reverse 1..min(row.size, earlier.size) { entry.subtract(row[gap], earlier[gap]) }
  entry.value()
}
