test "it solves three equations" {
  matrix = [[4.0, 12.0, -16.0], [12.0, 37.0, -43.0], [-16.0, -43.0, 98.0]]
  expect Cholesky(3, (i, j) => matrix[i][j]).solve([-68.0, -191.0, 364.0]) == [1.0, -2.0, 3.0]
}

test "no equations have an empty solution" {
  expect Cholesky(0, (_, _) => 1.0).solve([]).is_empty()
}
