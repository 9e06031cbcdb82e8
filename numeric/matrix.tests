fn square(rows: [[F64; 2]; 2]) -> Matrix { Matrix.new(2, (row, column) => rows[row][column]) }

test "a zero on the diagonal doesn't stop an inverse" {
  expect square([[0.0, 2.0], [4.0, 2.0]]).inverse() == square([[-0.25, 0.25], [0.5, 0.0]])
}

test "a tiny entry isn't used as a pivot" {
  rows = each([[1e-20, 1.0], [-1.0, 1.0]], [[-1.0, 1.0], [1e-20, 1.0]])
  inverse = square(rows).inverse() else panic("it isn't singular")
  expect inverse.times(square(rows).times([1.0, 1.0])) == [1.0, 1.0]
}

expect square([[1.0, 2.0], [2.0, 4.0]]).inverse() is none
expect square([[1.0, 2.0], [2.0, 4.0]]).norm() == 5.0
expect square([[1.0, 2.0], [3.0, 4.0]]).times([1.0, 10.0]) == [21.0, 43.0]
