// Small square matrices.
import math

pub type Matrix { rows: List<List<F64>> }
  claim every row in @rows { row.size == @rows.size }

pub inline fn Matrix.new(size: Size, entry: fn(Int, Int) -> F64) -> Matrix {
  claim result.size() == size

  Matrix { rows: List.filled_by(size, row => List.filled_by(size, column => entry(row, column))) }
}

pub fn Matrix.size(self) -> Size { @rows.size }

pub fn Matrix.times(self, vector: [F64]) -> List<F64> {
  require vector.size == @size()

  @rows.map(row => math.dot(row, vector))
}

// The square root of the sum of the entries' squares.
pub fn Matrix.norm(self) -> F64 { @rows.sum(row => math.dot(row, row)).sqrt() }

// Gauss-Jordan elimination with partial pivoting. Returns none if the matrix is singular.
pub fn Matrix.inverse(self) -> Matrix? {
  claim if result is some(inverse) { inverse.size() == @size() }

  size = @rows.size
  var reduced = copy self
  var inverse = Matrix.new(size, (row, column) => if row == column { 1.0 } else { 0.0 })
  for column in 0..size {
    best = reduced.pivot_row(column)
    reduced.rows.swap(column, best)
    inverse.rows.swap(column, best)

    multiples = reduced.rows.map(row => row[column])
    if multiples[column] == 0.0 { return none }
    reduced.eliminate(column, multiples)
    inverse.eliminate(column, multiples)
  }

  inverse
}

// The row, from the diagonal down, with the largest entry in this column.
fn Matrix.pivot_row(self, column: Size) -> Size {
  require column < @size()
  claim result < @size()

  var best = column
  for row in column + 1..@rows.size {
    if @rows[row][column].abs() > @rows[best][column].abs() { best = row }
  }

  best
}

// Divides the pivot row by its own multiple, and then takes each other row's multiple of it away.
fn Matrix.eliminate(edit self, pivot: Size, multiples: [F64]) {
  require pivot < @size() and multiples.size == @size()

  unit_row = @rows[pivot].map(entry => entry / multiples[pivot])
  for row, multiple in multiples {
    for column, entry in unit_row { @rows[row][column] -= multiple * entry }
  }

  @rows[pivot] = unit_row
}
