// The little linear algebra that the search needs. A matrix is a list of its rows.

pub type Vector = List<F64>
pub type Matrix = List<Vector>

pub fn zeros(size: Size) -> Vector { List.filled(size, 0.0) }

pub fn dot(a: [F64], b: [F64]) -> F64 {
  var total = 0.0
  for i in 0..a.size { total += a[i] * b[i] }
  total
}

// The matrix that's a part of the way from one to another.
pub fn blend(from: Matrix, to: Matrix, part: F64) -> Matrix {
  List.filled_by(from.size, row => List.filled_by(from[row].size, column => {
    from[row][column] + part * (to[row][column] - from[row][column])
  }))
}

pub fn times(matrix: [Vector], vector: [F64]) -> Vector { matrix.map(row => dot(row, vector)) }

// The curvature of a cost as it's felt along each pair of these directions.
pub fn along(curvature: [Vector], directions: [Vector]) -> Matrix {
  directions.map(direction => times(directions, times(curvature, direction)))
}

// A symmetric, positive definite matrix, in the form that Cholesky's method solves with.
pub type Factored { lower: Matrix }

pub fn Factored.new(take matrix: Matrix) -> Factored {
  for row in 0..matrix.size {
    for column in 0..=row {
      var rest = matrix[row][column]
      for k in 0..column { rest -= matrix[row][k] * matrix[column][k] }
      matrix[row][column] = if row == column { rest.sqrt() } else { rest / matrix[column][column] }
    }
  }

  Factored { lower: matrix }
}

// The vector that the matrix turns into `target`.
pub fn Factored.solve(self, take target: Vector) -> Vector {
  for row in 0..target.size {
    for k in 0..row { target[row] -= @lower[row][k] * target[k] }
    target[row] /= @lower[row][row]
  }

  for row in reverse 0..target.size {
    for k in row + 1..target.size { target[row] -= @lower[k][row] * target[k] }
    target[row] /= @lower[row][row]
  }

  target
}

expect times([[1.0, 2.0], [3.0, 4.0]], [1.0, -1.0]) == [-1.0, -1.0]
expect along([[2.0, 1.0], [1.0, 3.0]], [[1.0, 0.0], [1.0, 1.0]]) == [[2.0, 3.0], [3.0, 7.0]]
expect Factored([[4.0, 2.0], [2.0, 10.0]]).solve([8.0, 22.0]) == [1.0, 2.0]
