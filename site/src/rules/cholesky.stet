// Linear algebra for a symmetric, positive definite matrix.

// Row r has the r + 1 entries up to the diagonal.
pub type Triangle = List<List<F64>>

pub spec fn is_triangle(rows: Triangle) -> Bool {
  every at, row in rows { row.size == at + 1 }
}

// The triangle L for which the matrix is L times its transpose.
pub type Cholesky { pub readonly rows: Triangle }
  claim is_triangle(@rows)

pub fn Cholesky.of(take matrix: Triangle) -> Cholesky {
  proved require is_triangle(matrix)
  claim result.rows.size == old matrix.size
  claim never panics

  var rows = matrix
  for row in 0..rows.size {
    for column in 0..=row {
      rest = rows[row][column] - dot(rows[row], rows[column], 0, column)
      rows[row][column] = if column == row { rest.sqrt() } else { rest / rows[column][column] }
    }
  }

  Cholesky { rows }
}

// The vector that the matrix turns into `target`.
pub fn Cholesky.solve(self, target: [F64]) -> List<F64> {
  require target.size == @rows.size
  claim result.size == @rows.size
  claim never panics

  var answer = @solve_forward(target, 0)
  for at, row in reverse @rows {
    answer[at] /= row[at]
    for column in 0..at { answer[column] -= row[column] * answer[at] }
  }

  answer
}

pub fn Cholesky.inverse_diagonal(self) -> List<F64> {
  size = @rows.size
  List.filled_by(size, at => {
    column = @solve_forward(List.filled_by(size, row => if row == at { 1.0 } else { 0.0 }), at)
    dot(column, column, at, size)
  })
}

pub fn Cholesky.log_determinant(self) -> F64 { 2.0 * @rows.sum(row => row[row.size - 1].ln()) }

// Solves for L alone. The target's entries before `start` are zeros, which stay so.
fn Cholesky.solve_forward(self, take target: List<F64>, start: Size) -> List<F64> {
  var answer = target
  for at in start..@rows.size {
    answer[at] = (answer[at] - dot(@rows[at], answer, start, at)) / @rows[at][at]
  }

  answer
}

fn dot(left: [F64], right: [F64], start: Size, end: Size) -> F64 {
  require end <= left.size and end <= right.size  // This takes the guards out of the hottest loop.

  var total = 0.0
  for at in start..end { total += left[at] * right[at] }
  total
}

test "a matrix whose inverse was worked out by hand" {
  factor = Cholesky.of([[2.0], [-1.0, 2.0], [0.0, -1.0, 2.0]])
  expect factor.solve([0.0, 0.0, 4.0]).map(x => x.round_to(9)) == [1.0, 2.0, 3.0]
  expect factor.inverse_diagonal().map(x => x.round_to(9)) == [0.75, 1.0, 0.75]
  expect factor.log_determinant().exp().round_to(9) == 4.0
}
