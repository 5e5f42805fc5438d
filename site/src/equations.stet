// A sparse system of linear equations, solved by Cholesky's method. The matrix has to be symmetric
// and positive definite. A trunk conducts many thousand times better than a thread, which would
// stall an iterative solver, and doesn't trouble this one.

// Each row is stored from its first column that isn't zero, up to the diagonal. Its cell for a
// column is at `offsets[row] + column`.
pub type Equations { firsts: List<i32>, offsets: List<i32>, cells: List<F64>, totals: List<F64> }

pub fn Equations.new(first_columns: [Size]) -> Equations {
  var offsets = List<i32>(), size = 0
  for row, first in first_columns {
    offsets.push(i32(size - first))
    size += row - first + 1
  }

  Equations {
    firsts: first_columns.map(first => i32(first)),
    offsets,
    cells: List.filled(size, 0.0),
    totals: List.filled(first_columns.size, 0.0),
  }
}

// Adds to a cell of the matrix, and so to its mirror image too.
pub fn Equations.add(edit self, a: Size, b: Size, amount: F64) {
  require min(a, b) >= @firsts[max(a, b)]

  @cells[@offsets[max(a, b)] + min(a, b)] += amount
}

pub fn Equations.add_to_total(edit self, row: Size, amount: F64) { @totals[row] += amount }

// An unknown that no equation mentions comes out as zero.
pub fn Equations.solve(take self) -> List<F64> {
  for row in 0..@totals.size { @eliminate(row) }
  for row in reverse 0..@totals.size {
    @totals[row] /= @cells[@offsets[row] + row]
    for column in @firsts[row]..row {
      @totals[column] -= @cells[@offsets[row] + column] * @totals[row]
    }
  }

  @totals
}

// Replaces a row by that of the matrix's lower factor, and carries its total forward.
fn Equations.eliminate(edit self, row: Size) {
  offset = @offsets[row]
  for column in @firsts[row]..row {
    rest = @cells[offset + column] - @overlap(row, column)
    @cells[offset + column] = rest / @cells[@offsets[column] + column]
    @totals[row] -= @cells[offset + column] * @totals[column]
  }

  pivot = @cells[offset + row]
  @cells[offset + row] = if pivot == 0.0 { 1.0 } else { (pivot - @overlap(row, row)).sqrt() }
  @totals[row] /= @cells[offset + row]
}

// The dot product of two rows, over the columns before the earlier one's diagonal.
fn Equations.overlap(self, row: Size, earlier: Size) -> F64 {
  (a, b) = (@offsets[row], @offsets[earlier])
  var sum = 0.0
  for column in max(@firsts[row], @firsts[earlier])..i32(earlier) {
    sum += @cells[a + column] * @cells[b + column]
  }

  sum
}
