// Decides exactly whether a symmetric matrix is positive semidefinite. For a matrix of
// correlations, that's whether any real quantities could have them. If not, some weighted sum of
// the quantities would have a negative variance.
import big { Integer }
import ./matrix_proof { is_reduction, is_semidefinite, is_triangle, row_sum, variance }

// The lower half of a symmetric matrix, so that row i has i + 1 entries.
pub type Triangle = List<List<Integer>>

// Returns the weights of a sum whose variance would be negative, if there's any such sum.
pub fn contradiction(rows: Triangle) -> List<Integer>? {
  proved require is_triangle(rows)
  claim if result is some(weights) {
    weights.size == rows.size and variance(rows, weights, rows.size) < 0
  }

  claim if result is none { is_semidefinite(rows, rows.size) }

  eliminate(rows, rows.size, Integer.from_int(1))
}

// Looks at the first `size` rows, and takes out the last of them by Bareiss's method.
fn eliminate(rows: Triangle, size: Int, previous_pivot: Integer) -> List<Integer>? {
  proved require is_triangle(rows), 0 <= size <= rows.size, previous_pivot.value() > 0
  claim if result is some(weights) { weights.size == size and variance(rows, weights, size) < 0 }
  claim if result is none { is_semidefinite(rows, size) }

  if size == 0 { return none }
  last = size - 1
  pivot = rows[last][last]
  if pivot.sign() < 0 {
    weights = only(last, Integer.from_int(1), size)
    proof matrix_proof.one_weight(rows, weights, last, size)
    return weights
  }

  if pivot.sign() == 0 {
    // What has no variance left can't move with anything else.
    if rows[last][..last].find_where(it => not it.is_zero()) is some(partner) {
      return outweigh(rows, last, partner)
    }

    proof matrix_proof.empty_row(rows, last)
    found = try eliminate(rows, last, previous_pivot)
    return extend(rows, found, Integer.from_int(1), Integer.from_int(0))
  }

  reduced = reduce(rows, last, previous_pivot)
  proof matrix_proof.completing_the_square(rows, reduced, last, previous_pivot.value())
  found = try eliminate(reduced, last, pivot)
  proof matrix_proof.reduced_variance(rows, reduced, last, previous_pivot.value(), found, last)
  extend(rows, found, pivot, weigh_row(rows, found).neg())
}

// Returns `size` weights, which are all zero but one.
fn only(position: Int, weight: Integer, size: Size) -> List<Integer> {
  List.filled_by(size, i => if i == position { weight } else { Integer.from_int(0) })
}

// The last row has no variance, so a large enough weight on it cancels all of its partner's.
fn outweigh(rows: Triangle, last: Int, partner: Int) -> List<Integer> {
  proved require is_triangle(rows), 0 <= partner < last < rows.size
  proved require rows[last][last].value() == 0, rows[last][partner].value() != 0
  claim result.size == last + 1 and variance(rows, result, last + 1) < 0

  weights = only(partner, rows[last][partner], last)
  proof matrix_proof.one_weight(rows, weights, partner, last)
  proof matrix_proof.one_weight_in_row(rows, last, weights, partner, last)
  extend(rows, weights, Integer.from_int(1), rows[partner][partner].abs().add_int(1).neg())
}

// Multiplies the weights by a factor, and adds one for the next row.
fn extend(rows: Triangle, weights: [Integer], factor: Integer, next: Integer) -> List<Integer> {
  spec last = weights.size
  claim result.size == last + 1
  claim variance(rows, result, last + 1)
    == factor.value() * factor.value() * variance(rows, weights, last)
      + 2 * next.value() * factor.value() * row_sum(rows, last, weights, last)
      + matrix_proof.entry(rows, last, last) * next.value() * next.value()

  var longer = weights.map(weight => weight.mul(factor))
  longer.push(next)
  proof matrix_proof.scaled(rows, weights, longer, factor.value(), last)
  proof matrix_proof.scaled_row(rows, last, weights, longer, factor.value(), last)
  longer
}

// The weighted sum of the first row that has no weight of its own yet.
fn weigh_row(rows: Triangle, weights: [Integer]) -> Integer {
  proved require is_triangle(rows), weights.size < rows.size
  claim result.value() == row_sum(rows, weights.size, weights, weights.size)

  var sum = Integer.from_int(0)
  for j, weight in weights {
    invariant sum.value() == row_sum(rows, weights.size, weights, j)

    sum = sum.add(rows[weights.size][j].mul(weight))
  }

  sum
}

fn reduce(rows: Triangle, last: Int, divisor: Integer) -> Triangle {
  proved require is_triangle(rows), 0 <= last < rows.size
  claim is_triangle(result) and result.size == last
  claim is_reduction(rows, result, last, divisor.value())

  List.filled_by(last, i => List.filled_by(i + 1, j => {
    minor = rows[last][last].mul(rows[i][j]).sub(rows[last][i].mul(rows[last][j]))
    divide_exactly(minor, divisor)
  }))
}

// Without this division, the entries would double in length at each step.
fn divide_exactly(minor: Integer, divisor: Integer) -> Integer {
  claim divisor.value() * result.value() == minor.value()

  division = minor.div_rem_floor(divisor) else panic("a pivot isn't zero")
  if not division.remainder.is_zero() { panic("by Sylvester's identity, nothing is left over") }
  division.quotient
}
