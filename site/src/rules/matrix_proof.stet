// What "positive semidefinite" means, and why each step in matrix.stet keeps the answer the same.
// Nothing in this file runs.
import big { Integer }
import ./matrix { Triangle }

pub spec fn is_triangle(rows: Triangle) -> Bool {
  every i in 0..rows.size { rows[i].size == i + 1 }
}

pub spec fn entry(rows: Triangle, i: Int, j: Int) -> Int {
  if 0 <= i < rows.size and 0 <= j < rows[i].size { rows[i][j].value() } else { 0 }
}

spec fn weight(weights: [Integer], i: Int) -> Int {
  if 0 <= i < weights.size { weights[i].value() } else { 0 }
}

// The weighted sum of the first `size` entries in a row.
pub spec fn row_sum(rows: Triangle, row: Int, weights: [Integer], size: Int) -> Int {
  if size <= 0 { return 0 }
  row_sum(rows, row, weights, size - 1) + entry(rows, row, size - 1) * weight(weights, size - 1)
}

// The variance of a weighted sum of the first `size` quantities, which is wᵀMw.
pub spec fn variance(rows: Triangle, weights: [Integer], size: Int) -> Int {
  if size <= 0 { return 0 }
  last = size - 1
  w = weight(weights, last)
  variance(rows, weights, last)
    + 2 * w * row_sum(rows, last, weights, last)
    + entry(rows, last, last) * w * w
}

// No weighted sum has a negative variance. Whole weights are enough, since they can be scaled.
pub spec fn is_semidefinite(rows: Triangle, size: Int) -> Bool {
  every weights: [Integer] { variance(rows, weights, size) >= 0 }
}

pub spec fn is_reduction(rows: Triangle, reduced: Triangle, last: Int, divisor: Int) -> Bool {
  every i in 0..last {
    every j in 0..=i {
      divisor * entry(reduced, i, j)
        == entry(rows, last, last) * entry(rows, i, j) - entry(rows, last, i) * entry(rows, last, j)
    }
  }
}

pub proof fn scaled_row(
  rows: Triangle,
  row: Int,
  from: [Integer],
  to: [Integer],
  factor: Int,
  size: Int,
) {
  require every i in 0..size { weight(to, i) == factor * weight(from, i) }
  claim row_sum(rows, row, to, size) == factor * row_sum(rows, row, from, size)

  if size > 0 { scaled_row(rows, row, from, to, factor, size - 1) }
}

pub proof fn scaled(rows: Triangle, from: [Integer], to: [Integer], factor: Int, size: Int) {
  require every i in 0..size { weight(to, i) == factor * weight(from, i) }
  claim variance(rows, to, size) == factor * factor * variance(rows, from, size)

  if size > 0 {
    scaled(rows, from, to, factor, size - 1)
    scaled_row(rows, size - 1, from, to, factor, size - 1)
  }
}

pub proof fn one_weight_in_row(rows: Triangle, row: Int, weights: [Integer], at: Int, size: Int) {
  require at >= 0, every i in 0..size { i == at or weight(weights, i) == 0 }
  claim row_sum(rows, row, weights, size)
    == if at < size { entry(rows, row, at) * weight(weights, at) } else { 0 }

  if size > 0 { one_weight_in_row(rows, row, weights, at, size - 1) }
}

pub proof fn one_weight(rows: Triangle, weights: [Integer], at: Int, size: Int) {
  require at >= 0, every i in 0..size { i == at or weight(weights, i) == 0 }
  claim variance(rows, weights, size)
    == if at < size {
      entry(rows, at, at) * weight(weights, at) * weight(weights, at)
    } else {
      0
    }

  if size > 0 {
    one_weight(rows, weights, at, size - 1)
    one_weight_in_row(rows, size - 1, weights, at, size - 1)
  }
}

proof fn zeros(rows: Triangle, row: Int, weights: [Integer], size: Int) {
  require every j in 0..size { entry(rows, row, j) == 0 }
  claim row_sum(rows, row, weights, size) == 0

  if size > 0 { zeros(rows, row, weights, size - 1) }
}

pub proof fn empty_row(rows: Triangle, last: Int) {
  require last >= 0, every j in 0..=last { entry(rows, last, j) == 0 }
  claim if is_semidefinite(rows, last) { is_semidefinite(rows, last + 1) }

  prove every weights: [Integer] {
    variance(rows, weights, last + 1) == variance(rows, weights, last)
  } by {
    zeros(rows, last, weights, last)
  }
}

proof fn reduced_row(
  rows: Triangle,
  reduced: Triangle,
  last: Int,
  divisor: Int,
  weights: [Integer],
  row: Int,
  size: Int,
) {
  require is_reduction(rows, reduced, last, divisor), 0 <= size <= row < last
  claim divisor * row_sum(reduced, row, weights, size)
    == entry(rows, last, last) * row_sum(rows, row, weights, size)
      - entry(rows, last, row) * row_sum(rows, last, weights, size)

  if size > 0 {
    reduced_row(rows, reduced, last, divisor, weights, row, size - 1)
  }
}

pub proof fn reduced_variance(
  rows: Triangle,
  reduced: Triangle,
  last: Int,
  divisor: Int,
  weights: [Integer],
  size: Int,
) {
  require is_reduction(rows, reduced, last, divisor), 0 <= size <= last
  claim divisor * variance(reduced, weights, size)
    == entry(rows, last, last) * variance(rows, weights, size)
      - row_sum(rows, last, weights, size) * row_sum(rows, last, weights, size)

  if size > 0 {
    reduced_variance(rows, reduced, last, divisor, weights, size - 1)
    reduced_row(rows, reduced, last, divisor, weights, size - 1, size - 1)
  }
}

// The pivot times the variance is a square plus a multiple of the reduced variance.
pub proof fn completing_the_square(rows: Triangle, reduced: Triangle, last: Int, divisor: Int) {
  require last >= 0, entry(rows, last, last) > 0, divisor > 0
  require is_reduction(rows, reduced, last, divisor)
  claim if is_semidefinite(reduced, last) { is_semidefinite(rows, last + 1) }

  pivot = entry(rows, last, last)
  if is_semidefinite(reduced, last) {
    prove every weights: [Integer] { variance(rows, weights, last + 1) >= 0 } by {
      reduced_variance(rows, reduced, last, divisor, weights, last)
      root = pivot * weight(weights, last) + row_sum(rows, last, weights, last)
      prove pivot * variance(rows, weights, last + 1)
        == root * root + divisor * variance(reduced, weights, last)
    }
  }
}
