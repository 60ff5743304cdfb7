fn is_possible(rows: List<List<Int>>) -> Bool {
  if not every i in 0..rows.size { rows[i].size == i + 1 } { panic("that isn't a triangle") }
  contradiction(rows.map(row => row.map(n => Integer.from_int(n)))) is none
}

test "a matrix on the very edge is possible, and one just past it isn't" {
  expect is_possible([[100], [-50, 100], [-50, -50, 100]])
  expect not is_possible([[100], [-51, 100], [-50, -50, 100]])
  expect is_possible([[100], [100, 100], [100, 100, 100]])
  expect not is_possible([[100], [99, 100], [100, 100, 100]])
  expect is_possible([])
}

// This also tries the exact division, which the proof takes on trust since it panics otherwise.
test "the covariances of real data are always possible" (series: List<(i8, i8, i8, i8)>) {
  rows = List.filled_by(series.size, i => List.filled_by(i + 1, j => {
    (a, b) = (series[i], series[j])
    Int(a.0) * b.0 + Int(a.1) * b.1 + Int(a.2) * b.2 + Int(a.3) * b.3
  }))

  expect is_possible(rows)
}
