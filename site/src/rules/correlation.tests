import ./samples { pair }

test "two sources that both follow a third can't be opposed, or even independent" {
  expect conflict([pair(1, 2, 0.9), pair(1, 3, 0.9), pair(2, 3, -0.9)]) == [1, 2, 3]
  expect conflict([pair(1, 2, 0.9), pair(1, 3, 0.9)]) == [1, 2, 3]
  expect conflict([pair(1, 2, 0.9), pair(1, 3, 0.9), pair(3, 2, 0.9)]) is none
}

test "a set can be impossible though every three of its sources are fine" {
  expect conflict([pair(1, 2, 0.6), pair(1, 3, 0.6)]) is none
  expect conflict([pair(1, 2, 0.6), pair(1, 3, 0.6), pair(1, 4, 0.6)]) == [1, 2, 3, 4]
}

test "a pair that has nothing to do with the conflict isn't blamed" {
  pairs = [pair(7, 8, 0.5), pair(1, 2, 0.9), pair(1, 3, 0.9)]
  expect conflict(pairs) == [1, 2, 3]
  expect nearest_possible(pairs, 0) is none
}

test "the nearest possible coefficient is on the very edge" {
  // The edge is at 0.9 × 0.9 − (1 − 0.9²).
  expect nearest_possible([pair(1, 2, 0.9), pair(1, 3, 0.9), pair(2, 3, -0.9)], 2) == 0.62
}

test "three sources are judged as their determinant says" (
  a: Coefficient,
  b: Coefficient,
  c: Coefficient,
) {
  (x, y, z) = (a.units, b.units, c.units)
  determinant = 1_000_000 + 2 * x * y * z - 100 * (x * x + y * y + z * z)
  expect (conflict([pair(1, 2, a), pair(3, 1, b), pair(2, 3, c)]) is none) == (determinant >= 0)
}

test "the search agrees with trying every coefficient" (
  a: Coefficient,
  b: Coefficient,
  c: Coefficient,
  d: Coefficient,
) {
  set_time_limit(120s)
  others = [pair(2, 3, b), pair(3, 4, c), pair(4, 1, d)]
  var possible = List<Coefficient>()
  for units in -100..=100 {
    if conflict([pair(1, 2, Hundredths.units(units))] + others) is none {
      possible.push(Hundredths.units(units))
    }
  }

  expect nearest_possible([pair(1, 2, a)] + others, 0)
    == possible.min_by(it => (it.units - a.units).abs())
}
