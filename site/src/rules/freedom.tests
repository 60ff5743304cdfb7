import ./source

// The effective degrees and k of some independent squares, each with its own degrees.
fn worked_out(parts: [(Fraction, Int?)]) -> (Int?, Hundredths) {
  var total = Integer.from_int(0), weights = Integer.from_int(0)
  for (square, degrees) in parts {
    total = total.add(term.own_term(square))
    weights = weights.add(weight(square, degrees))
  }

  (effective(total, weights)?.to_int(), coverage(total, weights))
}

test "the effective degrees are rounded down, and are unlimited if nothing weighs anything" {
  // That's 4² / (3² / 2), or 3.6.
  expect worked_out([(Fraction(3, 1), 2), (Fraction(1, 1), none)]) == (3, 3.31)
  expect worked_out([(Fraction(0, 1), 2), (Fraction(1, 1), none)]) == (none, 2)
  expect worked_out([]) == (none, 2)
}

test "degrees that are exactly whole stay so, though the squares aren't whole grains" (
  top: u32,
  bottom: u16,
  degrees: source.Degrees,
) {
  square = Fraction(Int(top) + 1, Int(bottom) + 1)
  expect worked_out([(square, degrees)]).0 == degrees
  expect worked_out([(square, degrees), (square, degrees)]).0 == 2 * degrees
  expect worked_out([(square, degrees), (square.times(Fraction(2, 1)), none)]).0 == 9 * degrees
}

test "the least doubt with limited degrees makes them limited, however many there are" {
  speck = Fraction(1, 1_000_000_000_000_000_000)
  expect worked_out([(speck, 1_000), (Fraction(1 << 60, 1), none)]).1 == 2.01
}
