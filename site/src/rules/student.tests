// The chance that Student's t is within ±limit (Abramowitz and Stegun, 26.7.3 and 26.7.4).
fn chance_within(limit: Hundredths, degrees: Int) -> F64 {
  angle = (F64(limit) / F64(degrees).sqrt()).atan()
  is_odd = degrees % 2 == 1
  var sum = 0.0, term = if is_odd { angle.cos() } else { 1.0 }
  for power in degrees % 2..degrees - 1 by 2 {
    sum += term
    term *= angle.cos() * angle.cos() * F64(power + 1) / F64(power + 2)
  }

  if is_odd { (angle + angle.sin() * sum) / 1.0.asin() } else { angle.sin() * sum }
}

fn is_least_that_covers(k: Hundredths, degrees: Int) -> Bool {
  chance_within(k - 0.01, degrees) < 0.9545 <= chance_within(k, degrees)
}

test "each factor is the least of two decimals that covers 95.45%" {
  for degrees in 1..=1_000 { expect is_least_that_covers(t(degrees), degrees) }
  for degrees in [1_001, 5_000, 100_000] { expect is_least_that_covers(t(1_000), degrees) }
  expect [t(1), t(10), t(251), t(252)] == [13.97, 2.29, 2.02, 2.01]
}
