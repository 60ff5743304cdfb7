// From a total to its expanded uncertainty: which k it has, and its square with that k.
import big { Integer }
import ./budget { Method }
import ./correlation { Hundredths }
import ./fraction { Fraction }
import ./freedom
import ./term

// `sums` gives the total and the sum of the weights. They may be slow to work out, so it's only
// called if k isn't fixed.
pub fn coverage(
  method: Method,
  fixed: Hundredths,
  sums: pure fn() -> (Integer, Integer),
) -> Hundredths {
  match method {
    :fixed => fixed
    :worked_out => {
      (total, weights) = sums()
      freedom.coverage(total, weights)
    }
  }
}

// A total times k², in millionths of a decibel. The total is in grains times `scale`, and k is in
// hundredths.
pub fn square(total: Integer, k: Hundredths, scale: Int = 1) -> Fraction {
  require scale > 0
  claim result.top.value() == total.value() * k.units * k.units
  claim result.bottom.value() == term.grains() * 100 * 100 * scale

  // A budget's correlations are possible, so its total is never negative.
  Fraction.over(total.mul_int(k.units * k.units), term.grains_per_unit().mul_int(100 * 100 * scale))
}
