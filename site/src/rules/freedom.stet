// The effective degrees of freedom, by the Welch–Satterthwaite formula (GUM G.4.1):
//
//     ν = u⁴ / Σ (uᵢ⁴ / νᵢ)
//
// Each uᵢ⁴/νᵢ is called a weight. It's a whole number of square grains, and is rounded down while
// u² is rounded up. So degrees that come to exactly 8 are never taken for a hair under, and so
// for 7.
import big { Integer }
import ./correlation { Hundredths }
import ./fraction { Fraction, divide_down }
import ./gum
import ./student
import ./term

// `square` is uᵢ². A source with unlimited degrees weighs nothing.
pub fn weight(square: Fraction, degrees: Int?) -> Integer {
  require (degrees else 1) >= 1
  claim result.value() == gum.weight(square.ratio(), degrees)

  count = degrees else return Integer.from_int(0)
  in_grains = square.top.mul(term.grains_per_unit())
  (top, bottom) = (in_grains.mul(in_grains), square.bottom.mul(square.bottom).mul_int(count))
  divide_down(top, bottom)
}

// `total` is u² in grains, and `weights` is the sum of the weights. None means unlimited.
pub fn effective(total: Integer, weights: Integer) -> Integer? {
  claim result?.value() == gum.effective_degrees(total.value(), weights.value())

  // A total is never credited with more degrees than it has.
  claim if weights.value() > 0 {
    result is some(count) and count.value() * weights.value() <= total.value() * total.value()
  }

  total.mul(total).div_rem_floor(weights)?.quotient
}

// The k for 95%. There's always at least one degree, unless limited ones are correlated.
pub fn coverage(total: Integer, weights: Integer) -> Hundredths {
  require weights.sign() >= 0
  claim result.units == gum.coverage_for(total.value(), weights.value())

  // Limited degrees always cost something, however many there are.
  claim if weights.value() == 0 { result == 2 } else { result > 2 }

  degrees = effective(total, weights) else return 2
  student.t(min(degrees.to_int() else 1_000, 1_000))
}
