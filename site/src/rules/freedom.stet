// The effective degrees of freedom, by the Welch–Satterthwaite formula (GUM G.4.1):
//
//     ν = u⁴ / Σ (uᵢ⁴ / νᵢ)
//
// Each uᵢ⁴/νᵢ is called a weight. It's a whole number of square grains, and is rounded down while
// u² is rounded up. So degrees that come to exactly 8 are never taken for a hair under, and so
// for 7.
import big { Integer }
import ./correlation { Hundredths }
import ./fraction { Fraction }
import ./gum
import ./student
import ./term

// `square` is uᵢ². A source with unlimited degrees weighs nothing.
pub fn weight(square: Fraction, degrees: Int?) -> Integer {
  claim result.value() == gum.weight(square.ratio(), degrees)

  count = degrees else return Integer.from_int(0)
  top = square.top.mul(term.grains_per_unit())
  below = top.mul(top).div_rem_floor(square.bottom.mul(square.bottom).mul_int(count))
    else panic("limited degrees are at least 1")
  below.quotient
}

// `total` is u² in grains, and `weights` is the sum of the weights. None means unlimited.
pub fn effective(total: Integer, weights: Integer) -> Integer? {
  claim result?.value() == gum.effective_degrees(total.value(), weights.value())

  total.mul(total).div_rem_floor(weights)?.quotient
}

// The k for 95%. There's always at least one degree, unless limited ones are correlated.
pub fn coverage(total: Integer, weights: Integer) -> Hundredths {
  claim result.units == gum.coverage_for(total.value(), weights.value())

  degrees = effective(total, weights) else return 2
  student.t(min(degrees.to_int() else 1_000, 1_000))
}
