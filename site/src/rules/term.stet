// The terms in the law of propagation of uncertainty (GUM 5.2.2):
//
//     u² = Σ uᵢ² + Σ 2·rᵢⱼ·uᵢ·uⱼ
//
// Each is a whole number of grains, and is rounded upward, so their sum is never too small.
import big { Integer }
import ./correlation { Coefficient }
import ./fraction { Fraction, divide_up, square_of }
import ./gum

// A grain is about 10⁻⁴³ dB². It's chosen so that the square of a stated size, or of the scatter in
// up to 22 readings, is a whole number of grains. If they add up to exactly 0.10 dB, it stays so.
const powers_of_ten = 100_000_000_000_000
const divisors = 232_792_560 * 232_792_560

// The number of grains in the square of a millionth of a decibel.
pub spec fn grains() -> Int {
  // So a grain is less than 10⁻⁴² dB².
  claim result > 1_000_000_000_000_000 * 1_000_000_000_000_000

  powers_of_ten * divisors
}

pub fn grains_per_unit() -> Integer {
  claim result.value() == grains()

  Integer.from_int(powers_of_ten).mul_int(divisors)
}

// Whether `term` is a source's own square, rounded up to a grain.
pub spec fn is_own_term(term: Int, square: Fraction) -> Bool {
  (top, bottom) = (square.top.value() * grains(), square.bottom.value())
  term * bottom >= top and (term - 1) * bottom < top
}

pub fn own_term(square: Fraction) -> Integer {
  claim is_own_term(result.value(), square)
  claim result.value() == gum.own_term(square.ratio())

  divide_up(square.top.mul(grains_per_unit()), square.bottom)
}

// Whether `term` is 2·r·√a·√b, rounded up to a grain. Both sides are squared, to be rid of the
// roots. Rounding a negative term upward makes it smaller in size.
pub spec fn is_shared_term(term: Int, r: Coefficient, a: Fraction, b: Fraction) -> Bool {
  top = a.top.value() * b.top.value() * (2 * r.units) * (2 * r.units) * grains() * grains()
  bottom = a.bottom.value() * b.bottom.value() * 100 * 100
  if r >= 0 {
    term >= 0
      and term * term * bottom >= top
      and (term == 0 or (term - 1) * (term - 1) * bottom < top)
  } else {
    term <= 0 and term * term * bottom <= top and (term - 1) * (term - 1) * bottom > top
  }
}

// `r` is the correlation between the two sources' effects on the result.
pub fn shared_term(r: Coefficient, a: Fraction, b: Fraction) -> Integer {
  claim is_shared_term(result.value(), r, a, b)
  claim result.value() == gum.shared_term(r.units, a.ratio(), b.ratio())

  in_grains = Fraction.over(grains_per_unit().mul(grains_per_unit()), Integer.from_int(1))
  square = a.times(b).times(square_of(2 * r.units, 100)).times(in_grains)
  if r >= 0 { square.root_up() } else { square.root_down().neg() }
}
