// An uncertainty is reported to two significant digits, and is always rounded upward.
import big { Integer }
import ./fraction { Fraction, Ratio, covers, is_root_up }

// Results are counted in millionths of a decibel.
pub type Decibels = Decimal(6)

// Whether n is zeros after its first two digits, as 7, 47 and 4700 are.
pub spec fn has_two_digits(n: Int) -> Bool { n < 100 or (n % 10 == 0 and has_two_digits(n / 10)) }

fn two_digits_up(n: Int) -> Int {
  require n >= 0
  claim result >= n and has_two_digits(result)
  claim every other: Int {
    if other >= n and has_two_digits(other) { result <= other }
  }

  if n < 100 { n } else { 10 * two_digits_up((n + 9) / 10) }
}

fn two_digits_down(n: Int) -> Int {
  require n >= 0
  claim 0 <= result <= n and has_two_digits(result)
  claim every other: Int {
    if other <= n and has_two_digits(other) { other <= result }
  }

  if n < 100 { n } else { 10 * two_digits_down(n / 10) }
}

// Whether `figure` is the lowest of two digits that is no less than the root of `square`.
pub spec fn is_rounded_up(figure: Decibels, square: Fraction) -> Bool {
  figure.units >= 0
    and has_two_digits(figure.units)
    and covers(figure.units, square)
    and (every lower in 0..figure.units { not (has_two_digits(lower) and covers(lower, square)) })
}

// Whether the root of `square` is above every figure of two digits that's within the target.
pub spec fn exceeds(square: Ratio, target: Decibels) -> Bool {
  every figure in 0..=target.units {
    if has_two_digits(figure) { figure * figure * square.bottom < square.top }
  }
}

// Returns the figure to report for an uncertainty, given its square in millionths of a decibel.
pub fn reported(square: Fraction) -> Decibels {
  claim is_rounded_up(result, square)
  claim every target: Decibels { (result > target) == exceeds(square.ratio(), target) }

  root = square.root_up().to_int() else panic("the limits on a budget keep its total in range")
  Decibels.units(two_digits_up(root))
}

pub type TenThousandths = Decimal(4)

// A standard deviation for a table, given its square. It has four decimals, and is rounded upward
// too.
pub fn deviation(square: Fraction) -> TenThousandths {
  claim result >= 0 and covers(result.units * 100, square)
  claim result == 0 or not covers((result.units - 1) * 100, square)

  root = square.times(Fraction(1, 100 * 100)).root_up()
  TenThousandths.units(root.to_int() else panic("the limits on a budget keep its total in range"))
}

// Whether the reported figure would be within the target. A total of 0.121 dB misses a target of
// 0.125 dB, since the certificate has to say 0.13 dB.
pub fn is_within(square: Fraction, target: Decibels) -> Bool {
  require target >= 0
  claim every figure: Decibels {
    if is_rounded_up(figure, square) { result == (figure <= target) }
  }

  claim result != exceeds(square.ratio(), target)

  square.compare_square(Integer.from_int(two_digits_down(target.units))) >= 0
}

// Writes a reported figure with both of its digits, as in 0.10 or 0.047.
pub fn figure_text(figure: Decibels) -> Text {
  if figure == 0 { return "0" }
  text = "{figure}"
  spare_zeros = ("{figure.units}".size - 2).clamp(0, 6)
  kept = text.first_bytes(text.size - spare_zeros)
  kept.strip_suffix(".") else kept
}
