// Exact fractions, and their square roots. With floats, the root of 0.03² + 0.04² may come out a
// hair above 0.05, or a sum a hair below its true value, and rounding upward would then go wrong.
import big { Integer }

// A fraction that is zero or more. It isn't kept in its lowest terms.
pub type Fraction { pub readonly top: Integer, pub readonly bottom: Integer }
  claim @top.value() >= 0 and @bottom.value() > 0

// A fraction for claims to use.
pub spec data Ratio { top: Int, bottom: Int } where bottom > 0

pub spec fn Ratio.times(self, top: Int, bottom: Int) -> Ratio {
  require bottom > 0

  Ratio { top: @top * top, bottom: @bottom * bottom }
}

pub spec fn Ratio.equals(self, other: Ratio) -> Bool { @top * other.bottom == other.top * @bottom }

pub spec fn Ratio.is_above(self, other: Ratio) -> Bool { @top * other.bottom > other.top * @bottom }

pub spec fn Ratio.root_down(self) -> Int {
  decreases max(@top, 0)
  claim result >= 0 and (result + 1) * (result + 1) * @bottom > @top
  claim result == 0 or result * result * @bottom <= @top

  if @top <= 0 { return 0 }
  next = Ratio { top: @top - 1, bottom: @bottom }.root_down() + 1
  if next * next * @bottom <= @top { next } else { next - 1 }
}

pub spec fn Ratio.root_up(self) -> Int {
  claim result >= 0 and result * result * @bottom >= @top
  claim result == 0 or (result - 1) * (result - 1) * @bottom < @top

  root = @root_down()
  if root * root * @bottom >= @top { root } else { root + 1 }
}

pub spec fn Fraction.ratio(self) -> Ratio { Ratio { top: @top.value(), bottom: @bottom.value() } }

// Whether n² is at least the fraction. For an n that isn't negative, that's whether n ≥ √fraction.
pub spec fn covers(n: Int, fraction: Fraction) -> Bool {
  n * n * fraction.bottom.value() >= fraction.top.value()
}

pub spec fn fits_under(n: Int, fraction: Fraction) -> Bool {
  n * n * fraction.bottom.value() <= fraction.top.value()
}

pub spec fn is_root_up(n: Int, fraction: Fraction) -> Bool {
  n >= 0 and covers(n, fraction) and (n == 0 or not covers(n - 1, fraction))
}

pub spec fn is_root_down(n: Int, fraction: Fraction) -> Bool {
  n >= 0 and fits_under(n, fraction) and not fits_under(n + 1, fraction)
}

pub fn Fraction.new(top: Int, bottom: Int) -> Fraction {
  require top >= 0, bottom > 0
  claim result.top.value() == top and result.bottom.value() == bottom

  Fraction { top: Integer.from_int(top), bottom: Integer.from_int(bottom) }
}

pub fn Fraction.over(take top: Integer, take bottom: Integer) -> Fraction {
  require top.sign() >= 0, bottom.sign() > 0
  claim result.top == top and result.bottom == bottom

  Fraction { top, bottom }
}

// Returns (top / bottom)².
pub fn square_of(top: Int, bottom: Int) -> Fraction {
  require bottom > 0
  claim result.top.value() == top * top and result.bottom.value() == bottom * bottom

  Fraction {
    top: Integer.from_int(top).mul_int(top),
    bottom: Integer.from_int(bottom).mul_int(bottom),
  }
}

pub fn Fraction.times(self, other: Fraction) -> Fraction {
  claim result.top.value() == @top.value() * other.top.value()
  claim result.bottom.value() == @bottom.value() * other.bottom.value()

  Fraction { top: @top.mul(other.top), bottom: @bottom.mul(other.bottom) }
}

// Returns -1, 0 or 1, as this fraction is less than, equal to or greater than the other.
pub fn Fraction.compare(self, other: Fraction) -> Int {
  claim (result > 0) == @ratio().is_above(other.ratio())
  claim (result == 0) == @ratio().equals(other.ratio())

  @top.mul(other.bottom).compare(other.top.mul(@bottom))
}

// Returns -1, 0 or 1, as n² is less than, equal to or greater than the fraction.
pub fn Fraction.compare_square(self, n: Integer) -> Int {
  claim (result >= 0) == covers(n.value(), self)
  claim (result <= 0) == fits_under(n.value(), self)

  n.mul(n).mul(@bottom).compare(@top)
}

pub fn Fraction.root_down(self) -> Integer {
  claim is_root_down(result.value(), self)
  claim result.value() == @ratio().root_down()

  // The library's square root isn't proved, so it only supplies the place to start looking.
  whole = @top.div_rounded(@bottom, :down) else panic("the bottom isn't zero")
  var root = whole.magnitude.sqrt().to_integer()
  while @compare_square(root) > 0 {
    invariant root.value() >= 0

    root = root.sub_int(1)
  }

  while @compare_square(root.add_int(1)) <= 0 {
    invariant root.value() >= 0 and fits_under(root.value(), self)

    root = root.add_int(1)
  }

  root
}

pub fn Fraction.root_up(self) -> Integer {
  claim is_root_up(result.value(), self)
  claim result.value() == @ratio().root_up()

  root = @root_down()
  if @compare_square(root) == 0 { root } else { root.add_int(1) }
}

pub fn divide_down(top: Integer, bottom: Integer) -> Integer {
  require bottom.sign() > 0
  claim result.value() == top.value().floor_div(bottom.value())

  top.div_rem_floor(bottom)?.quotient else panic("the bottom isn't zero")
}

pub fn divide_up(top: Integer, bottom: Integer) -> Integer {
  require bottom.sign() > 0
  claim result.value() == top.value().ceil_div(bottom.value())

  top.div_rounded(bottom, :ceiling) else panic("the bottom isn't zero")
}

// The nearest float, for drawing.
pub fn Fraction.to_float(self) -> F64 {
  @top.divide_to_float(@bottom) else panic("no figure on the page is too large for a float")
}

expect Fraction(25, 1).root_up().to_int() == 5
expect Fraction(2_501, 100).root_up().to_int() == 6
expect Fraction(2_499, 100).root_down().to_int() == 4
expect Fraction(0, 7).root_up().to_int() == 0
