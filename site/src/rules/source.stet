// A source of doubt, and its conversion to a standard deviation.
import big { Integer }
import json { Json }
import ./fraction { Fraction, square_of }
import ./gum

// These limits are far beyond any calibration. They keep a budget's total within an Int.
pub type Quantity = Decimal(6)
pub type Reading = Quantity where -1_000_000 <= it <= 1_000_000
pub type Magnitude = Quantity where 0 <= it <= 1_000_000
pub type Sensitivity = Quantity where -1_000 <= it <= 1_000
pub type Readings = List<Reading> where 2 <= it.size <= 1_000

pub type Hertz = Decimal(2)
pub type Frequency = Hertz where 0 < it <= 1_000_000

// A size is divided by the root of `divisor_squared` to give a standard deviation (GUM 4.3).
pub table Distribution | label: Str      | divisor: Str | divisor_squared: Int {
  normal               | "Normal, k = 1" | "1"          | 1
  normal_k2            | "Normal, k = 2" | "2"          | 4
  normal_k3            | "Normal, k = 3" | "3"          | 9
  rectangular          | "Rectangular"   | "√3"         | 3
  triangular           | "Triangular"    | "√6"         | 6
  u_shaped             | "U-shaped"      | "√2"         | 2
}

// Degrees of freedom say how well a standard deviation is known (GUM G.3). None means unlimited.
pub type Degrees = Int where 1 <= it <= 1_000

pub data Stated { size: Magnitude, distribution: Distribution, degrees: Degrees? = none }

// How large a doubt is. That's either stated, as on a certificate, or seen in repeated readings.
pub type Spread = stated(Stated) | readings(Readings)

// A range of frequencies, which includes both of its ends. The page and README.md say "range", and
// the code says "band" because saved and downloaded budgets do.
pub data Band { from: Frequency, to: Frequency, spread: Spread } where from <= to

// The sensitivity is the effect on the result, in decibels for each of the source's own units.
pub data Source { key id: Int, name: Text, unit: Text, sensitivity: Sensitivity, bands: List<Band> }

pub Distribution is Json
pub Stated is Json
pub Spread is Json
pub Band is Json
pub Source is Json

pub fn Band.includes(self, frequency: Hertz) -> Bool {
  claim result == not (frequency < @from or frequency > @to)

  @from <= frequency <= @to
}

// Whether one band ends at this frequency and the other starts there. Neither is just that one.
spec fn meet_at(a: Band, b: Band, frequency: Hertz) -> Bool {
  a.from < a.to
    and b.from < b.to
    and ((a.to == frequency and b.from == frequency) or (b.to == frequency and a.from == frequency))
}

spec fn clash_at(a: Band, b: Band, frequency: Hertz) -> Bool {
  a.includes(frequency) and b.includes(frequency) and not meet_at(a, b, frequency)
}

// Returns the lowest frequency that two of the bands share, other than by meeting there.
pub fn Source.overlap(self) -> Hertz? {
  claim every frequency: Hertz {
    every j in 0..@bands.size {
      every i in 0..j {
        if clash_at(@bands[i], @bands[j], frequency) {
          result is some(start) and start <= frequency
        }
      }
    }
  }

  claim if result is some(frequency) {
    any j in 0..@bands.size {
      any i in 0..j { clash_at(@bands[i], @bands[j], frequency) }
    }
  }

  var lowest: Hertz? = none
  for j, later in @bands {
    invariant every done in 0..j {
      every i in 0..done { is_no_higher(lowest, first_clash(@bands[i], @bands[done])) }
    }

    invariant lowest is none or any done in 0..j {
      any i in 0..done { lowest == first_clash(@bands[i], @bands[done]) }
    }

    spec earlier = lowest
    for i in 0..j {
      invariant is_no_higher(lowest, earlier)

      start = first_clash(@bands[i], later) else continue
      lowest = min(start, lowest else start)
    }
  }

  lowest
}

// None is higher than any frequency.
spec fn is_no_higher(a: Hertz?, b: Hertz?) -> Bool {
  if b is some(high) { a is some(low) and low <= high }
}

fn first_clash(a: Band, b: Band) -> Hertz? {
  (start, end) = (max(a.from, b.from), min(a.to, b.to))
  if start < end or (start == end and (a.from == a.to or b.from == b.to)) { start } else { none }
}

// The band that counts at a frequency. Two may meet there, and then it's the more doubtful one.
pub fn Source.band_at(self, frequency: Hertz) -> Band? {
  claim (result is none) == (every band in @bands { frequency < band.from or band.to < frequency })
  claim if result is some(band) { @bands.has(band) and band.from <= frequency <= band.to }
  claim identical(result, gum.band_at(self, frequency))

  // A source is never given less doubt than one of its ranges states for the frequency.
  claim if @overlap() is none and result is some(counted) {
    every band in @bands {
      if band.includes(frequency) {
        not gum.variance(band.spread).is_above(gum.variance(counted.spread))
      }
    }
  }

  first = try @bands.first_where(band => band.includes(frequency))
  last = try @bands.last_where(band => band.includes(frequency))
  if first.from == last.from { return first }
  (lower, upper) = if first.from < last.from { (first, last) } else { (last, first) }
  if lower.spread.outweighs(upper.spread) { lower } else { upper }
}

// Of two ranges that meet, whether `a` counts and `b` doesn't.
spec fn is_preferred(a: Band, b: Band) -> Bool {
  if a.from < b.from {
    gum.outweighs(a.spread, b.spread)
  } else {
    not gum.outweighs(b.spread, a.spread)
  }
}

pub proof fn one_range_is_preferred(source: Source, frequency: Hertz, band: Band) {
  require source.overlap() is none, source.bands.has(band), band.includes(frequency)
  claim gum.band_at(source, frequency) is some(counted)
    and source.bands.has(counted)
    and counted.includes(frequency)
    and (identical(counted, band) or (counted.from != band.from and is_preferred(counted, band)))
}

// The order in which ranges were entered never decides which of them counts.
pub proof fn order_is_ignored(source: Source, reordered: Source, frequency: Hertz) {
  require source.overlap() is none, reordered.overlap() is none
  require is_permutation(source.bands, reordered.bands)
  claim gum.band_at(source, frequency) == gum.band_at(reordered, frequency)

  if gum.band_at(source, frequency) is some(band) {
    one_range_is_preferred(reordered, frequency, band)
  }

  if gum.band_at(reordered, frequency) is some(band) {
    one_range_is_preferred(source, frequency, band)
  }
}

fn Spread.outweighs(self, other: Spread) -> Bool {
  claim result == gum.outweighs(self, other)

  order = @variance().compare(other.variance())
  order > 0 or (order == 0 and are_fewer(@degrees(), other.degrees()))
}

pub fn are_fewer(degrees: Int?, than: Int?) -> Bool {
  claim result == gum.are_fewer(degrees, than)

  count = degrees else return false
  other = than else return true
  count < other
}

pub fn Spread.degrees(self) -> Int? {
  claim result == gum.degrees(self)

  match self {
    :stated(stated) => stated.degrees
    :readings(readings) => readings.size - 1
  }
}

// The square of the standard deviation, in millionths of the source's own unit.
pub fn Spread.variance(self) -> Fraction {
  claim result.ratio().equals(gum.variance(self))

  match self {
    :stated(stated) => {
      square_of(stated.size.units, 1).times(Fraction(1, stated.distribution.divisor_squared))
    }
    :readings(readings) => variance_of_mean(readings)
  }
}

// This is s²/n (GUM 4.2). Each distance from the mean is taken n times, which keeps it whole.
fn variance_of_mean(readings: Readings) -> Fraction {
  claim result.ratio().equals(gum.variance(:readings(readings)))

  // Readings that differ at all are never passed off as having no scatter.
  claim (result.top.value() == 0) == every reading in readings { reading == readings[0] }

  n = readings.size
  total = readings.sum(reading => reading.units)
  var squares = Integer.from_int(0)
  for done, reading in readings {
    invariant squares.value()
      == n * n * readings[..done].sum(x => x.units * x.units)
        - 2 * n * total * readings[..done].sum(x => x.units)
        + done * total * total
    invariant squares.value() >= 0
    invariant (squares.value() == 0) == every x in readings[..done] { n * x.units == total }

    distance = n * reading.units - total
    squares = squares.add(Integer.from_int(distance).mul_int(distance))
  }

  prove squares.value() == n * (n * readings.sum(x => x.units * x.units) - total * total)
  prove if every x in readings { x == readings[0] } { total == n * readings[0].units } by {
    sum_bounds(readings, x => x.units, readings[0].units, readings[0].units)
  }

  Fraction.over(squares, Integer.from_int(n * n * n * (n - 1)))
}

// The square of the standard deviation that a spread gives the result, in millionths of a decibel.
pub fn effect_of(spread: Spread, sensitivity: Sensitivity) -> Fraction {
  claim result.ratio().equals(gum.effect(spread, sensitivity))
  claim if spread is :stated(stated) {
    effect = stated.size.units * sensitivity.units
    result.top.value() == effect * effect
      and result.bottom.value() == stated.distribution.divisor_squared * 1_000_000 * 1_000_000
  }

  spread.variance().times(square_of(sensitivity.units, 1_000_000))
}
