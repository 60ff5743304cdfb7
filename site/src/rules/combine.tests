import ./budget { Draft }
import ./samples {
  at_95, band, budget_of, doubt, drift, estimated, pair, reference, scatter, draft_of,
  three_readings,
}
import ./source { Degrees, Distribution, Quantity, Reading, Stated }
import ./student

fn expanded(sources: List<Source>, pairs: List<Correlation> = [], at: Hertz = 1_000) -> Decibels {
  combine(budget_of(sources, pairs), at).reported()
}

test "independent sources combine by their squares, and an exact total isn't rounded" {
  expect expanded([doubt(1, 0.03), doubt(2, 0.04)]) == 0.1
  expect expanded([
    doubt(1, 0.05, :rectangular), doubt(2, 0.05, :rectangular), doubt(3, 0.05, :rectangular),
  ]) == 0.1
  expect expanded([]) == 0
}

test "a doubt that a float would lose still rounds the total up" {
  speck = doubt(3, 0.000001, sensitivity: 0.000001)
  expect expanded([doubt(1, 0.03), doubt(2, 0.04), speck]) == 0.11
}

test "sources that move together add, and cancel if they're opposed or pull opposite ways" {
  (a, b, reversed) = (doubt(1, 0.03), doubt(2, 0.04), doubt(2, 0.04, sensitivity: -1))
  expect expanded([a, b], [pair(1, 2, 1)]) == 0.14
  expect expanded([a, b], [pair(2, 1, -1)]) == 0.02
  expect expanded([a, reversed], [pair(1, 2, 1)]) == 0.02
  expect expanded([a, reversed], [pair(1, 2, -1)]) == 0.14
  expect expanded([doubt(1, 0.07, :u_shaped), doubt(2, 0.07, :u_shaped)], [pair(1, 2, -1)]) == 0
}

test "outside its range, neither a source nor its correlation counts" {
  treble = Source { ..doubt(2, 1), bands: [band(2_000, 4_000, 0.04), band(8_000, 8_000, 0.1)] }
  (sources, pairs) = ([doubt(1, 0.03), treble], [pair(1, 2, 1)])
  expect expanded(sources, pairs, at: 1_999.99) == 0.06
  expect expanded(sources, pairs, at: 2_000) == 0.14
  expect expanded(sources, pairs, at: 8_000) == 0.26
}

test "the largest budget that's allowed has a total" {
  sources = List.filled_by(budget.max_sources, id => doubt(id, 1_000_000, sensitivity: 1_000))
  var pairs = List<Correlation>()
  for j in 0..sources.size {
    for i in 0..j { pairs.push(pair(i, j, 1)) }
  }

  expect combine(budget_of(sources, pairs, coverage: 10), 1_000).reported() == 600_000_000_000
}

data DrawnSize { size: u16, distribution: Distribution, sensitivity: i16 }

// The textbook's double sum, in floats.
fn plain_variance(drawn: [DrawnSize], r: fn(Int, Int) -> F64) -> F64 {
  effects = drawn.map(it => {
    F64(it.size) / 1e3 * F64(it.sensitivity) / 1e3 / F64(it.distribution.divisor_squared).sqrt()
  })

  var sum = 0.0
  for i, a in effects {
    for j, b in effects { sum += r(i, j) * a * b }
  }

  sum
}

test "the total agrees with the textbook's formula" (drawn: [DrawnSize; 4], r: [Coefficient; 3]) {
  sources = List.filled_by(
    4,
    i => doubt(
      i,
      Quantity.units(Int(drawn[i].size) * 1_000),
      drawn[i].distribution,
      Quantity.units(Int(drawn[i].sensitivity) * 1_000),
    ),
  )
  pairs: List<Correlation> = [pair(0, 1, r[0]), pair(2, 1, r[1]), pair(0, 2, r[2])]
  possible = Budget.of(draft_of(sources, pairs)) else return
  expected = plain_variance(drawn, (i, j) => match (min(i, j), max(i, j)) {
    (0, 1) => F64(r[0])
    (1, 2) => F64(r[1])
    (0, 2) => F64(r[2])
    else => if i == j { 1.0 } else { 0.0 }
  })

  scale = plain_variance(drawn, (i, j) => if i == j { 1.0 } else { 0.0 })
  expect (combine(possible, 1_000).variance().to_float() / 1e12).is_near(
    expected,
    scale * 1e-12 + 1e-30,
  )
}

// A negative total would panic, and only this stands in for a proof that there's none.
test "sources that cancel exactly, at the edge of what's possible, leave next to nothing" (
  size: u16,
  distribution: Distribution,
  count: u8,
) {
  readings = List<Reading>.filled_by(2 + Int(count), i => Quantity.units(Int(size) * (i * i % 7)))
  pairs: List<Correlation> = [pair(0, 1, -0.5), pair(0, 2, -0.5), pair(1, 2, -0.5)]
  expect expanded(List.filled_by(3, id => doubt(id, Quantity.units(size), distribution)), pairs)
    == 0
  expect expanded(List.filled_by(3, id => scatter(id, readings)), pairs) <= 0.000001
}

// The effective degrees, k and the figure.
fn with_95(sources: List<Source>, pairs: List<Correlation> = []) -> (Int?, Hundredths, Decibels) {
  combination = combine(at_95(sources, pairs), 1_000)
  (combination.degrees()?.to_int(), combination.coverage, combination.reported())
}

test "with 95%, k is Student's t at the effective degrees" {
  expect with_95([three_readings()]) == (2, 4.53, 0.11)
  expect with_95([three_readings(), drift()]) == (8, 2.37, 0.078)
  expect with_95([scatter(1, [0, 0.02])]) == (1, 13.97, 0.14)
  expect with_95([reference(), scatter(2, [1, 1, 1])]) == (none, 2, 0.02)
  expect with_95([
    estimated(1, 0.025, 18), estimated(2, 0.0097, 25), estimated(3, 0.0029, 50),
    estimated(4, 0.0166, 2),
  ]) == (16, 2.17, 0.069)
}

test "correlations count toward the effective degrees, and a source outside its range doesn't" {
  sources: List<Source> = [doubt(1, 0.03), doubt(2, 0.03), estimated(3, 0.03, 2)]
  expect with_95(sources, [pair(1, 2, 1)]).0 == 50 and with_95(sources, [pair(1, 2, -1)]).0 == 2
  expect combine(at_95(sources), 10).degrees() is none
}

test "the largest budget that's allowed has a figure with 95% too" {
  sources = List.filled_by(budget.max_sources, id => Source {
    ..scatter(id, [-1_000_000, 1_000_000]),
    sensitivity: 1_000,
  })

  expect with_95(sources) == (60, 2.05, 16_000_000_000)
  expect with_95(sources[..1]) == (1, 13.97, 14_000_000_000)
}

// A standard deviation of some thousandths of a decibel.
data Known { size: u8, degrees: Degrees? }

test "the effective degrees agree with the textbook's formula, and the figure covers t times u" (
  known: [Known; 3],
) {
  sources = List.filled_by(3, id => {
    size = Quantity.units(Int(known[id].size) * 1_000)
    estimated(id, size, known[id].degrees)
  })

  // The sum is kept as an exact fraction.
  var variance = i128(0), top = i128(0), bottom = i128(1)
  for part in known {
    square = i128(part.size) * part.size
    variance += square
    degrees = part.degrees else continue
    (top, bottom) = (top * degrees + square * square * bottom, bottom * degrees)
  }

  expected: Int? = if top == 0 { none } else { Int(variance * variance * bottom / top) }
  (degrees, k, figure) = with_95(sources)
  expect degrees == expected
  expect k == if expected is some(count) { student.t(min(count, 1_000)) } else { 2 }
  expect i128(figure.units) * figure.units >= variance * k.units * k.units * 100
}
