fn stated(size: Magnitude, distribution: Distribution) -> Spread {
  :stated(Stated { size, distribution })
}

// The standard deviation in millionths of a decibel, rounded down.
fn millionths(spread: Spread, sensitivity: Sensitivity = 1) -> Int? {
  effect_of(spread, sensitivity).root_down().to_int()
}

fn with_bands(ranges: [(Frequency, Frequency)]) -> Source {
  bands = ranges.map(((from, to)) => Band { from, to, spread: stated(1, :normal) })
  Source { id: 1, name: "Noise", unit: "dB", sensitivity: 1, bands }
}

test "each distribution has the divisor that the GUM gives it" {
  expect millionths(stated(1, :normal)) == 1_000_000
  expect millionths(stated(1, :normal_k2)) == 500_000
  expect millionths(stated(1, :normal_k3)) == 333_333
  expect millionths(stated(1, :rectangular)) == 577_350
  expect millionths(stated(1, :triangular)) == 408_248
  expect millionths(stated(1, :u_shaped)) == 707_106
}

test "the sensitivity converts to decibels, whatever its sign" {
  expect millionths(stated(3, :normal_k2), sensitivity: -0.004) == 6_000
}

test "the twenty temperatures of GUM 4.4.3 have a mean whose deviation is 0.333" {
  readings: Readings = [
    96.90, 98.18, 98.25, 98.61, 99.03, 99.49, 99.56, 99.74, 99.89, 100.07,
    100.33, 100.42, 100.68, 100.95, 101.11, 101.20, 101.57, 101.84, 102.36, 102.72,
  ]
  expect millionths(:readings(readings)) == 332_915
}

test "two readings give half their difference, and equal ones give nothing" {
  expect millionths(:readings([-26.02, -26.06])) == 20_000
  expect millionths(:readings([5, 5, 5])) == 0
}

test "a band includes both of its ends, and nothing beyond them" {
  source = with_bands([(100, 200), (400, 800)])
  expect source.band_at(100)?.to == 200 and source.band_at(200)?.to == 200
  expect source.band_at(400)?.to == 800
  expect source.band_at(99.99) is none and source.band_at(200.01) is none
}

test "one band may start where another ends, but may go no further into it" {
  expect with_bands([(1_000, 5_000), (20, 1_000)]).overlap() is none
  expect with_bands([(20, 999.99), (1_000, 5_000)]).overlap() is none
  expect with_bands([(20, 100.01), (100, 5_000)]).overlap() == 100
  expect with_bands([(100, 5_000), (100, 5_000)]).overlap() == 100
}

test "a band of one frequency may not touch another" {
  other: (Frequency, Frequency) = each((20, 1_000), (1_000, 5_000), (20, 5_000), (1_000, 1_000))
  expect with_bands([other, (1_000, 1_000)]).overlap() == 1_000
  expect with_bands([(1_000, 1_000), other]).overlap() == 1_000
}

test "an overlap is named where it begins, whichever bands come first" {
  expect with_bands([(20, 1_000), (500, 2_000), (100, 600)]).overlap() == 100
}

test "where two bands meet, the larger deviation counts, then the fewer degrees, then the upper" {
  limited = Spread.stated(Stated { size: 1, distribution: :normal, degrees: 2 })
  (below, above, is_lower): (Spread, Spread, Bool) = each(
    (stated(0.06, :normal_k2), stated(0.04, :normal_k2), true),
    (stated(0.04, :normal_k2), stated(0.07, :normal_k2), false),
    (stated(0.04, :normal), stated(0.07, :normal_k2), true),
    (stated(1.000001, :normal), limited, true),
    (limited, stated(2, :normal_k2), true),
    (limited, :readings([0, 2]), false),
    (:readings([0, 2]), limited, true),
    (stated(1, :normal), stated(2, :normal_k2), false),
  )
  lower = Band { from: 20, to: 100, spread: below }
  upper = Band { from: 100, to: 5_000, spread: above }
  bands: List<Band> = each([lower, upper], [upper, lower])
  source = Source { ..with_bands([]), bands }
  expect source.band_at(100) == if is_lower { lower } else { upper }
  expect source.band_at(99.99) == lower and source.band_at(100.01) == upper
}

test "the most readings, as far apart as they may be, have a scatter" {
  // Here s is 10⁶·√(1000/999), so the mean's deviation is 10⁶/√999.
  readings = List<Reading>.filled_by(1_000, i => if i % 2 == 0 { 1_000_000 } else { -1_000_000 })
  expect millionths(:readings(readings)) == 31_638_599_858
}

test "the divisor that's shown is the one that's used" {
  distribution = each(Distribution.all)
  shown = distribution.divisor
  expect shown == "√{distribution.divisor_squared}"
    or shown.to_int().map(k => k * k) == distribution.divisor_squared
  if distribution.label.strip_prefix("Normal, k = ") is some(k) { expect k == shown }
}
