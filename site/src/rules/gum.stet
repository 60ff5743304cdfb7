// The GUM's formulas, written for a reader to compare with the standard. The code is proved against
// them, so they must never call it. They share only Student's table, which a test compares with the
// distribution itself. Nothing in this file runs.
import ./budget { Draft }
import ./correlation { Correlation }
import ./fraction { Ratio }
import ./source { Band, Distribution, Hertz, Sensitivity, Source, Spread }
import ./student
import ./term { grains }

// The square of what a stated size is divided by (GUM 4.3.3, 4.3.7 and 4.3.9).
spec fn divisor_squared(distribution: Distribution) -> Int {
  match distribution {
    :normal => 1 * 1
    :normal_k2 => 2 * 2
    :normal_k3 => 3 * 3
    :rectangular => 3
    :triangular => 6
    :u_shaped => 2
  }
}

// The square of a source's standard deviation, in millionths of its own unit.
pub spec fn variance(spread: Spread) -> Ratio {
  match spread {
    :stated(it) => Ratio {
      top: it.size.units * it.size.units,
      bottom: divisor_squared(it.distribution),
    }
    :readings(readings) => {
      // This is s²/n (GUM 4.2.3), where s² = (nΣx² − (Σx)²) / n(n − 1).
      n = readings.size
      sum = readings.sum(x => x.units)
      Ratio { top: n * readings.sum(x => x.units * x.units) - sum * sum, bottom: n * (n - 1) * n }
    }
  }
}

// The square of what it gives the result, c²u², in millionths of a decibel (GUM 5.1.3).
pub spec fn effect(spread: Spread, sensitivity: Sensitivity) -> Ratio {
  variance(spread).times(sensitivity.units * sensitivity.units, 1_000_000 * 1_000_000)
}

// A source's own term, u², rounded up to a grain (GUM 5.2.2).
pub spec fn own_term(square: Ratio) -> Int { (square.top * grains()).ceil_div(square.bottom) }

// The square of a correlation's term, (2·r·√a·√b)², in grains. `r` is in hundredths.
pub spec fn shared_square(r: Int, a: Ratio, b: Ratio) -> Ratio {
  a.times(b.top, b.bottom).times((2 * r) * (2 * r) * grains() * grains(), 100 * 100)
}

// A correlation's term, rounded up to a grain (GUM 5.2.2).
pub spec fn shared_term(r: Int, a: Ratio, b: Ratio) -> Int {
  if r >= 0 { shared_square(r, a, b).root_up() } else { -shared_square(r, a, b).root_down() }
}

// Whether one spread is more doubtful than another. Of two equal ones, it's the less well known.
pub spec fn outweighs(a: Spread, b: Spread) -> Bool {
  variance(a).is_above(variance(b))
    or (variance(a).equals(variance(b)) and are_fewer(degrees(a), degrees(b)))
}

// None means unlimited.
pub spec fn are_fewer(a: Int?, b: Int?) -> Bool {
  a is some(few) and (if b is some(more) { few < more })
}

// Where two ranges meet, the one that starts there counts unless the other outweighs it. That's the
// page's own rule, since the GUM has no ranges.
pub spec fn band_at(source: Source, frequency: Hertz) -> Band? {
  a = try source.bands.first_where(band => band.from <= frequency <= band.to)
  b = try source.bands.last_where(band => band.from <= frequency <= band.to)
  if a.from == b.from { return a }
  (ending, starting) = if a.from < b.from { (a, b) } else { (b, a) }
  if outweighs(ending.spread, starting.spread) { ending } else { starting }
}

// Outside its ranges, a source has no effect.
pub spec fn effect_at(source: Source, frequency: Hertz) -> Ratio {
  band = band_at(source, frequency) else return Ratio { top: 0, bottom: 1 }
  effect(band.spread, source.sensitivity)
}

// The squares have lost the signs of the sensitivities, so the coefficient takes their product's.
pub spec fn pair_term(pair: Correlation, sources: [Source], frequency: Hertz) -> Int {
  a = sources.first_where(it => it.id == pair.first) else return 0
  b = sources.first_where(it => it.id == pair.second) else return 0
  r = pair.coefficient.units
  shared_term(
    if a.sensitivity.units * b.sensitivity.units < 0 { -r } else { r },
    effect_at(a, frequency),
    effect_at(b, frequency),
  )
}

// The square of the combined standard uncertainty, in grains (GUM 5.2.2).
pub spec fn total(draft: Draft, frequency: Hertz) -> Int {
  draft.sources.sum(source => own_term(effect_at(source, frequency)))
    + draft.correlations.sum(pair => pair_term(pair, draft.sources, frequency))
}

// A range's degrees of freedom, which are none if they're unlimited (GUM G.3.3 and G.4.2).
pub spec fn degrees(spread: Spread) -> Int? {
  match spread {
    :stated(it) => it.degrees
    :readings(readings) => readings.size - 1
  }
}

// A source's u⁴/ν, rounded down to a square grain (GUM G.4.1).
pub spec fn weight(square: Ratio, freedom: Int?) -> Int {
  claim result >= 0

  count = freedom else return 0
  if count < 1 { return 0 }
  (square.top * grains() * square.top * grains()).floor_div(square.bottom * square.bottom * count)
}

pub spec fn weight_at(source: Source, frequency: Hertz) -> Int {
  band = band_at(source, frequency) else return 0
  weight(effect_at(source, frequency), degrees(band.spread))
}

pub spec fn weights(draft: Draft, frequency: Hertz) -> Int {
  draft.sources.sum(source => weight_at(source, frequency))
}

// u⁴ / Σ(uᵢ⁴/νᵢ), rounded down, or none for unlimited (GUM G.4.1).
pub spec fn effective_degrees(square: Int, sum: Int) -> Int? {
  if sum == 0 { none } else { (square * square).floor_div(sum) }
}

// The k for 95%, in hundredths (GUM G.6.4). Student's table runs from 1 to 1000 degrees.
pub spec fn coverage_for(square: Int, sum: Int) -> Int {
  count = effective_degrees(square, sum) else return 200
  student.t(max(1, min(count, 1_000))).units
}

// A frequency's k, in hundredths.
pub spec fn coverage(draft: Draft, frequency: Hertz) -> Int {
  match draft.method {
    :fixed => draft.coverage.units
    :worked_out => coverage_for(total(draft, frequency), weights(draft, frequency))
  }
}
