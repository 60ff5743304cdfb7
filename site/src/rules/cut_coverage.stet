// The k that a frequency would have once one source's square is scaled.
import big { Integer }
import ./combine { Combination, Line }
import ./correlation { Hundredths }
import ./cut { Scaling }
import ./expansion
import ./fraction { Fraction, Ratio, divide_up }
import ./freedom
import ./gum
import ./source { Spread }

// A stated size keeps its degrees. Readings have those of the least number that achieves the
// factor, and if no scatter is left, their degrees don't matter.
pub spec fn degrees_after(spread: Spread, factor: Ratio) -> Int? {
  match spread {
    :stated(stated) => stated.degrees
    :readings(_) if factor.top <= 0 => none
    :readings(all) => (all.size * factor.bottom).ceil_div(factor.top) - 1
  }
}

pub fn scaled_degrees(spread: Spread, factor: Fraction) -> Int? {
  claim result == degrees_after(spread, factor.ratio())

  :readings(all) = spread else return spread.degrees()
  if factor.top.is_zero() { return none }
  needed = divide_up(factor.bottom.mul_int(all.size), factor.top)
  (needed.to_int() else panic("a whole percent asks for millions at most")) - 1
}

pub spec fn weight_after(line: Line, scaling: Scaling) -> Int {
  if line.source.id != scaling.source_id { return line.weight.value() }
  gum.weight(
    line.square.ratio().times(scaling.factor.top, scaling.factor.bottom),
    degrees_after(line.band.spread, scaling.factor),
  )
}

pub spec fn weights_after(combination: Combination, scaling: Scaling) -> Int {
  combination.lines.sum(line => weight_after(line, scaling))
}

pub fn scaled_weights(combination: Combination, source_id: Int, factor: Fraction) -> Integer {
  spec scaling = Scaling { source_id, factor: factor.ratio() }
  claim result.value() == weights_after(combination, scaling)

  lines = combination.lines
  var weights = combination.weights
  for done, line in lines {
    invariant weights.value()
      == combination.weights.value()
        + lines[..done].sum(it => weight_after(it, scaling))
        - lines[..done].sum(it => it.weight.value())

    if line.source.id != source_id { continue }
    weight = freedom.weight(line.square.times(factor), scaled_degrees(line.band.spread, factor))
    weights = weights.sub(line.weight).add(weight)
  }

  weights
}

// The k after a scaling that leaves this total, in hundredths.
pub spec fn coverage_after(combination: Combination, scaling: Scaling, total: Int) -> Int {
  match combination.method {
    :fixed => combination.coverage.units
    :worked_out => gum.coverage_for(total, weights_after(combination, scaling))
  }
}

pub fn scaled_coverage(
  combination: Combination,
  source_id: Int,
  factor: Fraction,
  total: Integer,
) -> Hundredths {
  spec scaling = Scaling { source_id, factor: factor.ratio() }
  claim result.units == coverage_after(combination, scaling, total.value())

  expansion.coverage(combination.method, combination.coverage, () => {
    (total, scaled_weights(combination, source_id, factor))
  })
}
