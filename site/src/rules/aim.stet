// What a cut means in the laboratory. That has to be rounded, so it may not give the cut's figure.
import ./budget { Budget }
import ./combine { Combination }
import ./coverage_proof
import ./cut { Scaling, Trial, scaled_square }
import ./cut_coverage { degrees_after, scaled_degrees }
import ./entered_proof
import ./fraction { Fraction, Ratio, square_of }
import ./gum
import ./ratio_proof
import ./rounding { Decibels }
import ./source {
  Hertz, Magnitude, Quantity, Source, Spread, Stated, are_fewer, one_range_is_preferred,
}

pub type Aim =
  | size(wanted: Magnitude, present: Magnitude)
  | readings(wanted: Int, present: Int)
  | no_scatter

// A size is rounded down to the six decimals that can be entered, and a number of readings up.
pub fn aim_for(spread: Spread, trial: Trial) -> Aim {
  spec part = trial.kept()
  spec whole = trial.out_of
  claim match spread {
    :stated(stated) => result is :size(wanted, present)
      and present == stated.size
      and wanted.units * whole <= present.units * part < (wanted.units + 1) * whole
    :readings(_) if part == 0 => result is :no_scatter
    :readings(readings) => result is :readings(wanted, present)
      and present == readings.size
      and (wanted - 1) * part * part < present * whole * whole <= wanted * part * part
  }

  (kept, out_of) = (trial.kept(), trial.out_of)
  match spread {
    :stated(it) => :size(Quantity.units(Int(i128(it.size.units) * kept / out_of)), it.size)
    :readings(_) if kept == 0 => :no_scatter
    :readings(all) => :readings((all.size * out_of * out_of).ceil_div(kept * kept), all.size)
  }
}

// What achieving the aim multiplies the source's square by.
fn Aim.factor(self) -> Fraction {
  match self {
    :size(wanted, present) if present > 0 => square_of(wanted.units, present.units)
    :size(_, _) => Fraction(1, 1)
    :readings(wanted, present) => Fraction(present, wanted)
    :no_scatter => Fraction(0, 1)
  }
}

// The figure that would be reported if the source achieved the aim.
pub fn Aim.figure(self, combination: Combination, source_id: Int) -> Decibels {
  rounding.reported(scaled_square(combination, source_id, @factor()))
}

// Where two ranges meet, improving the one that counts may only hand its place to the other. This
// is what `other` has to come down to once `spread` has achieved the aim, or none if it's low
// enough.
pub fn Aim.beside(self, spread: Spread, other: Spread) -> Aim? {
  aim_under(other, spread.variance().times(@factor()), scaled_degrees(spread, @factor()))
}

// Whether a spread's variance is under the limit, or is at it with no fewer degrees. If the limit
// is zero, the degrees don't matter.
spec fn stays_under(spread: Spread, limit: Ratio, degrees: Int?) -> Bool {
  limit.is_above(gum.variance(spread))
    or (limit.equals(gum.variance(spread))
      and (limit.top == 0 or not gum.are_fewer(gum.degrees(spread), degrees)))
}

fn aim_under(other: Spread, limit: Fraction, degrees: Int?) -> Aim? {
  claim (result is none) == stays_under(other, limit.ratio(), degrees)
  claim every entered: Spread {
    if result is some(aim) and achieves(entered, other, aim) {
      stays_under(entered, limit.ratio(), degrees)
    }
  }

  // With fewer degrees, it would count even if the two were equal.
  must_be_lower = limit.top.sign() > 0 and are_fewer(other.degrees(), degrees)
  order = other.variance().compare(limit)
  if order < 0 or (order == 0 and not must_be_lower) { return none }
  match other {
    :stated(it) => Aim.size(size_within(it, limit, must_be_lower), it.size)
    :readings(all) => {
      scatter = other.variance().times(Fraction(all.size, 1))
      count = readings_within(scatter, limit, degrees) else return Aim.no_scatter
      prove every entered: Spread {
        if achieves(entered, other, :readings(count, all.size)) {
          stays_under(entered, limit.ratio(), degrees)
        }
      } by {
        if achieves(entered, other, :readings(count, all.size)) {
          same = gum.variance(other).times(all.size, 1)
          ratio_proof.mean_order(gum.variance(entered), same, scatter.ratio(), limit.ratio(), count)
        }
      }

      Aim.readings(count, all.size)
    }
  }
}

// The largest size whose variance is under the limit, or is at it if that will do.
fn size_within(stated: Stated, limit: Fraction, must_be_lower: Bool) -> Magnitude {
  spec variance = gum.variance(:stated(Stated { ..stated, size: result }))
  claim limit.ratio().is_above(variance) or (limit.ratio().equals(variance) and not must_be_lower)

  square = limit.times(Fraction(stated.distribution.divisor_squared, 1))
  size = if must_be_lower { square.root_up().sub_int(1) } else { square.root_down() }
  Quantity.units(size.to_int() else panic("it's less than it was"))
}

// The least n for which s²/n is under the limit, or is at it with at least so many degrees. There's
// none if the limit is zero, or n is beyond an Int.
fn readings_within(scatter: Fraction, limit: Fraction, degrees: Int?) -> Int? {
  claim if result is some(count) {
    most = limit.ratio().times(count, 1)
    most.is_above(scatter.ratio())
      or (most.equals(scatter.ratio()) and not gum.are_fewer(count - 1, degrees))
  }

  needed = try scatter.top.mul(limit.bottom).div_rem_floor(scatter.bottom.mul(limit.top))
  count = try needed.quotient.to_int()
  if needed.remainder.is_zero() and not are_fewer(count - 1, degrees) { return count }
  count.checked_add(1)
}

// Whether `entered` is what the aim asks for in place of `spread`. More readings have the same s.
spec fn achieves(entered: Spread, spread: Spread, aim: Aim) -> Bool {
  match aim {
    :size(size, _) => spread is :stated(stated) and entered == :stated(Stated { ..stated, size })
    :readings(count, _) => spread is :readings(few)
      and entered is :readings(more)
      and more.size == count
      and gum.variance(entered).times(more.size, 1).equals(gum.variance(spread).times(few.size, 1))
    :no_scatter => gum.variance(entered).top == 0
  }
}

proof fn the_factor_is_exact(spread: Spread, entered: Spread, trial: Trial) {
  claim if aim_for(spread, trial) returns aim
      and achieves(entered, spread, aim)
      and aim.factor() returns factor {
    gum.variance(spread)
      .times(factor.top.value(), factor.bottom.value())
      .equals(gum.variance(entered))
  }
}

// What's entered has the degrees that the aim's figure was worked out with.
proof fn the_degrees_are_exact(spread: Spread, entered: Spread, trial: Trial) {
  claim if aim_for(spread, trial) returns aim
      and achieves(entered, spread, aim)
      and aim.factor() returns factor {
    factor.top.value() == 0 or gum.degrees(entered) == degrees_after(spread, factor.ratio())
  }
}

spec fn has_spread(source: Source, frequency: Hertz, spread: Spread) -> Bool {
  gum.band_at(source, frequency) is some(band) and identical(band.spread, spread)
}

// Whether it makes no difference to have `other` in a range that meets the one with `entered`.
spec fn gives_way(other: Spread, entered: Spread) -> Bool {
  (gum.variance(other).top == 0 and gum.variance(entered).top == 0)
    or not gum.outweighs(other, entered)
}

proof fn staying_under_gives_way(other: Spread, entered: Spread, limit: Ratio, degrees: Int?) {
  require limit.equals(gum.variance(entered)), limit.top == 0 or degrees == gum.degrees(entered)
  claim stays_under(other, limit, degrees) == gives_way(other, entered)
}

// A second range gives way once it has achieved its own aim, or as it is if it was given none.
pub proof fn the_other_range_gives_way(
  spread: Spread,
  entered: Spread,
  other: Spread,
  other_entered: Spread,
  trial: Trial,
) {
  claim if aim_for(spread, trial) returns aim
      and achieves(entered, spread, aim)
      and aim.beside(spread, other) returns second {
    match second {
      none => gives_way(other, entered)
      some(other_aim) => not gives_way(other, entered)
        and (if achieves(other_entered, other, other_aim) { gives_way(other_entered, entered) })
    }
  }

  the_factor_is_exact(spread, entered, trial)
  the_degrees_are_exact(spread, entered, trial)
  if aim_for(spread, trial) returns aim
      and achieves(entered, spread, aim)
      and aim.factor() returns factor
      and spread.variance() returns variance
      and variance.times(factor) returns limit {
    degrees = degrees_after(spread, factor.ratio())
    ratio_proof.equal_multiples(
      variance.ratio(),
      gum.variance(spread),
      factor.top.value(),
      factor.bottom.value(),
    )
    staying_under_gives_way(other, entered, limit.ratio(), degrees)
    staying_under_gives_way(other_entered, entered, limit.ratio(), degrees)
  }
}

// One range has the spread at this frequency, and any that meets it there gives way.
spec fn has_entered(source: Source, frequency: Hertz, entered: Spread) -> Bool {
  (any band in source.bands { band.includes(frequency) and identical(band.spread, entered) })
    and every band in source.bands {
      if band.includes(frequency) { gives_way(band.spread, entered) }
    }
}

// Whichever of them counts, it has the entered variance, and the entered degrees if they matter.
proof fn the_entered_counts(source: Source, frequency: Hertz, entered: Spread) {
  require source.overlap() is none, has_entered(source, frequency, entered)
  claim gum.band_at(source, frequency) is some(counted)
    and gum.variance(counted.spread).equals(gum.variance(entered))
    and (gum.variance(entered).top == 0 or gum.degrees(counted.spread) == gum.degrees(entered))

  if source.bands.first_where(it => it.includes(frequency) and identical(it.spread, entered))
      is some(band) {
    one_range_is_preferred(source, frequency, band)
  }
}

proof fn entering_is_a_cut(
  source: Source,
  other: Source,
  frequency: Hertz,
  spread: Spread,
  entered: Spread,
  scaling: Scaling,
) {
  spec scaled = gum.variance(spread).times(scaling.factor.top, scaling.factor.bottom)

  require source.id == scaling.source_id,
    other.id == source.id,
    other.sensitivity == source.sensitivity
  require has_spread(source, frequency, spread)
  require other.overlap() is none, has_entered(other, frequency, entered)
  require scaled.equals(gum.variance(entered))
  require scaling.factor.top == 0 or gum.degrees(entered) == degrees_after(spread, scaling.factor)

  claim entered_proof.is_cut_source(source, other, frequency, scaling)
  claim coverage_proof.has_cut_degrees(source, other, frequency, scaling)

  the_entered_counts(other, frequency, entered)
  prove if gum.variance(entered).top == 0 { scaled.top == 0 }
  prove if scaled.top == 0 {
    scaling.square(source.id, gum.effect_at(source, frequency)).top == 0
  }
}

// Someone who enters what they were told to aim for, and changes nothing else, gets the aim's
// figure.
pub proof fn an_aim_gives_its_figure(
  before: Budget,
  after: Budget,
  frequency: Hertz,
  spread: Spread,
  entered: Spread,
  trial: Trial,
) {
  require after.method == before.method, after.coverage == before.coverage
  require after.correlations == before.correlations
  require after.sources.size == before.sources.size
  require every i, source in before.sources {
    other = after.sources[i]
    if source.id == trial.source_id {
      other.id == source.id
        and other.sensitivity == source.sensitivity
        and has_spread(source, frequency, spread)
        and has_entered(other, frequency, entered)
    } else {
      identical(other, source)
    }
  }

  claim if aim_for(spread, trial) returns aim
      and achieves(entered, spread, aim)
      and combine.combine(before, frequency) returns uncut
      and aim.figure(uncut, trial.source_id) returns shown
      and combine.combine(after, frequency) returns achieved
      and achieved.reported() returns figure {
    shown == figure
  }

  the_factor_is_exact(spread, entered, trial)
  the_degrees_are_exact(spread, entered, trial)
  if aim_for(spread, trial) returns aim
      and achieves(entered, spread, aim)
      and aim.factor() returns factor
      and combine.combine(before, frequency) returns uncut {
    scaling = Scaling { source_id: trial.source_id, factor: factor.ratio() }
    prove every i, source in before.sources {
      if source.id == trial.source_id {
        entered_proof.is_cut_source(source, after.sources[i], frequency, scaling)
          and coverage_proof.has_cut_degrees(source, after.sources[i], frequency, scaling)
      }
    } by {
      if source.id == trial.source_id {
        entering_is_a_cut(source, after.sources[i], frequency, spread, entered, scaling)
      }
    }

    entered_proof.a_scaling_has_the_entered_total(uncut, before, after, scaling)
  }
}
