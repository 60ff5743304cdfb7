// Why a cut gives the figure that entering the smaller size would. Nothing in this file runs.
import ./budget { Budget }
import ./combine { Combination }
import ./coverage_proof { has_cut_degrees }
import ./cut { Scaling, Trial, figure_after, misses, result_after, scaled_total, total_after }
import ./cut_coverage { weights_after }
import ./gum
import ./ratio_proof
import ./source { Hertz, Source, Spread, Stated }
import ./total_proof

// Whether `smaller` has the variance of `spread`, once that's scaled. Either may be readings.
spec fn is_cut_spread(spread: Spread, smaller: Spread, scaling: Scaling) -> Bool {
  scaling.square(scaling.source_id, gum.variance(spread)).equals(gum.variance(smaller))
}

pub proof fn a_smaller_size_is_a_cut(size: Stated, smaller: Stated, trial: Trial) {
  require smaller.distribution == size.distribution
  require smaller.size.units * trial.out_of == size.size.units * trial.kept()
  claim is_cut_spread(:stated(size), :stated(smaller), trial.scaling())
}

pub spec fn is_cut_source(
  source: Source,
  smaller: Source,
  frequency: Hertz,
  scaling: Scaling,
) -> Bool {
  band = gum.band_at(source, frequency) else return false
  entered = gum.band_at(smaller, frequency) else return false
  smaller.id == source.id
    and smaller.sensitivity == source.sensitivity
    and is_cut_spread(band.spread, entered.spread, scaling)
}

// Whether `after` is `before` with the smaller size entered for this frequency. With 95%, it also
// has to have the cut's degrees.
pub spec fn is_entered(before: Budget, after: Budget, frequency: Hertz, scaling: Scaling) -> Bool {
  after.method == before.method
    and after.coverage == before.coverage
    and after.correlations == before.correlations
    and after.sources.size == before.sources.size
    and every i, source in before.sources {
      if source.id == scaling.source_id {
        is_cut_source(source, after.sources[i], frequency, scaling)
          and (before.method == :fixed
            or has_cut_degrees(source, after.sources[i], frequency, scaling))
      } else {
        identical(after.sources[i], source)
      }
    }
}

pub proof fn a_scaling_has_the_entered_total(
  uncut: Combination,
  before: Budget,
  after: Budget,
  scaling: Scaling,
) {
  spec frequency = uncut.frequency

  require total_proof.is_combination_of(uncut, before),
    is_entered(before, after, frequency, scaling)

  claim scaled_total(uncut, scaling) == gum.total(after, frequency)
  claim before.method == :fixed or weights_after(uncut, scaling) == gum.weights(after, frequency)

  prove every i, source in before.sources {
    scaling.square(source.id, gum.effect_at(source, frequency))
      .equals(gum.effect_at(after.sources[i], frequency))
  } by {
    if gum.band_at(source, frequency) is some(band)
        and gum.band_at(after.sources[i], frequency) is some(entered) {
      ratio_proof.scaled_effect(
        gum.variance(band.spread),
        gum.variance(entered.spread),
        scaling.factor,
        source.sensitivity.units * source.sensitivity.units,
      )
    }
  }

  total_proof.cut_total(uncut, before, after, scaling)
  if before.method == :worked_out { coverage_proof.cut_weights(uncut, before, after, scaling) }
}

// All the advice rests on this: a cut shows the figure that entering the smaller size would give.
pub proof fn a_cut_is_as_good_as_entered(
  before: Budget,
  after: Budget,
  frequency: Hertz,
  trial: Trial,
) {
  require is_entered(before, after, frequency, trial.scaling())
  claim if combine.combine(before, frequency) returns uncut
      and figure_after(uncut, trial) returns shown
      and combine.combine(after, frequency) returns entered
      and entered.reported() returns figure {
    shown == figure
  }

  if combine.combine(before, frequency) returns uncut
      and figure_after(uncut, trial) returns shown
      and combine.combine(after, frequency) returns entered
      and entered.reported() returns figure {
    a_scaling_has_the_entered_total(uncut, before, after, trial.scaling())

    // The totals are equal to the grain, so each figure is within the other.
    prove total_after(uncut, trial) == entered.total.value()
    prove result_after(uncut, trial)
      == entered.total.value() * entered.coverage.units * entered.coverage.units
    prove not misses(uncut, trial, figure)
    prove shown <= figure and figure <= shown
  }
}
