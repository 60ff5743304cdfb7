// Why a combination's k is the GUM's, before a cut and after it. Nothing in this file runs.
import ./budget { Budget }
import ./combine { Combination, Line, applies, follows_sources }
import ./cut { Scaling, scaled_result, scaled_total }
import ./cut_coverage { coverage_after, degrees_after, weight_after, weights_after }
import ./fraction { Ratio }
import ./gum
import ./lever { estimate_scale }
import ./ratio_proof { equal_floors, equal_multiples }
import ./source { Degrees, Hertz, Source }
import ./student
import ./term { grains }
import ./total_proof { have_cut_effects, is_combination_of }

// Unless nothing is left of it, `entered` has the degrees that the scaling gives `source`.
pub spec fn has_cut_degrees(
  source: Source,
  entered: Source,
  frequency: Hertz,
  scaling: Scaling,
) -> Bool {
  scaling.square(source.id, gum.effect_at(source, frequency)).top == 0
    or (gum.band_at(entered, frequency) is some(band)
      and gum.degrees(band.spread) == source_degrees(source, frequency, scaling))
}

pub spec fn source_degrees(source: Source, frequency: Hertz, scaling: Scaling) -> Int? {
  band = gum.band_at(source, frequency) else return none
  if source.id != scaling.source_id { return gum.degrees(band.spread) }
  degrees_after(band.spread, scaling.factor)
}

spec fn source_weight(source: Source, frequency: Hertz, scaling: Scaling) -> Int {
  gum.weight(
    scaling.square(source.id, gum.effect_at(source, frequency)),
    source_degrees(source, frequency, scaling),
  )
}

spec fn unrounded_weight(square: Ratio, count: Int) -> Ratio {
  require count >= 1

  Ratio {
    top: square.top * grains() * square.top * grains(),
    bottom: square.bottom * square.bottom * count,
  }
}

proof fn equal_weights(a: Ratio, b: Ratio, degrees: Int?) {
  require a.equals(b)
  claim gum.weight(a, degrees) == gum.weight(b, degrees)

  if degrees is some(count) and count >= 1 {
    equal_floors(unrounded_weight(a, count), unrounded_weight(b, count))
  }
}

proof fn lines_weigh(lines: [Line], sources: [Source], frequency: Hertz, scaling: Scaling) {
  require follows_sources(lines, sources, frequency)
  claim lines.sum(it => weight_after(it, scaling))
    == sources.sum(it => source_weight(it, frequency, scaling))

  prove every line in lines {
    weight_after(line, scaling) == source_weight(line.source, frequency, scaling)
  } by {
    effect = gum.effect_at(line.source, frequency)
    equal_multiples(line.square.ratio(), effect, scaling.factor.top, scaling.factor.bottom)
    equal_weights(
      scaling.square(line.source.id, line.square.ratio()),
      scaling.square(line.source.id, effect),
      source_degrees(line.source, frequency, scaling),
    )
  }

  prove lines.sum(it => source_weight(it.source, frequency, scaling))
    == lines.map(it => it.source).sum(it => source_weight(it, frequency, scaling))

  filter_sum(sources, it => applies(it, frequency), it => source_weight(it, frequency, scaling))
  prove every source in sources {
    applies(source, frequency) or source_weight(source, frequency, scaling) == 0
  }
}

proof fn source_weighs(source: Source, entered: Source, frequency: Hertz, scaling: Scaling) {
  spec scaled = scaling.square(source.id, gum.effect_at(source, frequency))

  require scaled.equals(gum.effect_at(entered, frequency))
  require has_cut_degrees(source, entered, frequency, scaling)

  claim source_weight(source, frequency, scaling) == gum.weight_at(entered, frequency)

  equal_weights(
    scaled,
    gum.effect_at(entered, frequency),
    source_degrees(source, frequency, scaling),
  )
  prove if scaled.top == 0 { gum.effect_at(entered, frequency).top == 0 }
}

proof fn sources_weigh(before: [Source], after: [Source], frequency: Hertz, scaling: Scaling) {
  require have_cut_effects(before, after, frequency, scaling)
  require every i, source in before { has_cut_degrees(source, after[i], frequency, scaling) }
  claim before.sum(it => source_weight(it, frequency, scaling))
    == after.sum(it => gum.weight_at(it, frequency))

  last = before.size - 1
  if last >= 0 {
    sources_weigh(before[..last], after[..last], frequency, scaling)
    source_weighs(before[last], after[last], frequency, scaling)
  }
}

pub proof fn cut_weights(
  combination: Combination,
  before: Budget,
  after: Budget,
  scaling: Scaling,
) {
  spec frequency = combination.frequency

  require is_combination_of(combination, before)
  require have_cut_effects(before.sources, after.sources, frequency, scaling)
  require every i, source in before.sources {
    has_cut_degrees(source, after.sources[i], frequency, scaling)
  }

  claim weights_after(combination, scaling) == gum.weights(after, frequency)

  lines_weigh(combination.lines, before.sources, frequency, scaling)
  sources_weigh(before.sources, after.sources, frequency, scaling)
}

// The budget's own weights are those after a cut of nothing.
pub proof fn uncut_weights(combination: Combination, budget: Budget) {
  require is_combination_of(combination, budget)
  claim combination.weights.value() == gum.weights(budget, combination.frequency)

  scaling = Scaling { source_id: 0, factor: Ratio { top: 1, bottom: 1 } }
  cut_weights(combination, budget, budget, scaling)
  prove every line in combination.lines { weight_after(line, scaling) == line.weight.value() }
}

// Student's table never rises.
proof fn t_falls(few: Degrees, more: Degrees) {
  require few <= more
  claim 2 < student.t(more) <= student.t(few)
}

// With the same weights, a larger total has at least as many degrees, and so no larger a k.
proof fn coverage_falls(total: Int, larger: Int, weights: Int) {
  require 0 <= total <= larger, weights >= 0
  claim 0 <= gum.coverage_for(larger, weights) <= gum.coverage_for(total, weights)

  if weights > 0 {
    (few, more) = ((total * total).floor_div(weights), (larger * larger).floor_div(weights))
    prove few <= more

    // So the larger total is no higher up the table.
    t_falls(max(1, min(few, 1_000)), max(1, min(more, 1_000)))
  }
}

proof fn product_order(low: Int, high: Int, k: Int, higher_k: Int) {
  require 0 <= low <= high, 0 <= k <= higher_k
  claim low * k * k <= high * higher_k * higher_k
}

// If a total is between two estimates, its result is no less than the lower with the higher's k.
pub proof fn least_result(combination: Combination, scaling: Scaling, low: Int, high: Int) {
  spec total = scaled_total(combination, scaling)
  spec k = coverage_after(combination, scaling, high.ceil_div(estimate_scale))

  require 0 <= low <= estimate_scale * total <= high

  claim low * k * k <= estimate_scale * scaled_result(combination, scaling)

  coverage_falls(total, high.ceil_div(estimate_scale), weights_after(combination, scaling))
  product_order(low, estimate_scale * total, k, coverage_after(combination, scaling, total))
}
