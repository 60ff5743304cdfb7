// Why a combination's total is the GUM's, before a cut and after it. Nothing in this file runs.
import ./budget { Budget, are_distinct }
import ./combine { Combination, Line, Link, applies, follows_sources, in_effect, links_once }
import ./correlation { Correlation }
import ./cut { Scaling, line_after, link_after, scaled_total }
import ./fraction { Ratio }
import ./gum
import ./ratio_proof { equal_multiples, equal_order, equal_roots }
import ./source { Hertz, Source }
import ./term { grains }

pub spec fn is_combination_of(combination: Combination, budget: Budget) -> Bool {
  follows_sources(combination.lines, budget.sources, combination.frequency)
    and links_once(combination.links, budget.correlations, combination.lines)
}

// Each of the sources in `after` has the effect that the scaling gives its counterpart in `before`.
pub spec fn have_cut_effects(
  before: [Source],
  after: [Source],
  frequency: Hertz,
  scaling: Scaling,
) -> Bool {
  after.size == before.size and every i, source in before {
    after[i].id == source.id
      and after[i].sensitivity == source.sensitivity
      and scaling.square(source.id, gum.effect_at(source, frequency))
        .equals(gum.effect_at(after[i], frequency))
  }
}

proof fn equal_own_terms(a: Ratio, b: Ratio) {
  require a.equals(b)
  claim gum.own_term(a) == gum.own_term(b)

  equal_order(a.times(grains(), 1), b.times(grains(), 1), gum.own_term(a))
  equal_order(a.times(grains(), 1), b.times(grains(), 1), gum.own_term(b))
}

proof fn equal_shared_terms(r: Int, a: Ratio, b: Ratio, same_a: Ratio, same_b: Ratio) {
  require a.equals(same_a), b.equals(same_b)
  claim gum.shared_term(r, a, b) == gum.shared_term(r, same_a, same_b)

  equal_roots(gum.shared_square(r, a, b), gum.shared_square(r, same_a, same_b))
}

proof fn nothing_shared(r: Int, a: Ratio, b: Ratio) {
  claim if a.top == 0 or b.top == 0 { gum.shared_term(r, a, b) == 0 }
}

proof fn equal_after_cut(scaling: Scaling, id: Int, a: Ratio, b: Ratio, c: Ratio) {
  require a.equals(b), scaling.square(id, b).equals(c)
  claim scaling.square(id, a).equals(c)
}

spec fn source_after(source: Source, frequency: Hertz, scaling: Scaling) -> Int {
  gum.own_term(scaling.square(source.id, gum.effect_at(source, frequency)))
}

proof fn lines_add_up(lines: [Line], sources: [Source], frequency: Hertz, scaling: Scaling) {
  require follows_sources(lines, sources, frequency)
  claim lines.sum(it => line_after(it, scaling))
    == sources.sum(it => source_after(it, frequency, scaling))

  prove every line in lines {
    line_after(line, scaling) == source_after(line.source, frequency, scaling)
  } by {
    (top, bottom) = (scaling.factor.top, scaling.factor.bottom)
    equal_multiples(line.square.ratio(), gum.effect_at(line.source, frequency), top, bottom)
    equal_own_terms(
      scaling.square(line.source.id, line.square.ratio()),
      scaling.square(line.source.id, gum.effect_at(line.source, frequency)),
    )
  }

  prove lines.sum(it => source_after(it.source, frequency, scaling))
    == lines.map(it => it.source).sum(it => source_after(it, frequency, scaling))

  filter_sum(sources, it => applies(it, frequency), it => source_after(it, frequency, scaling))
  prove every source in sources {
    applies(source, frequency) or source_after(source, frequency, scaling) == 0
  }
}

proof fn sources_add_up(before: [Source], after: [Source], frequency: Hertz, scaling: Scaling) {
  require have_cut_effects(before, after, frequency, scaling)
  claim before.sum(it => source_after(it, frequency, scaling))
    == after.sum(it => gum.own_term(gum.effect_at(it, frequency)))

  last = before.size - 1
  if last >= 0 {
    sources_add_up(before[..last], after[..last], frequency, scaling)
    equal_own_terms(
      scaling.square(before[last].id, gum.effect_at(before[last], frequency)),
      gum.effect_at(after[last], frequency),
    )
  }
}

// The source that a correlation finds by this id has the line's effect after the cut.
spec fn is_found(line: Line, after: [Source], frequency: Hertz, scaling: Scaling) -> Bool {
  after.first_where(it => it.id == line.source.id) is some(found)
    and found.sensitivity == line.source.sensitivity
    and scaling.square(line.source.id, line.square.ratio()).equals(gum.effect_at(found, frequency))
}

proof fn line_is_found(
  line: Line,
  before: [Source],
  after: [Source],
  frequency: Hertz,
  scaling: Scaling,
) {
  require have_cut_effects(before, after, frequency, scaling), are_distinct(after)
  require before.has(line.source), line.square.ratio().equals(gum.effect_at(line.source, frequency))
  claim is_found(line, after, frequency, scaling)

  if before.find(line.source) is some(i) {
    equal_after_cut(
      scaling,
      line.source.id,
      line.square.ratio(),
      gum.effect_at(before[i], frequency),
      gum.effect_at(after[i], frequency),
    )
  }
}

proof fn link_is_pair(link: Link, after: [Source], frequency: Hertz, scaling: Scaling) {
  require is_found(link.first, after, frequency, scaling),
    is_found(link.second, after, frequency, scaling)
  claim link_after(link, scaling) == gum.pair_term(link.pair(), after, frequency)

  if after.first_where(it => it.id == link.first.source.id) is some(first)
      and after.first_where(it => it.id == link.second.source.id) is some(second) {
    (a, b) = (gum.effect_at(first, frequency), gum.effect_at(second, frequency))
    equal_shared_terms(
      in_effect(link.coefficient, link.first, link.second).units,
      scaling.square(first.id, link.first.square.ratio()),
      scaling.square(second.id, link.second.square.ratio()),
      a,
      b,
    )

    // The sign only matters if both sources have an effect.
    (r, product) = (link.coefficient.units, first.sensitivity.units * second.sensitivity.units)
    if product == 0 {
      prove a.top == 0 or b.top == 0

      // So the term is zero with either sign.
      nothing_shared(r, a, b)
      nothing_shared(-r, a, b)
    } else {
      prove in_effect(link.coefficient, link.first, link.second).units
        == if product < 0 { -r } else { r }
    }
  }
}

spec fn has_line(lines: [Line], id: Int) -> Bool { lines.any(it => it.source.id == id) }

proof fn no_line_no_effect(
  lines: [Line],
  before: [Source],
  after: [Source],
  frequency: Hertz,
  scaling: Scaling,
  id: Int,
) {
  require follows_sources(lines, before, frequency),
    have_cut_effects(before, after, frequency, scaling)
  claim if not has_line(lines, id) and after.first_where(it => it.id == id) is some(found) {
    gum.effect_at(found, frequency).top == 0
  }

  if not has_line(lines, id) and after.find_where(it => it.id == id) is some(i) {
    prove not lines.map(it => it.source).has(before[i])
    prove gum.effect_at(before[i], frequency).top == 0
  }
}

proof fn links_add_up(
  lines: [Line],
  links: [Link],
  pairs: [Correlation],
  before: [Source],
  after: [Source],
  frequency: Hertz,
  scaling: Scaling,
) {
  require follows_sources(lines, before, frequency), links_once(links, pairs, lines)
  require have_cut_effects(before, after, frequency, scaling), are_distinct(after)
  claim links.sum(it => link_after(it, scaling))
    == pairs.sum(it => gum.pair_term(it, after, frequency))

  prove every line in lines { is_found(line, after, frequency, scaling) } by {
    prove lines.map(it => it.source).has(line.source)
    line_is_found(line, before, after, frequency, scaling)
  }

  prove every link in links {
    link_after(link, scaling) == gum.pair_term(link.pair(), after, frequency)
  } by {
    link_is_pair(link, after, frequency, scaling)
  }

  prove every pair in pairs {
    (has_line(lines, pair.first) and has_line(lines, pair.second))
      or gum.pair_term(pair, after, frequency) == 0
  } by {
    no_line_no_effect(lines, before, after, frequency, scaling, pair.first)
    no_line_no_effect(lines, before, after, frequency, scaling, pair.second)
  }

  sum_same(links, it => link_after(it, scaling), it => gum.pair_term(it.pair(), after, frequency))
  prove links.sum(it => gum.pair_term(it.pair(), after, frequency))
    == links.map(it => it.pair()).sum(it => gum.pair_term(it, after, frequency))
  prove identical(
    links.map(it => it.pair()),
    pairs.filter(it => has_line(lines, it.first) and has_line(lines, it.second)),
  )
  sum_same(
    pairs,
    it => if has_line(lines, it.first) and has_line(lines, it.second) {
      gum.pair_term(it, after, frequency)
    } else {
      0
    },
    it => gum.pair_term(it, after, frequency),
  )
  filter_sum(
    pairs,
    it => has_line(lines, it.first) and has_line(lines, it.second),
    it => gum.pair_term(it, after, frequency),
  )
}

pub proof fn cut_total(combination: Combination, before: Budget, after: Budget, scaling: Scaling) {
  spec frequency = combination.frequency

  require is_combination_of(combination, before), after.correlations == before.correlations
  require have_cut_effects(before.sources, after.sources, frequency, scaling)

  claim scaled_total(combination, scaling) == gum.total(after, frequency)

  lines_add_up(combination.lines, before.sources, frequency, scaling)
  sources_add_up(before.sources, after.sources, frequency, scaling)
  links_add_up(
    combination.lines, combination.links, before.correlations, before.sources, after.sources,
    frequency, scaling,
  )
}

// The budget's own total is the one after a cut of nothing.
pub proof fn uncut_total(combination: Combination, budget: Budget) {
  require is_combination_of(combination, budget)
  claim combination.total.value() == gum.total(budget, combination.frequency)

  scaling = Scaling { source_id: 0, factor: Ratio { top: 1, bottom: 1 } }
  cut_total(combination, budget, budget, scaling)
  prove every line in combination.lines { line_after(line, scaling) == line.term.value() }

  prove every link in combination.links { link_after(link, scaling) == link.term.value() }
}
