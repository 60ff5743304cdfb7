// What reducing one source would achieve, with all the others left as they are.
import big { Integer }
import ./budget { Budget }
import ./combine { Combination, Line, Link, in_effect }
import ./correlation { Hundredths }
import ./coverage_proof { has_cut_degrees }
import ./cut_coverage { coverage_after, scaled_coverage, weights_after }
import ./fraction { Fraction, Ratio, square_of }
import ./gum
import ./improve_proof
import ./rounding { Decibels, exceeds, is_rounded_up }
import ./source { Hertz, Source, Spread, Stated }
import ./term
import ./total_proof

// How much is taken off a source's size, in percent.
pub type Cut = Int where 0 <= it <= 100

pub const every_cut = List<Cut>.filled_by(101, cut => cut)

// Takes `cut` parts in `out_of` off one source's size.
pub data Trial { source_id: Int, cut: Int, out_of: Int = 100 }
  where 0 <= cut <= out_of and out_of > 0

pub fn Trial.kept(self) -> Int { @out_of - @cut }

// The nearest whole percent, except that only none of a source is 0% and only all of it is 100%.
pub fn Trial.percent(self) -> Cut {
  if @cut == 0 { return 0 }
  if @kept() == 0 { return 100 }
  ((@cut * 100 + @out_of / 2) / @out_of).clamp(1, 99)
}

// Multiplies one source's square by a factor. A cut does that, and so does taking more readings.
pub spec data Scaling { source_id: Int, factor: Ratio }

pub spec fn Trial.scaling(self) -> Scaling {
  Scaling {
    source_id: @source_id,
    factor: Ratio { top: @kept() * @kept(), bottom: @out_of * @out_of },
  }
}

// A source's square, after the scaling.
pub spec fn Scaling.square(self, id: Int, square: Ratio) -> Ratio {
  if id == @source_id { square.times(@factor.top, @factor.bottom) } else { square }
}

pub spec fn line_after(line: Line, scaling: Scaling) -> Int {
  gum.own_term(scaling.square(line.source.id, line.square.ratio()))
}

pub spec fn link_after(link: Link, scaling: Scaling) -> Int {
  gum.shared_term(
    in_effect(link.coefficient, link.first, link.second).units,
    scaling.square(link.first.source.id, link.first.square.ratio()),
    scaling.square(link.second.source.id, link.second.square.ratio()),
  )
}

// The total after a scaling, in grains.
pub spec fn scaled_total(combination: Combination, scaling: Scaling) -> Int {
  combination.lines.sum(line => line_after(line, scaling))
    + combination.links.sum(link => link_after(link, scaling))
}

pub spec fn total_after(combination: Combination, trial: Trial) -> Int {
  scaled_total(combination, trial.scaling())
}

// The square of the expanded uncertainty after a scaling, with its own k. It's in grains times
// 100².
pub spec fn scaled_result(combination: Combination, scaling: Scaling) -> Int {
  total = scaled_total(combination, scaling)
  k = coverage_after(combination, scaling, total)
  total * k * k
}

pub spec fn result_after(combination: Combination, trial: Trial) -> Int {
  scaled_result(combination, trial.scaling())
}

fn line_square(line: Line, source_id: Int, factor: Fraction) -> Fraction {
  spec scaling = Scaling { source_id, factor: factor.ratio() }
  claim result.ratio() == scaling.square(line.source.id, line.square.ratio())

  if line.source.id != source_id { return line.square }
  line.square.times(factor)
}

// The total after a scaling. The source's terms are worked out afresh, since scaling one that's
// been rounded up can leave it a hair too large.
pub fn total_with(combination: Combination, source_id: Int, factor: Fraction) -> Integer {
  spec scaling = Scaling { source_id, factor: factor.ratio() }
  claim result.value() == scaled_total(combination, scaling)

  (lines, links) = (combination.lines, combination.links)
  var total = combination.total
  for done, line in lines {
    invariant total.value()
      == combination.total.value()
        + lines[..done].sum(it => line_after(it, scaling))
        - lines[..done].sum(it => it.term.value())

    if line.source.id != source_id { continue }
    total = total.sub(line.term).add(term.own_term(line_square(line, source_id, factor)))
  }

  spec with_lines = total.value()
  for done, link in links {
    invariant total.value()
      == with_lines
        + links[..done].sum(it => link_after(it, scaling))
        - links[..done].sum(it => it.term.value())

    if not link.pair().involves(source_id) { continue }
    r = in_effect(link.coefficient, link.first, link.second)
    shared = term.shared_term(
      r,
      line_square(link.first, source_id, factor),
      line_square(link.second, source_id, factor),
    )
    total = total.sub(link.term).add(shared)
  }

  total
}

// The square of the expanded uncertainty after a scaling, in millionths of a decibel.
pub fn scaled_square(combination: Combination, source_id: Int, factor: Fraction) -> Fraction {
  spec scaling = Scaling { source_id, factor: factor.ratio() }
  claim result.top.value() == scaled_result(combination, scaling)
  claim result.bottom.value() == term.grains() * 100 * 100

  total = total_with(combination, source_id, factor)
  k = scaled_coverage(combination, source_id, factor, total)
  Fraction.over(total, term.grains_per_unit()).times(square_of(k.units, 100))
}

pub fn square_after(combination: Combination, trial: Trial) -> Fraction {
  claim result.top.value() == result_after(combination, trial)
  claim result.bottom.value() == term.grains() * 100 * 100

  scaled_square(combination, trial.source_id, square_of(trial.kept(), trial.out_of))
}

// Whether the figure that would be reported after a cut is above the target.
pub spec fn misses(combination: Combination, trial: Trial, target: Decibels) -> Bool {
  exceeds(
    Ratio { top: result_after(combination, trial), bottom: term.grains() * 100 * 100 },
    target,
  )
}

// The figure that would be reported after a cut.
pub fn figure_after(combination: Combination, trial: Trial) -> Decibels {
  claim is_rounded_up(result, square_after(combination, trial))
  claim every target: Decibels { (result > target) == misses(combination, trial, target) }

  rounding.reported(square_after(combination, trial))
}

// Whether `smaller` has the variance of `spread`, once that's scaled. Either may be readings.
spec fn is_cut_spread(spread: Spread, smaller: Spread, scaling: Scaling) -> Bool {
  scaling.square(scaling.source_id, gum.variance(spread)).equals(gum.variance(smaller))
}

pub proof fn a_smaller_size_is_a_cut(size: Stated, smaller: Stated, trial: Trial) {
  require smaller.distribution == size.distribution
  require smaller.size.units * trial.out_of == size.size.units * trial.kept()
  claim is_cut_spread(:stated(size), :stated(smaller), trial.scaling())
}

pub spec fn is_cut_source(
  source: Source,
  smaller: Source,
  frequency: Hertz,
  scaling: Scaling,
) -> Bool {
  band = gum.band_at(source, frequency) else return false
  entered = gum.band_at(smaller, frequency) else return false
  smaller.id == source.id
    and smaller.sensitivity == source.sensitivity
    and is_cut_spread(band.spread, entered.spread, scaling)
}

// Whether `after` is `before` with the smaller size entered for this frequency. With 95%, it also
// has to have the cut's degrees.
pub spec fn is_entered(before: Budget, after: Budget, frequency: Hertz, scaling: Scaling) -> Bool {
  after.method == before.method
    and after.coverage == before.coverage
    and after.correlations == before.correlations
    and after.sources.size == before.sources.size
    and every i, source in before.sources {
      if source.id == scaling.source_id {
        is_cut_source(source, after.sources[i], frequency, scaling)
          and (before.method == :fixed
            or has_cut_degrees(source, after.sources[i], frequency, scaling))
      } else {
        identical(after.sources[i], source)
      }
    }
}

pub proof fn a_scaling_has_the_entered_total(
  uncut: Combination,
  before: Budget,
  after: Budget,
  scaling: Scaling,
) {
  spec frequency = uncut.frequency

  require total_proof.is_combination_of(uncut, before),
    is_entered(before, after, frequency, scaling)

  claim scaled_total(uncut, scaling) == gum.total(after, frequency)
  claim before.method == :fixed or weights_after(uncut, scaling) == gum.weights(after, frequency)

  prove every i, source in before.sources {
    scaling.square(source.id, gum.effect_at(source, frequency))
      .equals(gum.effect_at(after.sources[i], frequency))
  } by {
    if gum.band_at(source, frequency) is some(band)
        and gum.band_at(after.sources[i], frequency) is some(entered) {
      total_proof.scaled_effect(
        gum.variance(band.spread),
        gum.variance(entered.spread),
        scaling.factor,
        source.sensitivity.units * source.sensitivity.units,
      )
    }
  }

  total_proof.cut_total(uncut, before, after, scaling)
  if before.method == :worked_out { coverage_proof.cut_weights(uncut, before, after, scaling) }
}

// All the advice rests on this: a cut shows the figure that entering the smaller size would give.
pub proof fn a_cut_is_as_good_as_entered(
  before: Budget,
  after: Budget,
  frequency: Hertz,
  trial: Trial,
) {
  require is_entered(before, after, frequency, trial.scaling())
  claim if combine.combine(before, frequency) returns uncut
      and figure_after(uncut, trial) returns shown
      and combine.combine(after, frequency) returns entered
      and entered.reported() returns figure {
    shown == figure
  }

  if combine.combine(before, frequency) returns uncut
      and figure_after(uncut, trial) returns shown
      and combine.combine(after, frequency) returns entered
      and entered.reported() returns figure {
    a_scaling_has_the_entered_total(uncut, before, after, trial.scaling())

    // The totals are equal to the grain, so each figure is within the other.
    prove total_after(uncut, trial) == entered.total.value()
    prove result_after(uncut, trial)
      == entered.total.value() * entered.coverage.units * entered.coverage.units
    prove not misses(uncut, trial, figure)
    prove shown <= figure and figure <= shown
  }
}

// A total in three parts, by how each changes when one source is scaled by a factor t. Its own
// square is multiplied by t², what it shares with others by t, and the rest stays. That's a quick
// estimate of any cut, which is off by at most a grain for each term.
pub data Lever { source_id: Int, own: Integer, shared: Integer, rest: Integer }

pub spec fn owned_by(lines: [Line], id: Int) -> Int {
  lines.sum(line => if line.source.id == id { line.term.value() } else { 0 })
}

pub spec fn shared_by(links: [Link], id: Int) -> Int {
  links.sum(link => if link.pair().involves(id) { link.term.value() } else { 0 })
}

pub spec fn is_lever_of(lever: Lever, combination: Combination, id: Int) -> Bool {
  lever.own.value() == owned_by(combination.lines, id)
    and lever.shared.value() == shared_by(combination.links, id)
    and lever.own.value() + lever.shared.value() + lever.rest.value() == combination.total.value()
    and lever.source_id == id
}

// A source that doesn't count at this frequency has a lever that moves nothing.
pub fn lever_of(combination: Combination, id: Int) -> Lever {
  claim is_lever_of(result, combination, id)
  claim result.own.value() >= 0

  var own = Integer.from_int(0), shared = Integer.from_int(0)
  for line in combination.lines {
    if line.source.id == id { own = own.add(line.term) }
  }

  for link in combination.links {
    if link.pair().involves(id) { shared = shared.add(link.term) }
  }

  Lever { source_id: id, own, shared, rest: combination.total.sub(own).sub(shared) }
}

// The estimate of the total if `kept` parts in `out_of` are left, in grains times `out_of`².
pub spec fn estimate(lever: Lever, kept: Int, out_of: Int) -> Int {
  lever.own.value() * kept * kept
    + lever.shared.value() * kept * out_of
    + lever.rest.value() * out_of * out_of
}

fn Lever.total(self, cut: Cut) -> Integer {
  claim result.value() == estimate(self, 100 - cut, 100)

  kept = 100 - cut
  @own.mul_int(kept * kept).add(@shared.mul_int(kept * 100)).add(@rest.mul_int(10_000))
}

// Whether one more percent lowers the total. If it doesn't, the source cancels part of the others,
// or else has no effect.
pub fn Lever.falls_after(self, cut: Cut) -> Bool {
  require cut < 100
  claim result == (estimate(self, 99 - cut, 100) < estimate(self, 100 - cut, 100))
  claim result or @shared.value() < 0 or @own.value() <= 0

  @total(cut + 1).compare(@total(cut)) < 0
}

// The k after a cut, if that left `total`, which is in an estimate's units.
fn Lever.coverage(self, combination: Combination, cut: Cut, total: Integer) -> Hundredths {
  spec scaling = Trial { source_id: @source_id, cut }.scaling()
  claim result.units == coverage_after(combination, scaling, total.value().ceil_div(10_000))

  if combination.method == :fixed { return combination.coverage }
  negated = total.neg().div_rem_floor(Integer.from_int(10_000)) else panic("that isn't zero")
  scaled_coverage(combination, @source_id, square_of(100 - cut, 100), negated.quotient.neg())
}

fn expand(total: Integer, k: Hundredths) -> Fraction {
  claim result.top.value() == total.value() * k.units * k.units
  claim result.bottom.value() == term.grains() * 10_000 * 10_000

  Fraction.over(total, term.grains_per_unit()).times(square_of(k.units, 10_000))
}

// The estimate of `square_after`, for rankings and drawings.
pub fn Lever.square(self, combination: Combination, cut: Cut) -> Fraction {
  spec estimated = estimate(self, 100 - cut, 100)
  spec scaling = Trial { source_id: @source_id, cut }.scaling()
  spec k = coverage_after(combination, scaling, estimated.ceil_div(10_000))
  claim result.top.value() == estimated * k * k
  claim result.bottom.value() == term.grains() * 10_000 * 10_000

  total = @total(cut)
  expand(total, @coverage(combination, cut, total))
}

// A square that's no more than `square_after`, and is much quicker to find. It has the least total
// that the estimate allows, and the k of the greatest, which is the lowest k.
fn Lever.least(self, combination: Combination, cut: Cut) -> Fraction? {
  spec trial = Trial { source_id: @source_id, cut }

  proved require is_lever_of(self, combination, @source_id)
  claim if result is some(least) {
    least.top.value() <= 10_000 * result_after(combination, trial)
      and least.bottom.value() == term.grains() * 10_000 * 10_000
  }

  slack = Integer.from_int(combination.lines.size + combination.links.size).mul_int(10_000)
  total = @total(cut)
  low = total.sub(slack)
  if low.sign() < 0 { return none }
  proof improve_proof.estimate_is_close(combination, self, trial)
  proof coverage_proof.least_result(
    combination,
    trial.scaling(),
    low.value(),
    total.value() + slack.value(),
  )
  expand(low, @coverage(combination, cut, total.add(slack)))
}

// How many equal steps lead from a source's size down to nothing, such that they land on every
// whole percent and on every size that can be entered. A scatter goes by millionths.
pub fn steps_in(combination: Combination, source_id: Int) -> Int {
  claim result > 0 and result % 100 == 0
  claim if combination.lines.first_where(it => it.source.id == source_id) is some(line) {
    match line.band.spread {
      :stated(stated) => stated.size == 0 or result % stated.size.units == 0
      :readings(_) => result == 1_000_000
    }
  }

  line = combination.lines.first_where(it => it.source.id == source_id) else return 100
  :stated(stated) = line.band.spread else return 1_000_000
  units = max(stated.size.units, 1)
  if units % 100 == 0 { units } else { units * 100 }
}

// Whether no cut in so many steps does better than `best`, by more than two grains for each term.
pub spec fn is_best(combination: Combination, best: Trial, steps: Int) -> Bool {
  require steps > 0

  every cut in 0..=steps {
    total_after(combination, best)
      <= total_after(combination, Trial { source_id: best.source_id, cut, out_of: steps })
        + 2 * (combination.lines.size + combination.links.size)
  }
}

// The lowest point of the lever's parabola, as the number of steps to keep. A tie keeps more.
fn Lever.best_to_keep(self, steps: Int) -> Int {
  require steps > 0
  proved require @own.value() >= 0
  claim 0 <= result <= steps
  claim every kept in 0..=steps {
    estimate(self, result, steps) <= estimate(self, kept, steps)
  } by {
    improve_proof.lowest_point(self, steps, result, kept)
  }

  // This is −shared / (2·own) of the steps, to the nearest.
  vertex = @own.sub(@shared.mul_int(steps)).div_rem_floor(@own.mul_int(2))
    else return if @shared.sign() > 0 { 0 } else { steps }
  if vertex.quotient.sign() < 0 { return 0 }
  min(vertex.quotient.to_int() else steps, steps)
}

// The cut that leaves the lowest total. That needn't be all of the source, or a whole percent of
// it, since it may be canceling part of another.
fn best_cut(combination: Combination, source_id: Int) -> Trial {
  claim result.source_id == source_id
  claim is_best(combination, result, 100)
  claim is_best(combination, result, steps_in(combination, source_id))

  (lever, steps) = (lever_of(combination, source_id), steps_in(combination, source_id))
  best = Trial { source_id, cut: steps - lever.best_to_keep(steps), out_of: steps }
  proof improve_proof.lowest_estimate_is_best(combination, lever, best)
  best
}

// Whether `best` has a lower result than another cut, before rounding. The smaller wins a tie.
spec fn is_preferred(combination: Combination, best: Trial, cut: Cut) -> Bool {
  other = result_after(combination, Trial { source_id: best.source_id, cut })
  result_after(combination, best) < other
    or (result_after(combination, best) == other and best.cut <= cut)
}

pub spec fn is_best_percent(combination: Combination, best: Trial) -> Bool {
  best.out_of == 100 and every cut in 0..=100 { is_preferred(combination, best, cut) }
}

// With 95%, k moves in steps as a source is cut, so any percent could be the best.
fn best_percent(combination: Combination, source_id: Int) -> Trial {
  claim result.source_id == source_id and is_best_percent(combination, result)

  lever = lever_of(combination, source_id)
  floors = List.filled_by(101, cut => lever.least(combination, cut))

  // Starting from the likeliest rules out nearly all the others by their floors.
  likeliest = every_cut.min_by(cut => floors[cut]?.to_float() else 0.0) else panic("there are cuts")
  var best = Trial { source_id, cut: likeliest }
  var lowest = square_after(combination, best).top
  for cut in 0..=100 {
    invariant lowest.value() == result_after(combination, best)
    invariant every tried in 0..cut { is_preferred(combination, best, tried) }

    if floors[cut] is some(floor) and floor.top.compare(lowest.mul_int(10_000)) > 0 { continue }
    other = square_after(combination, Trial { source_id, cut }).top
    order = other.compare(lowest)
    if order < 0 or (order == 0 and cut < best.cut) { (best.cut, lowest) = (cut, other) }
  }

  best
}

// `reaches` has the least whole percent that's enough. If none is, a cut between two of them may
// still be, but that's only looked for with a fixed k.
pub type Outlook = reaches(cut: Cut) | reaches_between(best: Trial) | out_of_reach(best: Trial)

pub spec fn is_outlook_of(
  outlook: Outlook,
  combination: Combination,
  source_id: Int,
  target: Decibels,
) -> Bool {
  match outlook {
    :reaches(cut) => not misses(combination, Trial { source_id, cut }, target)
      and every less in 0..cut { misses(combination, Trial { source_id, cut: less }, target) }
    :reaches_between(best) | :out_of_reach(best) => {
      // Nobody is told to give up on a source while some smaller size would do better.
      (every cut in 0..=100 { misses(combination, Trial { source_id, cut }, target) })
        and best.source_id == source_id
        and match combination.method {
          :fixed => is_best(combination, best, 100)
            and is_best(combination, best, steps_in(combination, source_id))
          :worked_out => is_best_percent(combination, best)
        }
        and misses(combination, best, target) == (outlook is :out_of_reach(_))
    }
  }
}

pub fn outlook(combination: Combination, source_id: Int, target: Decibels) -> Outlook {
  require target >= 0
  claim is_outlook_of(result, combination, source_id, target)

  lever = lever_of(combination, source_id)
  for cut in 0..=100 {
    invariant every less in 0..cut { misses(combination, Trial { source_id, cut: less }, target) }

    // The estimate only rules a cut out. Whether one reaches the target is decided exactly.
    if lever.least(combination, cut) is some(least) and not rounding.is_within(least, target) {
      proof improve_proof.ruled_out(
        combination,
        Trial { source_id, cut },
        least.top.value(),
        target,
      )
    } else if rounding.is_within(square_after(combination, Trial { source_id, cut }), target) {
      return :reaches(cut)
    }
  }

  best = match combination.method {
    :fixed => best_cut(combination, source_id)
    :worked_out => best_percent(combination, source_id)
  }

  if figure_after(combination, best) > target {
    :out_of_reach(best)
  } else {
    :reaches_between(best)
  }
}
