// The total and the figure after a cut in one source, with all the others left as they are.
import big { Integer }
import ./combine { Combination, Line, Link, in_effect }
import ./cut_coverage { coverage_after, scaled_coverage }
import ./expansion
import ./fraction { Fraction, Ratio, square_of }
import ./gum
import ./rounding { Decibels, exceeds, is_rounded_up }
import ./term

// How much is taken off a source's size, in percent.
pub type Cut = Int where 0 <= it <= 100

pub const every_cut = List<Cut>.filled_by(101, cut => cut)

// Takes `removed` parts in `out_of` off one source's size. That may be finer than a whole percent.
pub data Trial { source_id: Int, removed: Int, out_of: Int }
  where 0 <= removed <= out_of and out_of > 0

pub fn Trial.new(source_id: Int, cut: Cut) -> Trial {
  claim result.source_id == source_id and result.removed == cut and result.out_of == 100

  Trial { source_id, removed: cut, out_of: 100 }
}

pub fn Trial.kept(self) -> Int { @out_of - @removed }

// The nearest whole percent, except that only none of a source is 0% and only all of it is 100%.
pub fn Trial.percent(self) -> Cut {
  if @removed == 0 { return 0 }
  if @kept() == 0 { return 100 }
  ((@removed * 100 + @out_of / 2) / @out_of).clamp(1, 99)
}

// Multiplies one source's square by a factor. A cut does that, and so does taking more readings.
pub spec data Scaling { source_id: Int, factor: Ratio }

pub spec fn Trial.scaling(self) -> Scaling {
  Scaling {
    source_id: @source_id,
    factor: Ratio { top: @kept() * @kept(), bottom: @out_of * @out_of },
  }
}

// A source's square, after the scaling.
pub spec fn Scaling.square(self, id: Int, square: Ratio) -> Ratio {
  if id == @source_id { square.times(@factor.top, @factor.bottom) } else { square }
}

pub spec fn line_after(line: Line, scaling: Scaling) -> Int {
  gum.own_term(scaling.square(line.source.id, line.square.ratio()))
}

pub spec fn link_after(link: Link, scaling: Scaling) -> Int {
  gum.shared_term(
    in_effect(link.coefficient, link.first, link.second).units,
    scaling.square(link.first.source.id, link.first.square.ratio()),
    scaling.square(link.second.source.id, link.second.square.ratio()),
  )
}

// The total after a scaling, in grains.
pub spec fn scaled_total(combination: Combination, scaling: Scaling) -> Int {
  combination.lines.sum(line => line_after(line, scaling))
    + combination.links.sum(link => link_after(link, scaling))
}

pub spec fn total_after(combination: Combination, trial: Trial) -> Int {
  scaled_total(combination, trial.scaling())
}

// The square of the expanded uncertainty after a scaling, with its own k. It's in grains times
// 100².
pub spec fn scaled_result(combination: Combination, scaling: Scaling) -> Int {
  total = scaled_total(combination, scaling)
  k = coverage_after(combination, scaling, total)
  total * k * k
}

pub spec fn result_after(combination: Combination, trial: Trial) -> Int {
  scaled_result(combination, trial.scaling())
}

fn line_square(line: Line, source_id: Int, factor: Fraction) -> Fraction {
  spec scaling = Scaling { source_id, factor: factor.ratio() }
  claim result.ratio() == scaling.square(line.source.id, line.square.ratio())

  if line.source.id != source_id { return line.square }
  line.square.times(factor)
}

// The total after a scaling. The source's terms are worked out afresh, since scaling one that's
// been rounded up can leave it a hair too large.
pub fn total_with(combination: Combination, source_id: Int, factor: Fraction) -> Integer {
  spec scaling = Scaling { source_id, factor: factor.ratio() }
  claim result.value() == scaled_total(combination, scaling)

  (lines, links) = (combination.lines, combination.links)
  var total = combination.total
  for done, line in lines {
    invariant total.value()
      == combination.total.value()
        + lines[..done].sum(it => line_after(it, scaling))
        - lines[..done].sum(it => it.term.value())

    if line.source.id != source_id { continue }
    total = total.sub(line.term).add(term.own_term(line_square(line, source_id, factor)))
  }

  spec with_lines = total.value()
  for done, link in links {
    invariant total.value()
      == with_lines
        + links[..done].sum(it => link_after(it, scaling))
        - links[..done].sum(it => it.term.value())

    if not link.pair().involves(source_id) { continue }
    r = in_effect(link.coefficient, link.first, link.second)
    shared = term.shared_term(
      r,
      line_square(link.first, source_id, factor),
      line_square(link.second, source_id, factor),
    )
    total = total.sub(link.term).add(shared)
  }

  total
}

// The square of the expanded uncertainty after a scaling, in millionths of a decibel.
pub fn scaled_square(combination: Combination, source_id: Int, factor: Fraction) -> Fraction {
  spec scaling = Scaling { source_id, factor: factor.ratio() }
  claim result.top.value() == scaled_result(combination, scaling)
  claim result.bottom.value() == term.grains() * 100 * 100

  total = total_with(combination, source_id, factor)
  expansion.square(total, scaled_coverage(combination, source_id, factor, total))
}

pub fn square_after(combination: Combination, trial: Trial) -> Fraction {
  claim result.top.value() == result_after(combination, trial)
  claim result.bottom.value() == term.grains() * 100 * 100

  scaled_square(combination, trial.source_id, square_of(trial.kept(), trial.out_of))
}

// Whether the figure that would be reported after a cut is above the target.
pub spec fn misses(combination: Combination, trial: Trial, target: Decibels) -> Bool {
  exceeds(
    Ratio { top: result_after(combination, trial), bottom: term.grains() * 100 * 100 },
    target,
  )
}

// The figure that would be reported after a cut.
pub fn figure_after(combination: Combination, trial: Trial) -> Decibels {
  claim is_rounded_up(result, square_after(combination, trial))
  claim every target: Decibels { (result > target) == misses(combination, trial, target) }

  rounding.reported(square_after(combination, trial))
}
