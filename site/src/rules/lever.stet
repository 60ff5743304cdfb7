// A quick estimate of the total after any cut in one source, for rankings, drawings and the search.
import big { Integer }
import ./combine { Combination, Line, Link }
import ./correlation { Hundredths }
import ./coverage_proof
import ./cut { Cut, Trial, result_after }
import ./cut_coverage { coverage_after, scaled_weights }
import ./expansion
import ./fraction { Fraction, divide_up, square_of }
import ./lever_proof
import ./term

// A total in three parts, by how each changes when one source is scaled by a factor t. Its own
// square is multiplied by t², what it shares with others by t, and the rest stays. An estimate from
// these is off by at most a grain for each term.
pub data Lever { source_id: Int, own: Integer, shared: Integer, rest: Integer }

pub spec fn owned_by(lines: [Line], id: Int) -> Int {
  lines.sum(line => if line.source.id == id { line.term.value() } else { 0 })
}

pub spec fn shared_by(links: [Link], id: Int) -> Int {
  links.sum(link => if link.pair().involves(id) { link.term.value() } else { 0 })
}

pub spec fn is_lever_of(lever: Lever, combination: Combination, id: Int) -> Bool {
  lever.own.value() == owned_by(combination.lines, id)
    and lever.shared.value() == shared_by(combination.links, id)
    and lever.own.value() + lever.shared.value() + lever.rest.value() == combination.total.value()
    and lever.source_id == id
}

// A source that doesn't count at this frequency has a lever that moves nothing.
pub fn lever_of(combination: Combination, id: Int) -> Lever {
  claim is_lever_of(result, combination, id)
  claim result.own.value() >= 0

  var own = Integer.from_int(0), shared = Integer.from_int(0)
  for line in combination.lines {
    if line.source.id == id { own = own.add(line.term) }
  }

  for link in combination.links {
    if link.pair().involves(id) { shared = shared.add(link.term) }
  }

  Lever { source_id: id, own, shared, rest: combination.total.sub(own).sub(shared) }
}

// The estimate of the total if `kept` parts in `out_of` are left, in grains times `out_of`².
pub spec fn estimate(lever: Lever, kept: Int, out_of: Int) -> Int {
  lever.own.value() * kept * kept
    + lever.shared.value() * kept * out_of
    + lever.rest.value() * out_of * out_of
}

// So the estimate of a whole-percent cut is this many times too large.
pub const estimate_scale = 100 * 100

fn Lever.total(self, cut: Cut) -> Integer {
  claim result.value() == estimate(self, 100 - cut, 100)

  kept = 100 - cut
  @own.mul_int(kept * kept).add(@shared.mul_int(kept * 100)).add(@rest.mul_int(estimate_scale))
}

// Whether one more percent lowers the total. If it doesn't, the source cancels part of the others,
// or else has no effect.
pub fn Lever.falls_after(self, cut: Cut) -> Bool {
  require cut < 100
  claim result == (estimate(self, 99 - cut, 100) < estimate(self, 100 - cut, 100))
  claim result or @shared.value() < 0 or @own.value() <= 0

  @total(cut + 1).compare(@total(cut)) < 0
}

// The k after a cut, if that left `total`, which is in an estimate's units.
fn Lever.coverage(self, combination: Combination, cut: Cut, total: Integer) -> Hundredths {
  spec scaling = Trial(@source_id, cut).scaling()
  claim result.units == coverage_after(combination, scaling, total.value().ceil_div(estimate_scale))

  expansion.coverage(combination.method, combination.coverage, () => {
    in_grains = divide_up(total, Integer.from_int(estimate_scale))
    (in_grains, scaled_weights(combination, @source_id, square_of(100 - cut, 100)))
  })
}

// The estimate of `square_after`, for rankings and drawings.
pub fn Lever.square(self, combination: Combination, cut: Cut) -> Fraction {
  spec estimated = estimate(self, 100 - cut, 100)
  spec scaling = Trial(@source_id, cut).scaling()
  spec k = coverage_after(combination, scaling, estimated.ceil_div(estimate_scale))
  claim result.top.value() == estimated * k * k
  claim result.bottom.value() == term.grains() * 100 * 100 * estimate_scale

  total = @total(cut)
  expansion.square(total, @coverage(combination, cut, total), scale: estimate_scale)
}

// A square that's no more than `square_after`, and is much quicker to find. It has the least total
// that the estimate allows, and the k of the greatest, which is the lowest k.
pub fn Lever.least(self, combination: Combination, cut: Cut) -> Fraction? {
  spec trial = Trial(@source_id, cut)

  proved require is_lever_of(self, combination, @source_id)
  claim if result is some(least) {
    least.top.value() <= estimate_scale * result_after(combination, trial)
      and least.bottom.value() == term.grains() * 100 * 100 * estimate_scale
  }

  slack = Integer.from_int(combination.lines.size + combination.links.size).mul_int(estimate_scale)
  total = @total(cut)
  low = total.sub(slack)
  if low.sign() < 0 { return none }
  proof lever_proof.estimate_is_close(combination, self, trial)
  proof coverage_proof.least_result(
    combination,
    trial.scaling(),
    low.value(),
    total.value() + slack.value(),
  )
  expansion.square(low, @coverage(combination, cut, total.add(slack)), scale: estimate_scale)
}

// The lowest point of the lever's parabola, as the number of steps to keep. A tie keeps more.
pub fn Lever.best_to_keep(self, steps: Int) -> Int {
  require steps > 0
  proved require @own.value() >= 0
  claim 0 <= result <= steps
  claim every kept in 0..=steps {
    estimate(self, result, steps) <= estimate(self, kept, steps)
  } by {
    lever_proof.lowest_point(self, steps, result, kept)
  }

  // This is −shared / (2·own) of the steps, to the nearest.
  vertex = @own.sub(@shared.mul_int(steps)).div_rem_floor(@own.mul_int(2))
    else return if @shared.sign() > 0 { 0 } else { steps }
  if vertex.quotient.sign() < 0 { return 0 }
  min(vertex.quotient.to_int() else steps, steps)
}
