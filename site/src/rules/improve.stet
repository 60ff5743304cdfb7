// What reducing one source would achieve, with all the others left as they are.
import big { Integer }
import ./budget { Coverage }
import ./combine { Combination, Link }
import ./fraction { Fraction, square_of }
import ./rounding { Decibels, is_rounded_up }
import ./term

// How much is taken off a source's size, in percent.
pub type Cut = Int where 0 <= it <= 100

pub data Trial { source_id: Int, cut: Cut }

// A total in three parts, by how each changes when one source is scaled by a factor t. Its own
// square is multiplied by t², what it shares with others by t, and the rest stays.
pub data Lever { own: Integer, shared: Integer, rest: Integer, coverage: Coverage }

// If no cut reaches the target, `best` is the one that comes closest. That needn't be 100%, since
// a source may be canceling part of another.
pub type Outlook = reaches(cut: Cut) | out_of_reach(best: Cut)

spec fn shared_by(links: [Link], id: Int) -> Int {
  links.sum(link => if link.pair().involves(id) { link.term.value() } else { 0 })
}

// A source that doesn't count at this frequency has a lever that moves nothing.
pub fn lever_of(combination: Combination, id: Int) -> Lever {
  claim result.own.value()
    == combination.lines.sum(line => if line.source.id == id { line.term.value() } else { 0 })
  claim result.shared.value() == shared_by(combination.links, id)
  claim result.own.value() + result.shared.value() + result.rest.value()
    == combination.total.value()
  claim result.coverage == combination.coverage

  var own = Integer.from_int(0), shared = Integer.from_int(0)
  for line in combination.lines {
    if line.source.id == id { own = own.add(line.term) }
  }

  for link in combination.links {
    if link.pair().involves(id) { shared = shared.add(link.term) }
  }

  Lever {
    own,
    shared,
    rest: combination.total.sub(own).sub(shared),
    coverage: combination.coverage,
  }
}

// The total after a cut, in ten-thousandths of a grain.
spec fn total_after(lever: Lever, cut: Cut) -> Int {
  kept = 100 - cut
  lever.own.value() * kept * kept + lever.shared.value() * kept * 100 + lever.rest.value() * 10_000
}

fn Lever.total(self, cut: Cut) -> Integer {
  claim result.value() == total_after(self, cut)

  kept = 100 - cut
  @own.mul_int(kept * kept).add(@shared.mul_int(kept * 100)).add(@rest.mul_int(10_000))
}

// The square of the expanded uncertainty after a cut, in millionths of a decibel.
pub fn Lever.square(self, cut: Cut) -> Fraction {
  claim result.top.value() == total_after(self, cut) * @coverage.units * @coverage.units
  claim result.bottom.value() == term.grains() * 10_000 * 10_000

  Fraction.over(@total(cut), term.grains_per_unit()).times(square_of(@coverage.units, 10_000))
}

pub fn Lever.reported(self, cut: Cut) -> Decibels {
  claim is_rounded_up(result, @square(cut))

  rounding.reported(@square(cut))
}

// Whether the figure that would be reported after a cut is above the target.
spec fn misses(lever: Lever, cut: Cut, target: Decibels) -> Bool {
  if lever.reported(cut) returns figure { figure > target }
}

pub fn Lever.outlook(self, target: Decibels) -> Outlook {
  require target >= 0
  claim if result is :reaches(cut) {
    (if @reported(cut) returns figure { figure <= target })
      and (every less in 0..cut { misses(self, less, target) })
  }

  claim if result is :out_of_reach(best) {
    every cut in 0..=100 {
      misses(self, cut, target) and total_after(self, best) <= total_after(self, cut)
    }
  }

  var best: Cut = 0, lowest = @total(0)
  for cut in 0..=100 {
    invariant lowest.value() == total_after(self, best)
    invariant every less in 0..cut {
      misses(self, less, target) and lowest.value() <= total_after(self, less)
    }

    if rounding.is_within(@square(cut), target) { return :reaches(cut) }
    total = @total(cut)
    if total.compare(lowest) < 0 { (best, lowest) = (cut, total) }
  }

  :out_of_reach(best)
}
