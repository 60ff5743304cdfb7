// The search for the least cut in one source that reaches the target, or else for the best cut.
import ./combine { Combination }
import ./cut {
  Cut, Trial, every_cut, figure_after, misses, result_after, square_after, total_after,
}
import ./lever { estimate_scale, lever_of }
import ./lever_proof
import ./rounding { Decibels }

// How many equal steps lead from a source's size down to nothing, such that they land on every
// whole percent and on every size that can be entered. A scatter goes by millionths.
pub fn steps_in(combination: Combination, source_id: Int) -> Int {
  claim result > 0 and result % 100 == 0
  claim if combination.lines.first_where(it => it.source.id == source_id) is some(line) {
    match line.band.spread {
      :stated(stated) => stated.size == 0 or result % stated.size.units == 0
      :readings(_) => result == 1_000_000
    }
  }

  line = combination.lines.first_where(it => it.source.id == source_id) else return 100
  :stated(stated) = line.band.spread else return 1_000_000
  units = max(stated.size.units, 1)
  if units % 100 == 0 { units } else { units * 100 }
}

// Whether no cut in so many steps does better than `best`, by more than two grains for each term.
pub spec fn is_best(combination: Combination, best: Trial, steps: Int) -> Bool {
  require steps > 0

  every removed in 0..=steps {
    total_after(combination, best)
      <= total_after(combination, Trial { source_id: best.source_id, removed, out_of: steps })
        + 2 * (combination.lines.size + combination.links.size)
  }
}

// The cut that leaves the lowest total. That needn't be all of the source, or a whole percent of
// it, since it may be canceling part of another.
fn best_cut(combination: Combination, source_id: Int) -> Trial {
  claim result.source_id == source_id
  claim is_best(combination, result, 100)
  claim is_best(combination, result, steps_in(combination, source_id))

  (lever, steps) = (lever_of(combination, source_id), steps_in(combination, source_id))
  best = Trial { source_id, removed: steps - lever.best_to_keep(steps), out_of: steps }
  proof lever_proof.lowest_estimate_is_best(combination, lever, best)
  best
}

// Whether `best` has a lower result than another cut, before rounding. The smaller wins a tie.
spec fn is_preferred(combination: Combination, best: Trial, cut: Cut) -> Bool {
  other = result_after(combination, Trial(best.source_id, cut))
  result_after(combination, best) < other
    or (result_after(combination, best) == other and best.removed <= cut)
}

pub spec fn is_best_percent(combination: Combination, best: Trial) -> Bool {
  best.out_of == 100 and every cut in 0..=100 { is_preferred(combination, best, cut) }
}

// With 95%, k moves in steps as a source is cut, so any percent could be the best.
fn best_percent(combination: Combination, source_id: Int) -> Trial {
  claim result.source_id == source_id and is_best_percent(combination, result)

  lever = lever_of(combination, source_id)
  floors = List.filled_by(101, cut => lever.least(combination, cut))

  // Starting from the likeliest rules out nearly all the others by their floors.
  likeliest = every_cut.min_by(cut => floors[cut]?.to_float() else 0.0) else panic("there are cuts")
  var best = Trial(source_id, likeliest)
  var lowest = square_after(combination, best).top
  for cut in 0..=100 {
    invariant lowest.value() == result_after(combination, best)
    invariant every tried in 0..cut { is_preferred(combination, best, tried) }

    if floors[cut] is some(floor) and floor.top.compare(lowest.mul_int(estimate_scale)) > 0 {
      continue
    }

    other = square_after(combination, Trial(source_id, cut)).top
    order = other.compare(lowest)
    if order < 0 or (order == 0 and cut < best.removed) { (best.removed, lowest) = (cut, other) }
  }

  best
}

// `reaches` has the least whole percent that's enough. If none is, a cut between two of them may
// still be, but that's only looked for with a fixed k.
pub type Outlook = reaches(cut: Cut) | reaches_between(best: Trial) | out_of_reach(best: Trial)

pub spec fn is_outlook_of(
  outlook: Outlook,
  combination: Combination,
  source_id: Int,
  target: Decibels,
) -> Bool {
  match outlook {
    :reaches(cut) => not misses(combination, Trial(source_id, cut), target)
      and every less in 0..cut { misses(combination, Trial(source_id, less), target) }
    :reaches_between(best) | :out_of_reach(best) => {
      // Nobody is told to give up on a source while some smaller size would do better.
      (every cut in 0..=100 { misses(combination, Trial(source_id, cut), target) })
        and best.source_id == source_id
        and match combination.method {
          :fixed => is_best(combination, best, 100)
            and is_best(combination, best, steps_in(combination, source_id))
          :worked_out => is_best_percent(combination, best)
        }
        and misses(combination, best, target) == (outlook is :out_of_reach(_))
    }
  }
}

pub fn outlook(combination: Combination, source_id: Int, target: Decibels) -> Outlook {
  require target >= 0
  claim is_outlook_of(result, combination, source_id, target)

  lever = lever_of(combination, source_id)
  for cut in 0..=100 {
    invariant every less in 0..cut { misses(combination, Trial(source_id, less), target) }

    // The estimate only rules a cut out. Whether one reaches the target is decided exactly.
    if lever.least(combination, cut) is some(least) and not rounding.is_within(least, target) {
      proof lever_proof.ruled_out(combination, Trial(source_id, cut), least.top.value(), target)
    } else if rounding.is_within(square_after(combination, Trial(source_id, cut)), target) {
      return :reaches(cut)
    }
  }

  best = match combination.method {
    :fixed => best_cut(combination, source_id)
    :worked_out => best_percent(combination, source_id)
  }

  if figure_after(combination, best) > target {
    :out_of_reach(best)
  } else {
    :reaches_between(best)
  }
}
