// Why a lever's estimate is close to the total after a cut, and so finds the best one. Nothing in
// this file runs.
import ./combine { Combination, Line, Link, in_effect }
import ./cut { Trial, line_after, link_after, misses, result_after, total_after }
import ./fraction { Ratio }
import ./gum
import ./improve { is_best }
import ./lever { Lever, estimate, estimate_scale, is_lever_of, owned_by, shared_by }
import ./rounding { Decibels, exceeds }
import ./term { grains }

// Whether an estimate, which is `scale` times too large, is within some grains of a total.
spec fn is_near(estimate: Int, total: Int, margin: Int, scale: Int) -> Bool {
  -scale * margin <= estimate - scale * total <= scale * margin
}

proof fn scaled_own_term(square: Ratio, factor: Int, scale: Int) {
  require 0 <= factor <= scale, scale > 0
  claim is_near(gum.own_term(square) * factor, gum.own_term(square.times(factor, scale)), 1, scale)

  (whole, part) = (gum.own_term(square), gum.own_term(square.times(factor, scale)))
  (top, bottom) = (square.top * grains(), square.bottom)
  prove (part - 1) * scale * bottom < top * factor <= part * scale * bottom
  prove (whole - 1) * factor * bottom <= top * factor <= whole * factor * bottom
}

proof fn root_order(a: Int, b: Int, bottom: Int) {
  require b >= 0, bottom > 0
  claim if a * a * bottom <= b * b * bottom { a <= b }
}

// If m is at most √square and n at least the scaled square's root, then they're in that order once
// m is scaled too. The same goes the other way round.
proof fn scaled_order(square: Ratio, kept: Int, out_of: Int, m: Int, n: Int) {
  require kept >= 0, out_of > 0, m >= 0, n >= 0

  spec scaled = square.times(kept * kept, out_of * out_of)
  claim if m * m * square.bottom <= square.top and scaled.top <= n * n * scaled.bottom {
    m * kept <= n * out_of
  }

  claim if m * m * square.bottom >= square.top and scaled.top >= n * n * scaled.bottom {
    m * kept >= n * out_of
  }

  // Each claim is then an order of squares, whose roots are in the same order.
  root_order(m * kept, n * out_of, square.bottom)
  root_order(n * out_of, m * kept, square.bottom)
}

proof fn scaled_root(square: Ratio, scaled: Ratio, kept: Int, out_of: Int) {
  require 0 <= kept <= out_of, out_of > 0, square.top >= 0
  require scaled == square.times(kept * kept, out_of * out_of)
  claim is_near(square.root_down() * kept, scaled.root_down(), 1, out_of)
  claim is_near(square.root_up() * kept, scaled.root_up(), 1, out_of)

  scaled_order(square, kept, out_of, square.root_down(), scaled.root_down() + 1)
  scaled_order(square, kept, out_of, square.root_down() + 1, scaled.root_down())
  scaled_order(square, kept, out_of, max(square.root_up() - 1, 0), scaled.root_up())
  scaled_order(square, kept, out_of, square.root_up(), max(scaled.root_up() - 1, 0))
}

spec fn link_estimate(link: Link, trial: Trial) -> Int {
  link.term.value()
    * if link.pair().involves(trial.source_id) { trial.kept() } else { trial.out_of }
}

proof fn link_is_near(link: Link, trial: Trial) {
  claim is_near(link_estimate(link, trial), link_after(link, trial.scaling()), 1, trial.out_of)

  r = in_effect(link.coefficient, link.first, link.second).units
  (a, b) = (link.first.square.ratio(), link.second.square.ratio())
  scaled = gum.shared_square(
    r,
    trial.scaling().square(link.first.source.id, a),
    trial.scaling().square(link.second.source.id, b),
  )
  if link.pair().involves(trial.source_id) {
    scaled_root(gum.shared_square(r, a, b), scaled, trial.kept(), trial.out_of)
  }
}

proof fn lines_are_near(lines: [Line], trial: Trial) {
  spec (factor, scale) = (trial.kept() * trial.kept(), trial.out_of * trial.out_of)
  spec own = owned_by(lines, trial.source_id)
  claim is_near(
    own * factor + (lines.sum(it => it.term.value()) - own) * scale,
    lines.sum(it => line_after(it, trial.scaling())),
    lines.size,
    scale,
  )

  if lines.last() is some(line) {
    lines_are_near(lines[..lines.size - 1], trial)
    scaled_own_term(line.square.ratio(), factor, scale)
  }
}

proof fn links_are_near(links: [Link], trial: Trial) {
  spec shared = shared_by(links, trial.source_id)
  claim is_near(
    shared * trial.kept() + (links.sum(it => it.term.value()) - shared) * trial.out_of,
    links.sum(it => link_after(it, trial.scaling())),
    links.size,
    trial.out_of,
  )

  if links.last() is some(link) {
    links_are_near(links[..links.size - 1], trial)
    link_is_near(link, trial)
  }
}

proof fn near_multiples(estimate: Int, total: Int, margin: Int, scale: Int) {
  require is_near(estimate, total, margin, scale), scale > 0
  claim is_near(estimate * scale, total, margin, scale * scale)
}

pub proof fn estimate_is_close(combination: Combination, lever: Lever, trial: Trial) {
  require is_lever_of(lever, combination, trial.source_id)
  claim is_near(
    estimate(lever, trial.kept(), trial.out_of),
    total_after(combination, trial),
    combination.lines.size + combination.links.size,
    trial.out_of * trial.out_of,
  )

  (links, shared) = (combination.links, lever.shared.value())
  prove total_after(combination, trial)
    == combination.lines.sum(it => line_after(it, trial.scaling()))
      + links.sum(it => link_after(it, trial.scaling()))
  lines_are_near(combination.lines, trial)
  links_are_near(links, trial)
  near_multiples(
    shared * trial.kept() + (links.sum(it => it.term.value()) - shared) * trial.out_of,
    links.sum(it => link_after(it, trial.scaling())),
    links.size,
    trial.out_of,
  )
}

// If even a result that's too low misses the target, so does the true one.
pub proof fn ruled_out(combination: Combination, trial: Trial, least: Int, target: Decibels) {
  require least <= estimate_scale * result_after(combination, trial)
  require exceeds(Ratio { top: least, bottom: grains() * 100 * 100 * estimate_scale }, target)

  claim misses(combination, trial, target)
}

// A parabola is lowest where a step either way would raise it.
pub proof fn lowest_point(lever: Lever, steps: Int, lowest: Int, kept: Int) {
  spec (own, shared) = (lever.own.value(), lever.shared.value())

  require own >= 0
  require kept <= lowest or own * (2 * lowest + 1) + shared * steps >= 0
  require kept >= lowest or own * (2 * lowest - 1) + shared * steps <= 0

  claim estimate(lever, lowest, steps) <= estimate(lever, kept, steps)
}

// An estimate that's no higher than another has a total that's at most both their errors higher.
proof fn lower_estimate(a: Int, total_a: Int, b: Int, total_b: Int, margin: Int, scale: Int) {
  require scale > 0, a <= b, is_near(a, total_a, margin, scale), is_near(b, total_b, margin, scale)
  claim total_a <= total_b + 2 * margin
}

// Every whole percent is one of the steps, with the same estimate in smaller units.
proof fn percent_in_steps(lever: Lever, kept: Int, total: Int, margin: Int, step: Int) {
  require is_near(estimate(lever, kept, 100), total, margin, estimate_scale)
  claim is_near(estimate(lever, kept * step, 100 * step), total, margin, 100 * step * 100 * step)
}

pub proof fn lowest_estimate_is_best(combination: Combination, lever: Lever, best: Trial) {
  spec (source_id, steps) = (best.source_id, best.out_of)
  spec lowest = estimate(lever, best.kept(), steps)

  require is_lever_of(lever, combination, source_id), steps % 100 == 0
  require every kept in 0..=steps { lowest <= estimate(lever, kept, steps) }

  claim is_best(combination, best, 100) and is_best(combination, best, steps)

  (total, margin) =
    (total_after(combination, best), combination.lines.size + combination.links.size)

  // The best cut's estimate may be off by the margin, and so may each other cut's.
  estimate_is_close(combination, lever, best)
  prove every removed in 0..=steps {
    total <= total_after(combination, Trial { source_id, removed, out_of: steps }) + 2 * margin
  } by {
    trial = Trial { source_id, removed, out_of: steps }
    estimate_is_close(combination, lever, trial)

    // The best cut has the lower estimate, which bounds its total.
    other = estimate(lever, trial.kept(), steps)
    lower_estimate(lowest, total, other, total_after(combination, trial), margin, steps * steps)
  }

  prove every cut in 0..=100 {
    total <= total_after(combination, Trial(source_id, cut)) + 2 * margin
  } by {
    trial = Trial(source_id, cut)
    estimate_is_close(combination, lever, trial)
    percent_in_steps(lever, trial.kept(), total_after(combination, trial), margin, steps / 100)
    other = estimate(lever, trial.kept() * (steps / 100), steps)
    lower_estimate(lowest, total, other, total_after(combination, trial), margin, steps * steps)
  }
}
