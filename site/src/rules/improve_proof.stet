// Why a lever's estimate is close to the total after a cut. Nothing in this file runs.
import ./combine { Combination, Line, Link, in_effect }
import ./fraction { Ratio }
import ./gum
import ./improve {
  Cut, Lever, Trial, estimate, is_lever_of, line_after, link_after, misses, total_after,
}
import ./rounding { Decibels, exceeds }
import ./term { grains }

// Whether an estimate, in ten-thousandths of a grain, is within some grains of a total.
spec fn is_near(estimate: Int, total: Int, margin: Int) -> Bool {
  -10_000 * margin <= estimate - 10_000 * total <= 10_000 * margin
}

proof fn scaled_own_term(square: Ratio, factor: Int) {
  require 0 <= factor <= 10_000
  claim is_near(gum.own_term(square) * factor, gum.own_term(square.times(factor, 10_000)), 1)

  (whole, part) = (gum.own_term(square), gum.own_term(square.times(factor, 10_000)))
  (top, bottom) = (square.top * grains(), square.bottom)
  prove (part - 1) * 10_000 * bottom < top * factor <= part * 10_000 * bottom
  prove (whole - 1) * factor * bottom <= top * factor <= whole * factor * bottom
}

// If m is at most √square and n at least the scaled square's root, then they're in that order once
// m is scaled too. The same goes the other way round.
proof fn scaled_order(square: Ratio, kept: Int, m: Int, n: Int) {
  require kept >= 0, m >= 0, n >= 0

  spec scaled = square.times(kept * kept, 10_000)
  claim if m * m * square.bottom <= square.top and scaled.top <= n * n * scaled.bottom {
    m * kept <= n * 100
  }

  claim if m * m * square.bottom >= square.top and scaled.top >= n * n * scaled.bottom {
    m * kept >= n * 100
  }
}

proof fn scaled_root(square: Ratio, scaled: Ratio, kept: Int) {
  require 0 <= kept <= 100, square.top >= 0, scaled == square.times(kept * kept, 10_000)
  claim is_near(square.root_down() * kept * 100, scaled.root_down(), 1)
  claim is_near(square.root_up() * kept * 100, scaled.root_up(), 1)

  scaled_order(square, kept, square.root_down(), scaled.root_down() + 1)
  scaled_order(square, kept, square.root_down() + 1, scaled.root_down())
  scaled_order(square, kept, max(square.root_up() - 1, 0), scaled.root_up())
  scaled_order(square, kept, square.root_up(), max(scaled.root_up() - 1, 0))
}

spec fn link_estimate(link: Link, trial: Trial) -> Int {
  link.term.value()
    * if link.pair().involves(trial.source_id) { (100 - trial.cut) * 100 } else { 10_000 }
}

proof fn link_is_near(link: Link, trial: Trial) {
  claim is_near(link_estimate(link, trial), link_after(link, trial), 1)

  r = in_effect(link.coefficient, link.first, link.second).units
  (a, b) = (link.first.square.ratio(), link.second.square.ratio())
  scaled = gum.shared_square(
    r,
    trial.square(link.first.source.id, a),
    trial.square(link.second.source.id, b),
  )
  if link.pair().involves(trial.source_id) {
    scaled_root(gum.shared_square(r, a, b), scaled, 100 - trial.cut)
  }
}

proof fn lines_are_near(lines: [Line], trial: Trial) {
  spec kept = 100 - trial.cut
  spec own = improve.owned_by(lines, trial.source_id)
  claim is_near(
    own * kept * kept + (lines.sum(it => it.term.value()) - own) * 10_000,
    lines.sum(it => line_after(it, trial)),
    lines.size,
  )

  if lines.last() is some(line) {
    lines_are_near(lines[..lines.size - 1], trial)
    scaled_own_term(line.square.ratio(), kept * kept)
  }
}

proof fn links_are_near(links: [Link], trial: Trial) {
  spec shared = improve.shared_by(links, trial.source_id)
  claim is_near(
    shared * (100 - trial.cut) * 100 + (links.sum(it => it.term.value()) - shared) * 10_000,
    links.sum(it => link_after(it, trial)),
    links.size,
  )

  if links.last() is some(link) {
    links_are_near(links[..links.size - 1], trial)
    link_is_near(link, trial)
  }
}

pub proof fn estimates_are_close(combination: Combination, source_id: Int, lever: Lever) {
  require is_lever_of(lever, combination, source_id)
  claim every cut in 0..=100 {
    is_near(
      estimate(lever, cut),
      total_after(combination, Trial { source_id, cut }),
      combination.lines.size + combination.links.size,
    )
  } by {
    lines_are_near(combination.lines, Trial { source_id, cut })
    links_are_near(combination.links, Trial { source_id, cut })
  }
}

// If even a total that's too low misses the target, so does the true one.
pub proof fn ruled_out(
  combination: Combination,
  source_id: Int,
  cut: Cut,
  least: Int,
  target: Decibels,
) {
  spec k = combination.coverage.units

  require least <= 10_000 * total_after(combination, Trial { source_id, cut })
  require exceeds(Ratio { top: least * k * k, bottom: grains() * 10_000 * 10_000 }, target)

  claim misses(combination, source_id, cut, target)
}
