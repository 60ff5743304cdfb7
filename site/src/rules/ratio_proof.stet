// General facts about equal ratios, for the other proofs to use. Nothing in this file runs.
import ./fraction { Ratio }

pub proof fn equal_order(a: Ratio, b: Ratio, n: Int) {
  require a.equals(b)
  claim (n * a.bottom >= a.top) == (n * b.bottom >= b.top)
  claim (n * a.bottom > a.top) == (n * b.bottom > b.top)
}

pub proof fn equal_multiples(a: Ratio, b: Ratio, top: Int, bottom: Int) {
  require a.equals(b), bottom > 0
  claim a.times(top, bottom).equals(b.times(top, bottom))
}

pub proof fn equal_floors(a: Ratio, b: Ratio) {
  require a.equals(b)
  claim a.top.floor_div(a.bottom) == b.top.floor_div(b.bottom)

  floor = a.top.floor_div(a.bottom)
  equal_order(a, b, floor)
  equal_order(a, b, floor + 1)
}

pub proof fn equal_roots(a: Ratio, b: Ratio) {
  require a.equals(b)
  claim a.root_down() == b.root_down() and a.root_up() == b.root_up()

  root = a.root_down()
  equal_order(a, b, root * root)
  equal_order(a, b, (root + 1) * (root + 1))
  prove b.root_down() == root
}

proof fn equal_comparisons(a: Ratio, b: Ratio, other: Ratio) {
  require a.equals(b)
  claim other.is_above(a) == other.is_above(b) and other.equals(a) == other.equals(b)
}

// Comparing the variance of a mean of n with a limit is comparing their s² with n times the limit.
pub proof fn mean_order(mean: Ratio, scatter: Ratio, same: Ratio, limit: Ratio, n: Int) {
  require n > 0, mean.times(n, 1).equals(scatter), same.equals(scatter)
  claim limit.is_above(mean) == limit.times(n, 1).is_above(same)
  claim limit.equals(mean) == limit.times(n, 1).equals(same)

  equal_comparisons(mean.times(n, 1), scatter, limit.times(n, 1))
}

// Scaling a variance scales its effect alike. `gain` is the square of the sensitivity.
pub proof fn scaled_effect(variance: Ratio, scaled: Ratio, factor: Ratio, gain: Int) {
  claim if variance.times(factor.top, factor.bottom).equals(scaled) {
    variance
      .times(gain, 1_000_000 * 1_000_000)
      .times(factor.top, factor.bottom)
      .equals(scaled.times(gain, 1_000_000 * 1_000_000))
  }
}
