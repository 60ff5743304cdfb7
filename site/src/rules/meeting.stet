// The sources that have two ranges at one frequency. The larger counts, but the smaller can still
// give a higher figure, by canceling less of another source or by having fewer degrees.
import ./combine { Combination, Line }
import ./cut { total_with }
import ./expansion
import ./fraction { Fraction }
import ./freedom
import ./rounding { Decibels }
import ./source { Band, Spread, effect_of }

// `higher` is the figure that the other range would give, if that's above the reported one.
pub data Meeting { line: Line, other: Band, higher: Decibels? }

pub fn meetings(combination: Combination) -> List<Meeting> {
  combination.lines.filter_map(line => {
    other = try line.other_band(combination.frequency)
    figure = figure_with(combination, line, other.spread)
    Meeting { line, other, higher: if figure > combination.reported() { figure } else { none } }
  })
}

// The figure if one line had another spread, which is no larger than its own.
fn figure_with(combination: Combination, line: Line, spread: Spread) -> Decibels {
  if line.square.top.is_zero() { return combination.reported() }
  square = effect_of(spread, line.source.sensitivity)
  factor = square.times(Fraction.over(line.square.bottom, line.square.top))
  total = total_with(combination, line.source.id, factor)
  k = expansion.coverage(combination.method, combination.coverage, () => {
    weight = freedom.weight(square, spread.degrees())
    (total, combination.weights.sub(line.weight).add(weight))
  })

  rounding.reported(expansion.square(total, k))
}

// The highest figure that another range would give, if any is above the reported one.
pub fn highest(combination: Combination) -> Decibels? {
  claim if meetings(combination) returns notes {
    (result is none or any note in notes { note.higher == result }) and every note in notes {
      if note.higher is some(figure) { result is some(top) and figure <= top }
    }
  }

  meetings(combination).filter_map(it => it.higher).max()
}

pub table Standing | label: Str {
  within           | "Within"
  check            | "Check"
  over             | "Over"
}

// How a frequency stands against the target, going by every figure that its table gives.
pub fn standing(combination: Combination, target: Decibels) -> Standing {
  claim if combination.reported() returns figure { (result == :over) == (figure > target) }
  claim if combination.reported() returns figure and meetings(combination) returns notes {
    (result == :within)
      == (figure <= target and every note in notes { (note.higher else figure) <= target })
  }

  if combination.reported() > target { return :over }
  if highest(combination) is some(figure) and figure > target { :check } else { :within }
}
