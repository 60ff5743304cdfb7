import ./budget { Coverage }
import ./correlation { Coefficient, Correlation }
import ./samples {
  Tried, budget_of, combined, combined_at_95, doubt, drift, pair, reference, scatter,
  three_readings,
}
import ./source { Distribution, Quantity, Reading, Source }

fn after(combination: Combination, source_id: Int, cut: Cut) -> Decibels {
  figure_after(combination, Trial(source_id, cut))
}

test "the least cut that reaches the target is found" {
  both = combined([doubt(1, 0.03), doubt(2, 0.08)])
  expect after(both, 2, 0) == 0.18
  expect outlook(both, 2, 0.1) == :reaches(50)
  expect outlook(both, 2, 0.06) == :reaches(100)
  expect outlook(both, 2, 0.18) == :reaches(0)
}

test "a small source can't reach the target alone" {
  both = combined([doubt(1, 0.03), doubt(2, 0.08)])
  expect outlook(both, 1, 0.1) is :out_of_reach(best) and best.kept() == 0
  expect after(both, 1, 100) == 0.16
}

test "a source that cancels another is best cut only part of the way, or not at all" {
  both = combined([doubt(1, 0.05), doubt(2, 0.1)], [pair(1, 2, -0.8)])
  expect outlook(both, 2, 0.05) is :out_of_reach(part) and part.removed * 100 == part.out_of * 60
  expect outlook(both, 2, 0.06) == :reaches(60)
  expect after(both, 2, 100) == 0.1
  expect outlook(both, 1, 0.1) is :out_of_reach(nothing) and nothing.removed == 0
}

// One reading stands out from 22 zeros, so their mean's deviation is a 23rd of it.
fn with_outlier(outlier: Reading) -> Source {
  scatter(1, List<Reading>.filled_by(23, i => if i == 0 { outlier } else { 0 }))
}

test "a cut that lands exactly on a figure isn't rounded past it, though the uncut term was" {
  uncut = combined([with_outlier(1)])
  expect combined([with_outlier(0.46)]).reported() == 0.04
  expect after(uncut, 1, 54) == 0.04
  expect outlook(uncut, 1, 0.04) == :reaches(54)
}

// A source with a size or with readings, of which `percent` is kept. There may be more than the 22
// readings whose square is a whole number of grains.
data DrawnSource { size: u8, distribution: Distribution?, count: Count, sensitivity: i8 }
type Count = Int where 2 <= it <= 30

fn DrawnSource.source(self, id: Int, percent: Int = 100) -> Source {
  size = Int(@size) * percent
  source = match @distribution {
    some(distribution) => doubt(id, Quantity.units(size), distribution)
    none => scatter(id, List<Reading>.filled_by(@count, i => Quantity.units(size * (i * i % 7))))
  }

  Source { ..source, sensitivity: Quantity(@sensitivity) }
}

test "the advice is the least cut that reaches the target when it's entered, if any does" (
  drawn: [DrawnSource; 3],
  r: [Coefficient; 3],
  coverage: Coverage,
  aim: Cut,
) {
  set_time_limit(120s)

  // Coefficients of up to a half are always possible.
  halves = r.map(it => correlation.Hundredths.units(it.units / 2))
  pairs: List<Correlation> = [pair(0, 1, halves[0]), pair(2, 0, halves[1]), pair(1, 2, halves[2])]
  entered = List.filled_by(101, cut => {
    sources = [drawn[0].source(0, 100 - cut), drawn[1].source(1), drawn[2].source(2)]
    combine.combine(budget_of(sources, pairs, coverage), 1_000)
  })

  figures = entered.map(it => it.reported())
  expect after(entered[0], 0, aim) == figures[aim]
  expect outlook(entered[0], 0, figures[aim])
    == :reaches(figures.find_where(it => it <= figures[aim]) else panic("the aim is within itself"))

  lowest = figures.min() else 0
  if lowest == 0 { return }

  // No whole percent does better, so it's out of reach unless a size between two of them does.
  below = outlook(entered[0], 0, lowest - 0.000001)
  expect below is :out_of_reach(best) | :reaches_between(best)
    and figure_after(entered[0], best) <= lowest
    and (below is :out_of_reach(_)) == (figure_after(entered[0], best) == lowest)
}

// The first source is at most 210 millionths, so every smaller size can be tried.
test "the target is out of reach only if no size that can be entered reaches it" (
  size: Count,
  other: u8,
  distribution: Distribution,
  r: Coefficient,
) {
  set_time_limit(120s)
  entered = List.filled_by(size * 7 + 1, units => {
    first = doubt(1, Quantity.units(units), distribution, sensitivity: 1_000)
    combined([first, doubt(2, Quantity.units(Int(other) * 300))], [pair(1, 2, r)])
  })

  lowest = entered.map(it => it.reported()).min() else panic("there's a size")
  expect outlook(entered[size * 7], 1, lowest) is not :out_of_reach(_)
}

test "with 95%, a cut in readings has the degrees of the number that it takes" {
  both = combined_at_95([reference(), three_readings()])
  expect [0, 13, 14, 100].map(cut => after(both, 2, cut)) == [0.12, 0.065, 0.057, 0.02]
  expect outlook(both, 2, 0.06) == :reaches(14)
}

test "with 95%, a cut may raise the figure, and the best may be part of the way" {
  both = combined_at_95([drift(), three_readings()])
  expect [0, 14, 50, 100].map(cut => after(both, 3, cut)) == [0.078, 0.077, 0.086, 0.11]
  expect outlook(both, 3, 0.07) == :out_of_reach(Trial(3, 14))
  expect outlook(both, 2, 0.07) == :reaches(8)
}

test "with 95%, only whole percents are considered, and the smaller wins a tie" {
  // The total is lowest when the first source is 0.16 dB, which is a cut of 37.5%.
  canceling = combined_at_95([doubt(1, 0.256), doubt(2, 0.2), doubt(3, 0)], [pair(1, 2, -0.8)])
  expect outlook(canceling, 1, 0.24) == :out_of_reach(Trial(1, 37))
  expect outlook(canceling, 3, 0.24) == :out_of_reach(Trial(3, 0))
}

test "with 95%, the advice for a size is the least cut that reaches the target, or else the best" (
  tried: [Tried; 3],
  r: Coefficient,
  aim: Cut,
) {
  set_time_limit(120s)
  if tried[0].kind == :readings { return }
  is_free = tried[0].kind == :unlimited and tried[1].kind == :unlimited
  pairs: List<Correlation> = [pair(0, 1, if is_free { r } else { 0 })]
  entered = every_cut.map(cut => {
    combined_at_95([tried[0].source(0, 100 - cut), tried[1].source(1), tried[2].source(2)], pairs)
  })

  figures = entered.map(it => it.reported())
  expect after(entered[0], 0, aim) == figures[aim]
  expect outlook(entered[0], 0, figures[aim])
    == :reaches(figures.find_where(it => it <= figures[aim]) else panic("the aim is within itself"))

  var best = 0
  for cut, each_cut in entered {
    if each_cut.square().top.compare(entered[best].square().top) < 0 { best = cut }
  }

  if figures[best] == 0 { return }
  expect outlook(entered[0], 0, figures[best] - 0.000001) == :out_of_reach(Trial(0, best))
}
