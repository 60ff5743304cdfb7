import ./correlation { Coefficient, Correlation }
import ./samples { budget_of, doubt, pair }
import ./source { Distribution, Quantity, Source }

fn lever(id: Int, sources: List<Source>, pairs: List<Correlation> = []) -> Lever {
  lever_of(combine.combine(budget_of(sources, pairs), 1_000), id)
}

test "the least cut that reaches the target is found" {
  large = lever(2, [doubt(1, 0.03), doubt(2, 0.08)])
  expect large.reported(0) == 0.18
  expect large.outlook(0.1) == :reaches(50)
  expect large.outlook(0.06) == :reaches(100)
  expect large.outlook(0.18) == :reaches(0)
}

test "a small source can't reach the target alone" {
  small = lever(1, [doubt(1, 0.03), doubt(2, 0.08)])
  expect small.outlook(0.1) == :out_of_reach(100)
  expect small.reported(100) == 0.16
}

test "a source that cancels another is best cut only part of the way, or not at all" {
  (sources, pairs) = ([doubt(1, 0.05), doubt(2, 0.1)], [pair(1, 2, -0.8)])
  expect lever(2, sources, pairs).outlook(0.05) == :out_of_reach(60)
  expect lever(2, sources, pairs).outlook(0.06) == :reaches(60)
  expect lever(2, sources, pairs).reported(100) == 0.1
  expect lever(1, sources, pairs).outlook(0.1) == :out_of_reach(0)
}

test "a cut gives what entering the smaller size would" (
  sizes: [u8; 3],
  distribution: Distribution,
  r: Coefficient,
  cut: Cut,
) {
  others = [
    doubt(2, Quantity.units(Int(sizes[1]) * 100), :triangular),
    doubt(3, Quantity.units(Int(sizes[2]) * 100)),
  ]
  before = doubt(1, Quantity.units(Int(sizes[0]) * 100), distribution)
  after = doubt(1, Quantity.units(Int(sizes[0]) * (100 - cut)), distribution)
  expect lever(1, [before] + others, [pair(2, 1, r)]).reported(cut)
    == combine.combine(budget_of([after] + others, [pair(2, 1, r)]), 1_000).reported()
}
