import ./rules/correlation { Correlation }
import ./rules/samples { budget_of, doubt, pair, scatter }
import ./rules/source { Source }

// The prospect of source 1.
fn prospect_of(sources: List<Source>, pairs: List<Correlation> = []) -> Prospect {
  budget = budget_of(sources, pairs)
  prospects(combine.combine(budget, 1_000), budget).first_where(it => it.id() == 1)
    else panic("there's no source 1")
}

test "the advice errs toward asking for more" {
  expect prospect_of([doubt(1, 0.000015)]).what_it_takes(50)
    == "±0.000007 dB instead of ±0.000015 dB"

  // It would take 3 / 0.7², or 6.1 readings.
  readings = prospect_of([scatter(1, [1, 2, 4])])
  expect readings.what_it_takes(30) == "about 7 readings instead of 3"
  expect readings.what_it_takes(100) == "no scatter at all"
}

test "the size of a source that cancels another isn't rounded past the point where it helps" {
  // The two cancel at 0.0000015. A size of 0.000001 would leave a third of the second.
  sources: List<Source> = [doubt(1, 0.000003, sensitivity: 1_000), doubt(2, 0.0015)]
  expect prospect_of(sources, [pair(1, 2, -1)]).what_it_takes(50)
    == "±0.0000015 dB instead of ±0.000003 dB"
  expect prospect_of(sources, [pair(1, 2, 1)]).what_it_takes(50)
    == "±0.000001 dB instead of ±0.000003 dB"
}

test "a source that no cut would improve is said to be so" {
  canceling = prospect_of([doubt(1, 0.05), doubt(2, 0.1)], [pair(1, 2, -0.8)])
  expect canceling.verdict()
    == "Improving Source 1 alone can't reach the target. No cut lowers the total at all."
}

test "a best cut that's a hair from none or all of a source isn't called either" {
  // Each total is lowest when the first source is 0.08 dB.
  (size, percent): (Magnitude, Int) = each((0.0801, 1), (100, 99))
  canceling = prospect_of([doubt(1, size), doubt(2, 0.1)], [pair(1, 2, -0.8)])
  expect canceling.verdict().contains("The best is 0.12 dB, at a cut of about {percent}%")
}

test "the largest size, and a scatter, can be aimed between two whole percents" {
  others = [doubt(2, 5_000)]
  expect prospect_of([doubt(1, 999_999.999999)] + others, [pair(1, 2, -1)])
    .verdict()
    .ends_with("Aim for ±5000 dB instead of ±999999.999999 dB.")

  // The mean's deviation is 100 dB, and 50.5 dB of it cancels. That takes 2 / 0.505² readings.
  expect prospect_of([scatter(1, [0, 200]), doubt(2, 50.5)], [pair(1, 2, -1)])
    .verdict()
    .ends_with("Aim for about 8 readings instead of 2.")
}
