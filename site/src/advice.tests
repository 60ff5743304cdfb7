import ./rules/samples { budget_of, doubt }
import ./rules/source { Band, Source }

fn line_of(source: Source) -> Line { combine.combine(budget_of([source]), 1_000).lines[0] }

test "the advice errs toward asking for more" {
  expect what_it_takes(line_of(doubt(1, 0.000015)), 50) == "±0.000007 dB instead of ±0.000015 dB"

  // It would take 3 / 0.7², or 6.1 readings.
  scatter = Source {
    ..doubt(1, 1),
    bands: [Band { from: 20, to: 2_000, spread: :readings([1, 2, 4]) }],
  }

  expect what_it_takes(line_of(scatter), 30) == "about 7 readings instead of 3"
  expect what_it_takes(line_of(scatter), 100) == "no scatter at all"
}
