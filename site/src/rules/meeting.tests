import ./budget { Budget }
import ./correlation { Coefficient }
import ./samples { at_95, budget_of, deviation, doubt, estimated, pair }
import ./source { Degrees, Quantity, Source }

// The reported figure at 1 kHz, and any higher one that a source's other range would give.
fn figures(budget: Budget) -> (Decibels, List<Decibels>) {
  combination = combine.combine(budget, 1_000)
  (combination.reported(), meetings(combination).filter_map(it => it.higher))
}

test "the smaller range gives a higher figure if it cancels less, or raises k" {
  source = samples.meeting(1, deviation(0.03, degrees: 1), deviation(0.04))
  expect figures(budget_of([source])) == (0.08, [])
  expect figures(budget_of([source, doubt(2, 0.05)], [pair(1, 2, -1)])) == (0.02, [0.04])
  expect figures(at_95([source])) == (0.08, [0.42])
}

fn thousandths(count: u8) -> Quantity { Quantity.units(Int(count) * 1_000) }

// With no coefficient, k is worked out for 95%.
fn beside_another(source: Source, size: u8, r: Coefficient?) -> Budget {
  match r {
    some(coefficient) => budget_of([source, doubt(2, thousandths(size))], [pair(1, 2, coefficient)])
    none => at_95([source, estimated(2, thousandths(size), 3)])
  }
}

test "the highest figure that's shown is the highest that either range gives alone" (
  sizes: [u8; 3],
  degrees: [Degrees?; 2],
  r: Coefficient?,
) {
  source = samples.meeting(
    1,
    deviation(thousandths(sizes[0]), degrees: degrees[0]),
    deviation(thousandths(sizes[1]), degrees: degrees[1]),
  )
  alone = source.bands.map(
    band => figures(beside_another(Source { ..source, bands: [band] }, sizes[2], r)).0
  )
  (reported, higher) = figures(beside_another(source, sizes[2], r))
  expect alone.has(reported) and higher == alone.filter(it => it > reported)
}

test "a frequency is only within the target if it would be with any one source's other range" (
  sizes: [[u8; 2]; 2],
  degrees: [Degrees?; 2],
  r: Coefficient?,
) {
  sources = List<Source>.filled_by(
    2,
    id => samples.meeting(
      id,
      deviation(thousandths(sizes[id][0]), degrees: if r is none { degrees[id] } else { none }),
      deviation(thousandths(sizes[id][1])),
    ),
  )

  // Each source in turn is left with just one of its ranges.
  var alone = List<Decibels>()
  for id, source in sources {
    for band in source.bands {
      alone.push(figures(together([Source { ..source, bands: [band] }, sources[1 - id]], r)).0)
    }
  }

  combination = combine.combine(together(sources, r), 1_000)
  for target in alone + alone.map(it => it - 0.000001) {
    expect standing(combination, target)
      == if combination.reported() > target {
        Standing.over
      } else if alone.any(it => it > target) {
        Standing.check
      } else {
        Standing.within
      }
  }
}

fn together(sources: List<Source>, r: Coefficient?) -> Budget {
  if r is some(coefficient) {
    budget_of(sources, [pair(0, 1, coefficient)])
  } else {
    at_95(sources)
  }
}
