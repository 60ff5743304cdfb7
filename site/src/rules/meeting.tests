import ./budget { Budget }
import ./samples { Pairing, at_95, budget_of, normal, doubt, estimated, pair }
import ./source { Degrees, Quantity, Source }

// The reported figure at 1 kHz, and any higher one that a source's other range would give.
fn figures(budget: Budget) -> (Decibels, List<Decibels>) {
  combination = combine.combine(budget, 1_000)
  (combination.reported(), meetings(combination).filter_map(it => it.higher))
}

test "the smaller range gives a higher figure if it cancels less, or raises k" {
  source = samples.meeting(1, normal(0.03, degrees: 1), normal(0.04))
  expect figures(budget_of([source])) == (0.08, [])
  expect figures(budget_of([source, doubt(2, 0.05)], [pair(1, 2, -1)])) == (0.02, [0.04])
  expect figures(at_95([source])) == (0.08, [0.42])
}

fn thousandths(count: u8) -> Quantity { Quantity.units(Int(count) * 1_000) }

test "the highest figure that's shown is the highest that either range gives alone" (
  sizes: [u8; 3],
  degrees: [Degrees?; 2],
  pairing: Pairing,
) {
  source = samples.meeting(
    1,
    normal(thousandths(sizes[0]), degrees: degrees[0]),
    normal(thousandths(sizes[1]), degrees: degrees[1]),
  )
  other = estimated(2, thousandths(sizes[2]), pairing.degrees(3))
  alone =
    source.bands.map(band => figures(pairing.budget(Source { ..source, bands: [band] }, other)).0)
  (reported, higher) = figures(pairing.budget(source, other))
  expect alone.has(reported) and higher == alone.filter(it => it > reported)
}

test "a frequency is only within the target if it would be with any one source's other range" (
  sizes: [[u8; 2]; 2],
  degrees: [Degrees?; 2],
  pairing: Pairing,
) {
  sources = List<Source>.filled_by(
    2,
    id => samples.meeting(
      id,
      normal(thousandths(sizes[id][0]), degrees: pairing.degrees(degrees[id])),
      normal(thousandths(sizes[id][1])),
    ),
  )

  // Each source in turn is left with just one of its ranges.
  var alone = List<Decibels>()
  for id, source in sources {
    for band in source.bands {
      alone.push(figures(pairing.budget(Source { ..source, bands: [band] }, sources[1 - id])).0)
    }
  }

  combination = combine.combine(pairing.budget(sources[0], sources[1]), 1_000)
  for target in alone + alone.map(it => it - 0.000001) {
    expect standing(combination, target)
      == if combination.reported() > target {
        Standing.over
      } else if alone.any(it => it > target) {
        Standing.check
      } else {
        Standing.within
      }
  }
}
