import ./correlation { Coefficient }
import ./source { Band }
import ./samples { band, doubt, estimated, pair, scatter, draft_of }

test "a source can't be listed twice, however its name is typed" {
  first = Source { ..doubt(1, 1), name: "Støj" }
  again = Source { ..doubt(2, 1), name: " STØJ " }
  expect flaw_in(draft_of([first, again])) == Flaw.listed_twice(" STØJ ")
  expect flaw_in(draft_of([first, doubt(1, 2)])) == Flaw.listed_twice("Source 1")
}

test "a source's ranges can't run into each other" {
  source = Source { ..doubt(1, 1), bands: [band(20, 500, 1), band(250, 900, 2)] }
  expect flaw_in(draft_of([source])) == Flaw.overlap("Source 1", 250)
}

test "a correlation links two different sources, once" {
  sources: List<Source> = [doubt(1, 1), doubt(2, 1)]
  expect flaw_in(draft_of(sources, [pair(1, 2, -1)])) is none
  expect flaw_in(draft_of(sources, [pair(1, 1, 0.5)])) == Flaw.linked_to_itself(1)
  expect flaw_in(draft_of(sources, [pair(1, 3, 0.5)])) == Flaw.unknown_source
  expect flaw_in(draft_of(sources, [pair(1, 2, 0.5), pair(2, 1, 0.5)])) == Flaw.linked_twice(2, 1)
}

test "impossible correlations are refused" {
  draft = draft_of([doubt(1, 1), doubt(2, 1), doubt(3, 1)], [pair(1, 2, 1), pair(1, 3, 1)])
  expect checked(draft) fails Flaw.impossible([1, 2, 3])
  expect json.try_decode<Budget>(json.encode(draft)) is none
}

test "frequencies are there, in order and without repeats" {
  expect flaw_in(Draft { ..draft_of([]), frequencies: [] }) == Flaw.no_frequencies
  expect flaw_in(Draft { ..draft_of([]), frequencies: [50, 50] }) == Flaw.frequencies_out_of_order
}

test "a source takes its correlations with it" {
  var draft = draft_of(
    [doubt(1, 1), doubt(2, 1), doubt(3, 1)],
    [pair(1, 2, 0.9), pair(1, 3, 0.9), pair(2, 3, 0.9)],
  )
  draft.remove_source(2)
  expect draft == draft_of([doubt(1, 1), doubt(3, 1)], [pair(1, 3, 0.9)])
}

test "saving a source again replaces it where it stands" {
  var draft = draft_of([doubt(1, 1)])
  draft.put_source(doubt(2, 1))
  draft.put_source(doubt(1, 5))
  expect draft.sources == [doubt(1, 5), doubt(2, 1)]
}

test "a budget may have 60 sources and 60 frequencies, and no more" {
  sources = List.filled_by(61, id => doubt(id, 1))
  frequencies = List<Frequency>.filled_by(61, i => Hertz(i + 1))
  largest = Draft { ..draft_of(sources[..60]), frequencies: frequencies[..60] }
  expect flaw_in(largest) is none
  expect flaw_in(Draft { ..largest, sources }) == Flaw.too_many_sources
  expect flaw_in(Draft { ..largest, frequencies }) == Flaw.too_many_frequencies
}

// The page has no way to refuse a removal.
test "what's left of a budget is still one" (r: [Coefficient; 4]) {
  var draft = draft_of(List.filled_by(4, id => doubt(id, 1)), [
    pair(0, 1, r[0]),
    pair(2, 1, r[1]),
    pair(0, 2, r[2]),
    pair(3, 2, r[3]),
  ])
  if flaw_in(draft) is not none { return }
  draft.remove_source(each(0..4))
  expect flaw_in(draft) is none
}

test "with 95%, a source with limited degrees in any range may only have a correlation of 0" {
  // The limited range doesn't include the budget's frequency, and these readings have no scatter.
  spread = each(estimated(1, 1, 1_000), scatter(1, [1, 1])).bands[0].spread
  limited = Source {
    ..doubt(1, 1),
    bands: [band(20, 20_000, 1), Band { from: 30_000, to: 40_000, spread }],
  }

  link = each(pair(1, 3, 0.01), pair(3, 1, -1))
  fixed = draft_of([limited, doubt(2, 1), doubt(3, 1)], [pair(1, 2, 0), link])
  expect flaw_in(fixed) is none
  worked_out = Draft { ..fixed, method: :worked_out }
  expect flaw_in(worked_out) == Flaw.limited_and_linked("Source 1", "Source 3")
  expect flaw_in(Draft { ..worked_out, correlations: [pair(1, 2, 0), pair(2, 3, 0.5)] }) is none
}
