import ./samples { band, doubt, pair, sheet_of }

test "a source can't be listed twice, however its name is typed" {
  first = Source { ..doubt(1, 1), name: "Støj" }
  again = Source { ..doubt(2, 1), name: " STØJ " }
  expect flaw_in(sheet_of([first, again])) == Flaw.listed_twice(" STØJ ")
  expect flaw_in(sheet_of([first, doubt(1, 2)])) == Flaw.listed_twice("Source 1")
}

test "a source can't have two sizes at one frequency" {
  source = Source { ..doubt(1, 1), bands: [band(20, 500, 1), band(250, 900, 2)] }
  expect flaw_in(sheet_of([source])) == Flaw.overlap("Source 1", 250)
}

test "a correlation links two different sources, once" {
  sources: List<Source> = [doubt(1, 1), doubt(2, 1)]
  expect flaw_in(sheet_of(sources, [pair(1, 2, -1)])) is none
  expect flaw_in(sheet_of(sources, [pair(1, 1, 0.5)])) == Flaw.linked_to_itself(1)
  expect flaw_in(sheet_of(sources, [pair(1, 3, 0.5)])) == Flaw.unknown_source
  expect flaw_in(sheet_of(sources, [pair(1, 2, 0.5), pair(2, 1, 0.5)])) == Flaw.linked_twice(2, 1)
}

test "impossible correlations are refused" {
  sheet = sheet_of([doubt(1, 1), doubt(2, 1), doubt(3, 1)], [pair(1, 2, 1), pair(1, 3, 1)])
  expect checked(sheet) fails Flaw.impossible([1, 2, 3])
  expect json.try_decode<Budget>(json.encode(sheet)) is none
}

test "frequencies are there, in order and without repeats" {
  expect flaw_in(Sheet { ..sheet_of([]), frequencies: [] }) == Flaw.no_frequencies
  expect flaw_in(Sheet { ..sheet_of([]), frequencies: [50, 50] }) == Flaw.frequencies_out_of_order
}

test "a source takes its correlations with it" {
  var sheet = sheet_of(
    [doubt(1, 1), doubt(2, 1), doubt(3, 1)],
    [pair(1, 2, 0.9), pair(1, 3, 0.9), pair(2, 3, 0.9)],
  )
  sheet.remove_source(2)
  expect sheet == sheet_of([doubt(1, 1), doubt(3, 1)], [pair(1, 3, 0.9)])
}

test "saving a source again replaces it where it stands" {
  var sheet = sheet_of([doubt(1, 1)])
  sheet.put_source(doubt(2, 1))
  sheet.put_source(doubt(1, 5))
  expect sheet.sources == [doubt(1, 5), doubt(2, 1)]
}
