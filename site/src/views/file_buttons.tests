import json
import test_tabs { css, open_tab }
import ../example
import ../helpers { downloaded, figures, last_download, open_text, open_with, spreadsheet }
import ../rules/budget { Draft }
import ../rules/samples { band, doubt, pair, draft_of }
import ../rules/source { Source }

with test_tabs

test "a downloaded budget opens again with the same figures" {
  tab = open_tab("/")
  before = figures(tab)
  text = downloaded(tab, "The budget, to open later")
  tab.click("New")
  tab.click("An empty budget")
  expect tab.is_visible("Add the first source")
  open_text(tab, text)
  expect figures(tab) == before
}

test "someone's own work is only replaced if they agree, and Undo brings it back" {
  tab = open_with(draft_of([doubt(1, 0.05)]))
  for answer in ["Cancel", "Replace"] {
    expect figures(tab) == ["0.10"]
    tab.click("New")
    tab.click("The example")
    tab.click(answer)
  }

  expect figures(tab).size == 12
  tab.click("Undo")
  expect figures(tab) == ["0.10"]
}

test "the example is someone's own work once it's been changed" {
  tab = open_tab("/")
  tab.click("Remove Temperature")
  tab.click("New")
  tab.click("An empty budget")
  tab.click("Cancel")
  expect tab.count(css(".strip")) == 8
}

test "a file that breaks a rule is refused, with the reason" {
  tab = open_tab("/")
  sources = [doubt(1, 1), doubt(2, 1), doubt(3, 1)]
  open_text(tab, json.encode(draft_of(sources, [pair(1, 2, 1), pair(1, 3, 1)])))
  expect tab.has_text(css(".toast"), "mathematically impossible")
  open_text(tab, "Dear Sir")
  expect tab.has_text(css(".toast"), "It isn't a budget from this page")
  expect figures(tab).size == 12 and tab.is_disabled("Undo")
}

test "the spreadsheet has every line and both totals" {
  tab = open_with(draft_of([doubt(1, 0.03), doubt(2, 0.08, :normal_k2)], [pair(1, 2, -0.5)]))
  expect spreadsheet(tab)[1..].map(row => row.join("|")) == [
    "1000|Source 1|±0.03 dB|Normal, k = 1|1|1|0.0300|69.2%",
    "1000|Source 2|±0.08 dB|Normal, k = 2|2|1|0.0400|123.1%",
    "1000|Source 1 with Source 2|r = −0.5|Correlation||||-92.3%",
    "1000|Combined standard uncertainty|||||0.0361|",
    "1000|Expanded uncertainty, k = 2|||||0.073|",
  ]
}

test "the spreadsheet has the budget's own coverage factor, at each frequency that has a source" {
  treble = Source { ..doubt(2, 1), bands: [band(2_000, 20_000, 0.04)] }
  draft = draft_of([doubt(1, 0.03), treble])
  tab = open_with(Draft { ..draft, coverage: 3, frequencies: [10, 1_000, 12_500] })
  expect spreadsheet(tab)[1..].map(row => row.join("|")) == [
    "10|Source 1||Not counted||||",
    "10|Source 2||Not counted||||",
    "1000|Source 1|±0.03 dB|Normal, k = 1|1|1|0.0300|100.0%",
    "1000|Source 2||Not counted||||",
    "1000|Combined standard uncertainty|||||0.0300|",
    "1000|Expanded uncertainty, k = 3|||||0.090|",
    "12500|Source 1|±0.03 dB|Normal, k = 1|1|1|0.0300|36.0%",
    "12500|Source 2|±0.04 dB|Normal, k = 1|1|1|0.0400|64.0%",
    "12500|Combined standard uncertainty|||||0.0500|",
    "12500|Expanded uncertainty, k = 3|||||0.15|",
  ]
}

test "the Danish spreadsheet has semicolons and decimal commas, and leaves a name as it was typed" {
  tab = open_tab("/")
  tab.click("Edit Voltage ratio")
  tab.type("Name", "Type 4.1; ratio")
  tab.click("Save")
  rows = spreadsheet(tab, mark: :comma).map(row => row.join("|"))
  expect last_download(tab).starts_with("\u{feff}")
  expect rows[3] == "31,5|Temperature|±2 K|Rectangular|√3|−0,012 dB/K|0,0139|3,1%"
  expect rows[5] == "31,5|Type 4.1; ratio|±0,015 dB|Rectangular|√3|1|0,0087|1,2%"
  expect rows[7..13] == [
    "31,5|Repeated readings|s = 0,015 dB|Mean of 6|√6|1|0,0058|0,5%",
    "31,5|Temperature with Static pressure|r = −0,3|Correlation||||-1,1%",
    "31,5|Microphone spacing||Not counted||||",
    "31,5|Standing waves||Not counted||||",
    "31,5|Combined standard uncertainty|||||0,0784|",
    "31,5|Expanded uncertainty, k = 2|||||0,16|",
  ]
}

test "a title and frequencies are someone's own work, even before the first source" {
  tab = open_with(Draft { ..draft_of([]), title: "Type 40", frequencies: [10, 20, 33] })
  tab.click("New")
  tab.click("The example")
  expect tab.is_visible("Replace this budget?")
  tab.click("Cancel")
  expect tab.texts(css("h1")) == ["Type 40"]
}

test "a budget is replaced without a question only if it's just as the page supplies it" {
  start: Draft = each(example.empty(), example.half_inch())
  draft = each(
    start,
    Draft { ..start, title: "Type 40" },
    Draft { ..start, frequencies: [1_000] },
    Draft { ..start, coverage: 3 },
    Draft { ..start, target: 0.2 },
    Draft { ..start, sources: start.sources + [doubt(99, 1)] },
  )
  tab = open_with(draft)
  open_text(tab, json.encode(draft_of([doubt(1, 0.05)])))
  expect tab.is_visible("Replace this budget?") == (draft != start)
  expect (figures(tab) == ["0.10"]) == (draft == start)
}

// As the page wrote it before there were degrees of freedom. The combined uncertainty is 0.0306 dB.
const earlier_text = `{"title":"Earlier","frequencies":[1000.00],"coverage":3.00,"target":0.100000,`
  + `"sources":[{"id":1,"name":"Reference","unit":"dB","sensitivity":1.000000,"bands":[{"from":20.00,`
  + `"to":20000.00,"spread":{"stated":{"size":0.020000,"distribution":"normal_k2"}}}]},`
  + `{"id":2,"name":"Scatter","unit":"dB","sensitivity":1.000000,"bands":[{"from":20.00,`
  + `"to":20000.00,"spread":{"readings":[-26.020000,-26.100000,-26.060000]}}]}],`
  + `"correlations":[{"first":1,"second":2,"coefficient":0.65}]}`

test "a budget that was saved or downloaded by an earlier page has its own fixed k and figures" {
  tab = open_tab("/")
  if each(true, false) {
    tab.store(:local, "budget", earlier_text)
    tab.reload()
  } else {
    open_text(tab, earlier_text)
  }

  expect tab.texts(css(".totals div")) == [
    "Combined standard uncertainty 0.0306 dB",
    "Expanded uncertainty, k = 3, rounded up ±0.092 dB",
  ]
}
