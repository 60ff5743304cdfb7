// The degrees of freedom in a frequency's table, and the suggestion of 95% under it.
import test_tabs { BrowserTab, css, open_tab }
import ../helpers {
  choose, choose_method, downloaded, figures, open_text, open_with, spreadsheet, with_95,
}
import ../rules/budget { Draft }
import ../rules/samples { at_95, doubt, estimated, pair, reference, draft_of, three_readings }
import ../rules/source { Band, Degrees, Source }

with test_tabs

fn totals(tab: BrowserTab) -> List<Text> { tab.texts(css(".totals div")) }

fn suggestion(tab: BrowserTab) -> Text { tab.texts(css(".few-degrees")).join(" ") }

test "95% is suggested where there are few degrees, gives each frequency its k, and can be undone" {
  bands: List<Band> = [
    Band { ..three_readings().bands[0], from: 5_000 },
    Band { from: 20, to: 4_999, spread: :readings([-26.02, -26.04, -26.03]) },
  ]
  draft = draft_of([reference(), Source { ..three_readings(), bands }])
  tab = open_with(Draft { ..draft, frequencies: [1_000, 10_000] })
  expect figures(tab) == ["0.024", "0.051"]
  expect suggestion(tab).contains("only 2 effective degrees") and suggestion(tab).contains(with_95)
  tab.click("Report")
  expect suggestion(tab) == "" and not tab.screen().lower_ascii().contains("degrees")
  tab.click("Workbench")
  choose(tab, "1k")
  expect suggestion(tab) == ""

  choose_method(tab, with_95)
  expect totals(tab)[1..]
    == ["Effective degrees of freedom 32", "Expanded uncertainty, k = 2.09, rounded up ±0.025 dB"]
  choose(tab, "10k")
  expect totals(tab)[1..]
    == ["Effective degrees of freedom 2", "Expanded uncertainty, k = 4.53, rounded up ±0.12 dB"]
  expect tab.texts(css(".figure.over")) == ["0.12"] and suggestion(tab) == ""
  expect tab.texts(css(".budget th")).has("Degrees")
  rows = spreadsheet(tab, mark: :comma)
  expect rows.filter(row => row[0] == "10000").map(row => "{row[1]}|{row[6]}|{row[8]}") == [
    "Reference|0,0100|∞",
    "Scatter|0,0231|2",
    "Combined standard uncertainty|0,0252|2",
    "Expanded uncertainty, k = 4,53|0,12|",
  ]
  tab.click("Undo")
  expect figures(tab) == ["0.024", "0.051"] and not tab.texts(css(".budget th")).has("Degrees")
}

test "95% is only suggested under 10 degrees, and not if it would be refused" {
  (degrees, said): (Degrees, Str) =
    each((1, "only 1 effective degree of"), (9, "only 9 effective degrees of"), (10, ""))
  sources: List<Source> = [estimated(1, 0.03, degrees), doubt(2, 0)]
  text = suggestion(open_with(draft_of(sources, [pair(1, 2, 0)])))
  expect text.contains(said) and (text == "") == (said == "")
  expect suggestion(open_with(draft_of(sources, [pair(1, 2, 0.1)]))) == ""
}

test "stated degrees and the choice outlast a reload, and a download" {
  tab = open_with(at_95([]))
  for (size, degrees) in [("0.025", "18"), ("0.0097", "25"), ("0.0029", "50"), ("0.0166", "2")] {
    tab.click("Add a source")
    tab.type("Name", "Known to {degrees}")
    tab.type("Distribution", "Normal, k = 1")
    tab.type("Size (± dB)", size)
    tab.type("Degrees of freedom", degrees)
    tab.click("Save")
  }

  expected: List<Text> = [
    "Combined standard uncertainty 0.0317 dB",
    "Effective degrees of freedom 16",
    "Expanded uncertainty, k = 2.17, rounded up ±0.069 dB",
  ]
  expect totals(tab) == expected
  tab.reload()
  expect totals(tab) == expected
  other = open_tab("/", browser: "other")
  open_text(other, downloaded(tab, "The budget, to open later"))
  expect totals(other) == expected
}
