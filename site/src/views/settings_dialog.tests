import test_tabs { BrowserTab, css, open_tab }
import ../helpers {
  choose, choose_method, complaint, downloaded, figures, open_text, open_with, spreadsheet, with_95,
}
import ../rules/budget { Sheet }
import ../rules/samples { at_95, doubt, estimated, pair, reference, sheet_of, three_readings }
import ../rules/source { Band, Degrees, Source }

with test_tabs

test "the title, target, coverage factor and frequencies all take effect" {
  tab = open_tab("/")
  tab.click("Target and frequencies")
  tab.type("Title", "Type 40")
  tab.type("Target (± dB)", "0,2")
  tab.type("Coverage factor k", "3")
  tab.type(css("textarea"), "20k 1k")
  tab.click("Save")
  expect tab.texts(css("h1")) == ["Type 40"] and figures(tab) == ["0.087", "0.26"]
  expect tab.is_visible("Over the target of 0.2 dB at 20 kHz")
  expect tab.texts(css(".totals dd")) == ["0.0844 dB", "±0.26 dB"]
  expect tab.texts(css(".readout output")) == ["±0.26 dB"]
}

test "if the chosen frequency goes, the worst one is shown" {
  tab = open_tab("/")
  choose(tab, "12.5k")
  tab.click("Target and frequencies")
  tab.click("Octaves")
  tab.click("Save")
  expect tab.is_visible("Budget at 31.5 Hz")
}

test "a target of zero is refused, and so is having no frequencies" {
  tab = open_tab("/")
  tab.click("Target and frequencies")
  tab.type("Target (± dB)", "0")
  tab.type(css("textarea"), " ")
  tab.click("Save")
  expect complaint(tab).starts_with("The target has to be")
  tab.type("Target (± dB)", "1")
  tab.click("Save")
  expect complaint(tab) == "A budget needs at least one frequency."
}

fn totals(tab: BrowserTab) -> List<Text> { tab.texts(css(".totals div")) }

fn suggestion(tab: BrowserTab) -> Text { tab.texts(css(".few-degrees")).join(" ") }

test "95% is suggested where there are few degrees, gives each frequency its k, and can be undone" {
  bands: List<Band> = [
    Band { ..three_readings().bands[0], from: 5_000 },
    Band { from: 20, to: 4_999, spread: :readings([-26.02, -26.04, -26.03]) },
  ]
  sheet = sheet_of([reference(), Source { ..three_readings(), bands }])
  tab = open_with(Sheet { ..sheet, frequencies: [1_000, 10_000] })
  expect figures(tab) == ["0.024", "0.051"]
  expect suggestion(tab).contains("only 2 effective degrees") and suggestion(tab).contains(with_95)
  tab.click("Report")
  expect suggestion(tab) == "" and not tab.screen().lower_ascii().contains("degrees")
  tab.click("Workbench")
  choose(tab, "1k")
  expect suggestion(tab) == ""

  choose_method(tab, with_95)
  expect totals(tab)[1..]
    == ["Effective degrees of freedom 32", "Expanded uncertainty, k = 2.09, rounded up ±0.025 dB"]
  choose(tab, "10k")
  expect totals(tab)[1..]
    == ["Effective degrees of freedom 2", "Expanded uncertainty, k = 4.53, rounded up ±0.12 dB"]
  expect tab.texts(css(".figure.over")) == ["0.12"] and suggestion(tab) == ""
  expect tab.texts(css(".budget th")).has("Degrees")
  rows = spreadsheet(tab, mark: :comma)
  expect rows.filter(row => row[0] == "10000").map(row => "{row[1]}|{row[6]}|{row[8]}") == [
    "Reference|0,0100|∞",
    "Scatter|0,0231|2",
    "Combined standard uncertainty|0,0252|2",
    "Expanded uncertainty, k = 4,53|0,12|",
  ]
  tab.click("Undo")
  expect figures(tab) == ["0.024", "0.051"] and not tab.texts(css(".budget th")).has("Degrees")
}

test "95% is only suggested under 10 degrees, and not if it would be refused" {
  (degrees, said): (Degrees, Str) =
    each((1, "only 1 effective degree of"), (9, "only 9 effective degrees of"), (10, ""))
  sources: List<Source> = [estimated(1, 0.03, degrees), doubt(2, 0)]
  text = suggestion(open_with(sheet_of(sources, [pair(1, 2, 0)])))
  expect text.contains(said) and (text == "") == (said == "")
  expect suggestion(open_with(sheet_of(sources, [pair(1, 2, 0.1)]))) == ""
}

test "going back to a fixed k restores the earlier one, even after a reload" {
  tab = open_with(Sheet { ..sheet_of([three_readings()]), coverage: 3 })
  choose_method(tab, with_95)
  tab.reload()
  expect figures(tab) == ["0.11"]
  tab.click("Target and frequencies")
  expect tab.is_checked(with_95) and not tab.is_visible("Coverage factor k")
  tab.click("A fixed k")
  expect tab.value("Coverage factor k") == "3"
  tab.click("Save")
  expect figures(tab) == ["0.070"]
}

test "stated degrees and the choice outlast a reload, and a download" {
  tab = open_with(at_95([]))
  for (size, degrees) in [("0.025", "18"), ("0.0097", "25"), ("0.0029", "50"), ("0.0166", "2")] {
    tab.click("Add a source")
    tab.type("Name", "Known to {degrees}")
    tab.type("Distribution", "Normal, k = 1")
    tab.type("Size (± dB)", size)
    tab.type("Degrees of freedom", degrees)
    tab.click("Save")
  }

  expected: List<Text> = [
    "Combined standard uncertainty 0.0317 dB",
    "Effective degrees of freedom 16",
    "Expanded uncertainty, k = 2.17, rounded up ±0.069 dB",
  ]
  expect totals(tab) == expected
  tab.reload()
  expect totals(tab) == expected
  other = open_tab("/", browser: "other")
  open_text(other, downloaded(tab, "The budget, to open later"))
  expect totals(other) == expected
}

fn correlate_readings(tab: BrowserTab, coefficient: Str) {
  tab.click("Edit correlations")
  tab.click("Add a pair")
  tab.type("First source of pair 3", "Temperature")
  tab.type("Second source of pair 3", "Repeated readings")
  tab.type("Correlation of pair 3", coefficient)
  tab.click("Save")
}

fn limit_temperature(tab: BrowserTab) {
  tab.click("Edit Temperature")
  tab.type("Degrees of freedom", "10")
  tab.click("Save")
}

fn expect_refusal(tab: BrowserTab, limited: Str, other: Str, stored: Text?) {
  expect complaint(tab)
    == "With 95%, {limited} can't both have limited degrees of freedom and be correlated with {other}, since the formula for k wouldn't hold."
  tab.click("Cancel")
  expect stored is not none and tab.stored(:local, "budget") == stored
}

test "with 95%, a change that would correlate limited degrees is refused, and names the pair" {
  tab = open_tab("/")
  choose_method(tab, with_95)
  stored = tab.stored(:local, "budget")
  correlate_readings(tab, "0.2")
  expect_refusal(tab, "Repeated readings", "Temperature", stored)
  limit_temperature(tab)
  expect_refusal(tab, "Temperature", "Static pressure", stored)
  correlate_readings(tab, "0")
  expect tab.count(css("dialog")) == 0 and tab.count(css(".correlation")) == 3
}

test "with a fixed k both changes are taken, and 95% is then refused" {
  tab = open_tab("/")
  correlate_readings(tab, "0.2")
  limit_temperature(tab)
  expect tab.count(css("dialog")) == 0 and tab.count(css(".correlation")) == 3
  stored = tab.stored(:local, "budget")
  choose_method(tab, with_95)
  expect tab.is_focused(with_95)
  expect_refusal(tab, "Temperature", "Static pressure", stored)
}

test "a form that was opened earlier neither undoes another tab's choice nor gets round it" {
  (first, second, third) = (open_tab("/"), open_tab("/"), open_tab("/"))
  first.click("Target and frequencies")
  third.click("Edit Temperature")
  third.type("Degrees of freedom", "10")
  choose_method(second, with_95)
  first.click("Save")
  third.click("Save")
  expect complaint(first).starts_with("Another tab has changed this")
  expect complaint(third).starts_with("With 95%, Temperature can't")
  expect figures(second)[7] == "0.077"
}
