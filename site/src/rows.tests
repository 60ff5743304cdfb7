// What the page says of the sources that it leaves out.
import csv
import test_tabs { BrowserTab, css, open_tab }
import ./helpers { downloaded, figures, open_with }
import ./rules/budget { Sheet }
import ./rules/samples { band, doubt, sheet_of }
import ./rules/source { Source }

with test_tabs

fn add_frequencies(tab: BrowserTab, more: Str) {
  tab.click("Target and frequencies")
  tab.type(css("#frequency-list"), "{tab.value(css("#frequency-list"))} {more}")
  tab.click("Save")
}

fn warnings(tab: BrowserTab) -> List<Text> { tab.texts(css(".dropouts li")) }

// The summary's last column.
fn not_counted(tab: BrowserTab) -> List<Text> {
  tab.click("Report")
  expect tab.texts(css(".overview thead th")).last() == "Not counted"
  tab.texts(css(".overview tbody td:last-child"))
}

fn spreadsheet(tab: BrowserTab) -> List<List<Text>> {
  csv.rows(downloaded(tab, "The tables, for a spreadsheet"), ',')
}

fn reference_and_noise() -> Sheet {
  reference = Source {
    ..doubt(1, 0),
    name: "Reference",
    bands: [band(31.5, 20_000, 0.08, :normal_k2)],
  }

  noise = Source { ..doubt(2, 0), name: "Noise", bands: [band(20, 40_000, 0.02)] }
  Sheet { ..sheet_of([reference, noise]), frequencies: [1_000, 20_000] }
}

test "a source that drops out at a new frequency is named in a warning, the summary and the spreadsheet" {
  tab = open_with(reference_and_noise())
  add_frequencies(tab, "25k")
  expect figures(tab) == ["0.090", "0.090", "0.040"]
  expect warnings(tab) == ["Reference isn't counted at 25 kHz."]
  expect not_counted(tab) == ["", "", "Reference"]
  expect spreadsheet(tab).filter(row => row[0] == "25000").map(row => row.join("|")) == [
    "25000|Noise|±0.02 dB|Normal, k = 1|1|1|0.0200|100.0%",
    "25000|Reference||Not counted||||",
    "25000|Combined standard uncertainty|||||0.0200|",
    "25000|Expanded uncertainty, k = 2|||||0.040|",
  ]
  expect warnings(tab).size == 1
  tab.click("Undo")
  expect warnings(tab) == []
}

test "the warning leaves out a source that didn't count everywhere before, and the summary has it" {
  tab = open_tab("/")
  add_frequencies(tab, "3000")
  expect figures(tab).size == 13 and tab.count(css(".dropouts")) == 0
  tab.click("Undo")
  add_frequencies(tab, "4999.5")
  expect warnings(tab) == ["Reference microphone isn't counted at 4.9995 kHz."]
  expect not_counted(tab)[8] == "Reference microphone, Leakage at the vent and Standing waves"
  expect tab.texts(css(".overview tbody tr"))[8].contains(" ±0.065 Within ")
}

test "a frequency at which no source applies has them all as not counted, and no totals" {
  tab = open_tab("/")
  names = tab.texts(css(".sources .name"))
  add_frequencies(tab, "25k")
  expect names.size == 9 and not_counted(tab)[12] == wording.listed(names)
  expect spreadsheet(tab).filter(row => row[0] == "25000").map(row => row.join("|"))
    == names.map(name => "25000|{name}||Not counted||||")
}
