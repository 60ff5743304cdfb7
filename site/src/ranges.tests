// Ranges that start where others end, from the form to the figures.
import json
import test_tabs { BrowserTab, css, open_tab }
import ./example
import ./helpers {
  budget_rows, choose, complaint, downloaded, dropout_sentences, figures, not_counted, open_text,
  open_with, set_frequencies, spreadsheet, try_source,
}
import ./rules/budget { Draft, Target }
import ./rules/samples {
  at_95, band, certificate, certified, normal, doubt, meeting, pair, reference, scatter, draft_of,
  three_readings,
}
import ./rules/source { Band, Source, Stated }
import ./wording

with test_tabs

// Enters a source whose ranges are all stated sizes with k = 2.
fn enter(tab: BrowserTab, source: Source) {
  tab.click("Add a source")
  tab.type("Name", source.name)
  tab.type("Distribution", "Normal, k = 2")
  for row, range in source.bands {
    :stated(stated) = range.spread else panic("these are readings")
    if row > 0 { tab.click("Add a range") }
    tab.type(css("#from-{row}"), wording.plain(range.from))
    tab.type(css("#to-{row}"), wording.plain(range.to))
    tab.type(css("#size-{row}"), wording.plain(stated.size))
  }

  tab.click("Save")
}

fn expect_certificate(tab: BrowserTab) {
  expect figures(tab).join(" ")
    == "0.060 0.060 0.040 0.040 0.040 0.040 0.040 0.040 0.070 0.070 0.11 0.11"
  expect tab.texts(css(".ranges")) == ["20–100 Hz, 100–5000 Hz, 5000–15000 Hz, 15000–20000 Hz"]
}

test "a certificate's ranges are taken in either order, and keep their ends" {
  bands = each(certificate().bands, certificate().bands.reversed())
  tab = open_with(example.empty())
  enter(tab, Source { ..certificate(), bands })
  expect_certificate(tab)
  tab.reload()
  expect_certificate(tab)
  text = downloaded(tab, "The budget, to open later")
  expect json.decode<Draft>(text).sources[0].bands == bands
  for step in ["New", "An empty budget", "Replace"] { tab.click(step) }
  open_text(tab, text)
  expect_certificate(tab)
  tab.click("Edit Certificate")
  for row, range in bands {
    expect tab.value(css("#from-{row}")) == wording.plain(range.from)
    expect tab.value(css("#to-{row}")) == wording.plain(range.to)
  }
}

test "no frequency falls between ranges that meet, and one beyond them is still named" {
  tab = open_with(Draft { ..example.empty(), sources: [certificate()] })
  set_frequencies(tab, "20 99.5 100.5 4999.5 14999.5")
  expect figures(tab) == ["0.060", "0.060", "0.040", "0.040", "0.070"]
  expect tab.count(css(".dropouts")) == 0
  expect not_counted(tab) == ["", "", "", "", ""]
  set_frequencies(tab, "20 99.5 100.5 4999.5 14999.5 25k")
  expect dropout_sentences(tab) == ["Certificate isn't counted at 25 kHz."]
  expect tab.texts(css(".overview tbody tr"))[5] == "25 kHz – – No sources Certificate"
}

test "where two ranges meet, the source counts once with the larger, in either order" {
  bands = each(certificate().bands, certificate().bands.reversed())
  tab = open_with(Draft { ..example.empty(), sources: [Source { ..certificate(), bands }] })
  set_frequencies(tab, "100 5k 15k")
  expect figures(tab) == ["0.060", "0.070", "0.11"] and tab.count(css(".dropouts")) == 0
  choose(tab, "100")
  expect budget_rows(tab) == ["Certificate ±0.06 dB Normal, k = 2 2 1 0.0300 100.0%"]
  expect spreadsheet(tab)[1..4].map(row => row.join("|")) == [
    "100|Certificate|±0.06 dB|Normal, k = 2|2|1|0.0300|100.0%",
    "100|Combined standard uncertainty|||||0.0300|",
    "100|Expanded uncertainty, k = 2|||||0.060|",
  ]
}

test "ranges that do more than meet are refused in the form and in a file, and change nothing" {
  (bands, start): (List<Band>, Text) = each(
    ([band(20, 100, 1), band(100, 5_000, 1), band(4_000, 20_000, 1)], "4 kHz"),
    ([band(20, 100.01, 1), band(100, 5_000, 1)], "100 Hz"),
    ([band(100, 5_000, 1), band(100, 5_000, 1)], "100 Hz"),
    ([band(20, 1_000, 1), band(1_000, 1_000, 1)], "1 kHz"),
  )
  source = Source { ..doubt(2, 0), name: "Noise", bands }
  refusal = "Two ranges of Noise overlap, starting at {start}."
  tab = open_with(Draft { ..example.empty(), sources: [certificate()] })
  enter(tab, source)
  expect complaint(tab).starts_with(refusal)
  tab.click("Cancel")
  open_text(tab, json.encode(draft_of([source])))
  expect tab.has_text(css(".toast"), refusal) and tab.is_disabled("Undo")
  expect_certificate(tab)
  tab.reload()
  expect_certificate(tab)
}

test "a range of one frequency is taken if it touches no other, and a gap stays open" {
  tab = open_with(example.empty())
  enter(tab, Source { ..doubt(1, 0), bands: [band(20, 999, 0.06), band(1_000, 1_000, 0.03)] })
  expect figures(tab)[4..7] == ["0.060", "0.030", "–"]
  expect tab.texts(css(".ranges")) == ["20–999 Hz, 1 kHz"]
}

test "with 95%, readings that meet each have their own degrees" {
  bands: List<Band> = [
    Band { from: 20, to: 5_000, spread: :readings([-26.02, -26.04, -26.03]) },
    Band { ..three_readings().bands[0], from: 5_000 },
  ]
  budget = at_95([reference(), Source { ..three_readings(), bands }])
  tab = open_with(Draft { ..budget, frequencies: [1_000, 10_000], target: 0.06 })
  choose(tab, "1k")
  expect tab.texts(css(".totals div"))[1..]
    == ["Effective degrees of freedom 32", "Expanded uncertainty, k = 2.09, rounded up ±0.025 dB"]
  choose(tab, "10k")
  expect tab.texts(css(".totals div"))[1..]
    == ["Effective degrees of freedom 2", "Expanded uncertainty, k = 4.53, rounded up ±0.12 dB"]
  try_source(tab, "Scatter")
  expect tab.texts(css(".readout")) == ["Cut by 14% about 5 readings instead of 3 ±0.057 dB"]
  set_frequencies(tab, "5k")
  expect figures(tab) == ["0.12"]
}

test "entering what's advised for both ranges reaches the target where they meet" {
  tab = open_with(Draft { ..draft_of([certificate()]), frequencies: [5_000], target: 0.035 })
  try_source(tab, "Certificate")
  expect tab.texts(css(".readout")) == [
    "Cut by 50% ±0.035 dB instead of ±0.07 dB for 5000–15000 Hz, and ±0.035 dB instead of ±0.04 dB for 100–5000 Hz ±0.035 dB",
  ]
  for (field, figure) in [("#size-2", "0.040"), ("#size-1", "0.035")] {
    tab.click("Edit Certificate")
    tab.type(css(field), "0.035")
    tab.click("Save")
    expect figures(tab) == [figure]
  }
}

test "each table says which of two ranges it counts, and if the other would give a higher figure" {
  noise = Source { ..meeting(2, normal(0.05, degrees: 1), normal(0.06)), name: "Noise" }
  tab = open_with(Draft { ..at_95([certificate(), noise]), frequencies: [100, 500, 1_000] })
  at_100 = "Two ranges of Certificate meet here, and 20–100 Hz is the one that's counted."

  // With the lower range, u is 0.0539 dB and has one degree, so k is 13.97.
  at_1k = "Two ranges of Noise meet here, and 1000–20000 Hz is the one that's counted."
    + " Counting 20–1000 Hz instead would give a higher figure, ±0.76 dB."
  choose(tab, "500")
  expect tab.count(css(".meeting")) == 0
  choose(tab, "1k")
  expect tab.texts(css(".meeting")) == [at_1k] and figures(tab)[2] == "0.13"
  tab.click("Report")
  expect tab.texts(css(".meeting")) == [at_100, at_1k]
}

fn to_check(tab: BrowserTab) -> List<Text> { tab.texts(css("hgroup .to-check")) }

const check_1k = "Check 1 kHz. As the budget stands, another range gives a figure over the target."

fn summary(tab: BrowserTab) -> List<Text> {
  tab.click("Report")
  tab.texts(css(".overview tbody tr"))
}

// The rows of expanded uncertainties in the usual spreadsheet, and then in the Danish one.
fn expanded_rows(tab: BrowserTab) -> List<Text> {
  both = spreadsheet(tab) + spreadsheet(tab, mark: :comma)
  both.filter(row => row[1].starts_with("Expanded")).map(row => row.join("|"))
}

test "where the other range is over the target, the chart, the summary and the spreadsheets say so" {
  source = Source { ..meeting(1, normal(0.03), :readings([-26.02, -26.07])), name: "Scatter" }
  tab = open_with(Draft { ..at_95([source]), frequencies: [500, 1_000] })
  expect figures(tab) == ["0.060", "0.060"] and to_check(tab) == [check_1k]
  for cut in ["50", "100"] {
    tab.type("Cut, in percent", cut)
    expect to_check(tab) == [check_1k]
  }

  expect summary(tab) == [
    "500 Hz Scatter 0.0300 ∞ 2 ±0.060 Within",
    "1 kHz Scatter 0.0300 ∞ 2 ±0.060 ±0.35 with another range Check",
  ]
  expect expanded_rows(tab) == [
    "500|Expanded uncertainty, k = 2|||||0.060||",
    "1000|Expanded uncertainty, k = 2|||||0.060||",
    "1000|Expanded uncertainty with another range|||||0.35||",
    "500|Expanded uncertainty, k = 2|||||0,060||",
    "1000|Expanded uncertainty, k = 2|||||0,060||",
    "1000|Expanded uncertainty with another range|||||0,35||",
  ]
}

test "the highest of a table's notes is given, and is only to be checked if it alone is over" {
  (target, standing, lines): (Target, Str, List<Text>) =
    each((0.083, "Within", []), (0.06, "Check", [check_1k]), (0.04, "Over", []))
  sources: List<Source> = [
    meeting(1, normal(0.05), normal(0.01)),
    meeting(2, normal(0.05), normal(0.025)),
  ]
  tab = open_with(Draft { ..draft_of(sources, [pair(1, 2, -0.9)]), target })
  expect tab.texts(css(".meeting b")).map(note => Text(note.cut_text("±").1 else ""))
    == ["0.083 dB.", "0.060 dB."]
  expect to_check(tab) == lines
  expect summary(tab) == ["1 kHz Source 1 0.0224 ±0.045 ±0.083 with another range {standing}"]
  expect expanded_rows(tab) == [
    "1000|Expanded uncertainty, k = 2|||||0.045|",
    "1000|Expanded uncertainty with another range|||||0.083|",
    "1000|Expanded uncertainty, k = 2|||||0,045|",
    "1000|Expanded uncertainty with another range|||||0,083|",
  ]
}

test "the example says nothing of another range" {
  tab = open_tab("/")
  expect to_check(tab) == []
  expect not (summary(tab) + expanded_rows(tab)).any(row => row.contains("another range"))
}

test "each frequency whose other range is over the target is named, and none between them" {
  bands: List<Band> = [
    Band { from: 20, to: 500, spread: :readings([0, 0.05]) },
    Band { from: 500, to: 1_000, spread: certified(0.06) },
    Band { from: 1_000, to: 20_000, spread: :readings([0, 0.04]) },
  ]
  source = Source { ..doubt(1, 0), name: "Scatter", bands }
  tab = open_with(Draft { ..at_95([source]), frequencies: [500, 750, 1_000] })
  expect figures(tab) == ["0.060", "0.060", "0.060"]
  expect to_check(tab) == [check_1k.replace("1 kHz", "500 Hz and 1 kHz")]
  expect summary(tab) == [
    "500 Hz Scatter 0.0300 ∞ 2 ±0.060 ±0.35 with another range Check",
    "750 Hz Scatter 0.0300 ∞ 2 ±0.060 Within",
    "1 kHz Scatter 0.0300 ∞ 2 ±0.060 ±0.28 with another range Check",
  ]
}

fn counts_the_lower(name: Str) -> Text {
  "Two ranges of {name} meet here, and 20–1000 Hz is the one that's counted."
}

test "the other range of a source that has no effect gives no higher figure" {
  source = Source { ..meeting(1, certified(0.06), certified(0.02, degrees: 1)), sensitivity: 0 }
  tab = open_with(at_95([source, doubt(2, 0.04, :normal_k2)]))
  expect tab.texts(css(".percent")) == ["0.0%", "100.0%"]
  expect tab.texts(css(".meeting")) == [counts_the_lower("Source 1")]
  expect summary(tab) == ["1 kHz Source 2 0.0200 ∞ 2 ±0.040 Within"]
}

test "a higher figure that takes two sources' other ranges together isn't found" {
  both = [1, 2].map(id => meeting(id, certified(0.2), certified(0.02)))
  tab = open_with(Draft { ..at_95(both + [scatter(3, [-26, -26.06])]), target: 0.3 })
  expect tab.texts(css(".meeting")) == [counts_the_lower("Source 1"), counts_the_lower("Source 2")]
  expect summary(tab) == ["1 kHz Source 1 0.1446 539 2.01 ±0.30 Within"]
}
