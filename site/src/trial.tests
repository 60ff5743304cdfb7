import json
import test_tabs { BrowserTab, css, open_tab }
import ./helpers { choose, figures, open_with, style, try_source }
import ./rules/budget { Method, Draft, Target }
import ./rules/samples { at_95, doubt, drift, pair, reference, scatter, draft_of, three_readings }
import ./rules/source { Band, Magnitude, Source }

with test_tabs

test "the sources are ranked by what reducing each would achieve" {
  tab = open_tab("/")
  expect tab.texts(css(".choice")) == [
    "Reference microphone Cut by 49%",
    "Standing waves Cut by 64%",
    "Microphone spacing 0.15 dB at best",
    "Repeated readings 0.17 dB at best",
    "Drift of the reference 0.17 dB at best",
    "Temperature 0.17 dB at best",
    "Voltage ratio 0.17 dB at best",
    "Static pressure 0.17 dB at best",
  ]
  expect tab.is_visible("Cutting Reference microphone by 49% reaches the target.")
  expect tab.count(css(".none-reach")) == 0
}

test "the slider shows the result, and the size that it would take" {
  tab = open_tab("/")
  tab.type("Cut, in percent", "48")
  expect tab.texts(css(".readout")) == ["Cut by 48% ±0.0572 dB instead of ±0.11 dB ±0.15 dB"]
  tab.type("Cut, in percent", "49")
  expect tab.texts(css("output")) == ["±0.14 dB"] and tab.count(css("output.over")) == 0
  expect tab.texts(css(".totals dd")) == ["0.0844 dB", "±0.17 dB"]
  try_source(tab, "Repeated readings")
  tab.type("Cut, in percent", "50")
  expect tab.texts(css(".takes")) == ["Cut by 50% about 24 readings instead of 6"]
}

test "the page says when one source can't reach the target" {
  tab = open_tab("/")
  try_source(tab, "Microphone spacing")
  expect tab.is_visible(
    "Improving Microphone spacing alone can't reach the target. Even without it, the result is 0.15 dB."
  )
  try_source(tab, "Static pressure")
  expect tab.has_text(
    css(".verdict"),
    "The best is 0.17 dB, at a cut of about 49%, since it partly cancels",
  )
}

test "the page says when none can" {
  tab = open_with(draft_of([doubt(1, 0.06), doubt(2, 0.08)]))
  expect tab.is_visible("No single source can reach the target at 1 kHz.")
  expect tab.texts(css(".choice")) == ["Source 2 0.12 dB at best", "Source 1 0.16 dB at best"]
}

test "where the target is met, the ranking is by what halving would give" {
  tab = open_tab("/")
  choose(tab, "1k")
  expect tab.is_visible(
    "The target is met here already. Halving Reference microphone would give 0.047 dB."
  )
}

test "a cut isn't carried over to another source when its own is out of range" {
  tab = open_tab("/")
  try_source(tab, "Standing waves")
  choose(tab, "16k")
  expect tab.value("Cut, in percent") == "64"
  choose(tab, "31.5")
  expect tab.value("Cut, in percent") == "0"
  expect tab.is_visible("Cutting Leakage at the vent by 14% reaches the target.")
}

test "the curve runs from the present total to what's left without the source" {
  // The axis runs from 0.06 dB at y = 110 to 0.10 dB at y = 10, and the target is halfway.
  tab = open_with(Draft { ..draft_of([doubt(1, 0.03), doubt(2, 0.04)]), target: 0.08 })
  curve = tab.attribute(css("polyline.chosen"), "points") else ""
  expect curve.starts_with("10.0,10") and curve.ends_with("390.0,110")
  expect tab.attribute(css(".goal"), "y1") == "60"
  try_source(tab, "Source 1")
  expect tab.attribute(css("circle.tone-0"), "cx") == "390"
  expect tab.attribute(css("circle.tone-0"), "cy") == "60"
}

test "sources that cancel exactly have no shares" {
  tab = open_with(draft_of([doubt(1, 0.05), doubt(2, 0.05)], [pair(1, 2, -1)]))
  expect tab.texts(css(".totals dd")) == ["0.0000 dB", "±0 dB"]
  expect tab.count(css(".percent")) == 0
}

test "the chart shows a cut at every frequency, and says that it's only a trial" {
  tab = open_tab("/")
  tab.type("Cut, in percent", "50")
  expect figures(tab)[0] == "0.15"
    and figures(tab)[5] == "0.047"
    and figures(tab)[10..] == ["0.12", "0.14"]
  expect tab.is_visible("What if? Over the target of 0.14 dB at 31.5 Hz")
  expect tab.is_visible("That's with Reference microphone cut by 50% at every frequency.")
  tab.click("Show the budget as it is")
  expect figures(tab)[10..] == ["0.16", "0.17"] and tab.count(css(".uncut")) == 0
}

test "a cut shrinks the source's part of the bar, and the correlation's" {
  link = each(pair(1, 2, 1), pair(2, 1, 1))

  // Halved, the squares are 9 and 4, and the correlation adds 12. The total falls from 0.14 to
  // 0.10.
  tab = open_with(draft_of([doubt(1, 0.03), doubt(2, 0.04)], [link]))
  try_source(tab, "Source 2")
  expect style(tab, ".uncut") == "height: 100%;" and style(tab, ".bar") == "height: 71.4%;"
  expect style(tab, ".part.tone-1") == "height: 16%;"
    and style(tab, ".part.hatched") == "height: 48%;"
}

test "the advice and the chart have the budget's own coverage factor and target" {
  // Halving 0.08 dB leaves a combined 0.05 dB, which k = 3 takes to the target exactly.
  draft = draft_of([doubt(1, 0.03), doubt(2, 0.08)])
  tab = open_with(Draft { ..draft, coverage: 3, target: 0.15 })
  expect tab.texts(css(".choice")) == ["Source 2 Cut by 50%", "Source 1 0.24 dB at best"]
  expect tab.has_text(css("hgroup p"), "k = 3.") and figures(tab) == ["0.26"]
  try_source(tab, "Source 2")
  expect tab.texts(css("output")) == ["±0.15 dB"] and figures(tab) == ["0.15"]
}

// What's saved, every download, and the whole report.
fn all_that_leaves(tab: BrowserTab) -> List<Text> {
  for item in [
    "The budget, to open later",
    "The tables, for a spreadsheet",
    "The tables, for a Danish spreadsheet",
  ] {
    tab.click("Download")
    tab.click(item)
  }

  files = tab.downloads().map(file => file.text())
  tab.click("Report")
  report = tab.texts(css(".overview, .sheet"))
  tab.click("Workbench")
  [tab.stored(:local, "budget") else panic("a budget was saved")] + files[files.size - 3..] + report
}

test "a trial cut reaches neither the saved budget, nor a download, nor the report" {
  tab = open_with(draft_of([doubt(1, 0.03), doubt(2, 0.08)], [pair(1, 2, 0.5)]))
  before = all_that_leaves(tab)
  expect before.size == 6 and figures(tab) == ["0.20"]
  tab.type("Cut, in percent", "75")
  expect all_that_leaves(tab) == before and tab.is_disabled("Undo")
  expect figures(tab) == ["0.088"]

  // Nor does it ride along with a change that's made while it shows.
  tab.click("Remove Source 1")
  expect tab.stored(:local, "budget") == json.encode(draft_of([doubt(2, 0.08)]))
}

test "a source that can't reach the target is marked so, as is a figure that's over it" {
  tab = open_with(draft_of([doubt(1, 0.03), doubt(2, 0.08)]))
  try_source(tab, "Source 1")
  expect tab.count(css(".verdict.out-of-reach")) == 1
    and tab.texts(css("output.over")) == ["±0.16 dB"]
  try_source(tab, "Source 2")
  expect tab.count(css(".verdict.out-of-reach, output.over")) == 0
  expect tab.texts(css(".reaches")) == ["Cut by 50%"]
}

// The second source is 0.2 dB and r = −0.8, so the total is lowest when the first is 0.16 dB.
fn canceling(size: Magnitude, target: Target) -> Draft {
  Draft { ..draft_of([doubt(1, size), doubt(2, 0.2)], [pair(1, 2, -0.8)]), target }
}

test "a target that only a size between two whole percents reaches isn't called out of reach" {
  expect figures(open_with(canceling(0.16, 0.24))) == ["0.24"]
  tab = open_with(canceling(0.3, 0.24))
  expect tab.count(css(".none-reach, .out-of-reach")) == 0
  expect tab.texts(css(".choice")) == ["Source 1 Cut by about 47%", "Source 2 0.37 dB at best"]
  expect tab.has_text(css(".verdict"), "Aim for ±0.16 dB instead of ±0.3 dB.")
}

test "the best figure may be between two whole percents too" {
  expect open_with(canceling(0.3, 0.2)).texts(css(".choice"))[0] == "Source 1 0.24 dB at best"
}

test "a size to aim for has six decimals, even if its source partly cancels another" {
  draft = draft_of([doubt(1, 0.123457), doubt(2, 0.05)], [pair(1, 2, -0.5)])
  tab = open_with(Draft { ..draft, target: 0.15 })
  try_source(tab, "Source 1")
  expect tab.texts(css(".readout")) == ["Cut by 31% ±0.085185 dB instead of ±0.123457 dB ±0.15 dB"]
  tab.click("Edit Source 1")
  tab.type(css("#size-0"), "±0.085185")
  tab.click("Save")
  expect figures(tab) == ["0.15"]
}

test "a number of readings that would give more than the cut has its own figure beside it" {
  draft = draft_of([scatter(1, [0, 0.2]), doubt(2, 0.066)], [pair(1, 2, -1)])
  tab = open_with(Draft { ..draft, target: 0.002 })
  try_source(tab, "Source 1")
  expect tab.texts(css(".choice"))[0] == "Source 1 Cut by 33%"
  expect tab.texts(css("output")) == ["±0.0020 dB"]
  expect tab.texts(css(".takes"))
    == ["Cut by 33% about 5 readings instead of 2, though that many would give ±0.0056 dB"]
}

// Lucide's outlines of the two icons.
const tick = "M20 6 9 17l-5-5"
const cross = "M18 6 6 18M6 6l12 12"

fn marked_with(tab: BrowserTab, outline: Str) -> List<Text> {
  tab.texts(css(".choice:has(path[d='{outline}']) .who"))
}

test "the ranking has a tick for a source that can reach the target, and a cross for one that can't" {
  tab = open_tab("/")
  expect marked_with(tab, tick) == ["Reference microphone", "Standing waves"]
  expect marked_with(tab, cross) == [
    "Microphone spacing", "Repeated readings", "Drift of the reference", "Temperature",
    "Voltage ratio", "Static pressure",
  ]

  // Where the target is met already, there's nothing to reach.
  choose(tab, "1k")
  expect marked_with(tab, tick) == [] and marked_with(tab, cross) == []
}

test "with 95%, more readings lower k too, and entering them does no worse than was said" {
  tab = open_with(Draft { ..at_95([reference(), three_readings()]), target: 0.06 })
  expect figures(tab) == ["0.12"]
  expect tab.texts(css(".choice")) == ["Scatter Cut by 14%", "Reference 0.11 dB at best"]
  try_source(tab, "Scatter")
  expect tab.texts(css(".readout")) == ["Cut by 14% about 5 readings instead of 3 ±0.057 dB"]
  tab.type("Cut, in percent", "13")
  expect tab.texts(css(".readout")) == ["Cut by 13% about 4 readings instead of 3 ±0.065 dB"]
  tab.click("Edit Scatter")
  tab.type(css("textarea"), "−26.02 −26.02 −26.06 −26.10 −26.10")
  tab.click("Save")
  expect tab.texts(css(".expanded")) == ["Expanded uncertainty, k = 2.52, rounded up ±0.052 dB"]
}

test "with 95%, a cut that raises the figure is shown as it is, and isn't called canceling" {
  tab = open_with(Draft { ..at_95([drift(), three_readings()]), target: 0.07 })
  expect tab.texts(css(".choice")) == ["Scatter Cut by 8%", "Drift 0.077 dB at best"]
  try_source(tab, "Scatter")
  expect tab.texts(css(".readout")) == ["Cut by 8% about 4 readings instead of 3 ±0.070 dB"]
  try_source(tab, "Drift")
  expect tab.value("Cut, in percent") == "14"
  expect tab.texts(css(".verdict")) == [
    "No whole-percent cut in Drift reaches the target. The best is 0.077 dB, at a cut of 14%, since a larger cut raises k.",
  ]
  for (cut, figure) in [("50", "0.086"), ("100", "0.11")] {
    tab.type("Cut, in percent", cut)
    expect tab.texts(css("output")) == ["±{figure} dB"] and figures(tab) == [figure]
    expect tab.texts(css(".expanded dd")) == ["±0.078 dB"]
  }

  // The axis runs from 0.0462 dB to the peak of 0.1156 dB at 53%, where k becomes 4.53. The curve
  // then falls to 0.1046 dB.
  curve =
    (tab.attribute(css("polyline.chosen"), "points") else "").words().list().map(it => Text(it))
  expect curve.size == 101 and curve[53] == "211.4,10" and curve[100] == "390.0,25.8"
  expect tab.attribute(css("circle"), "cy") == "25.8"
}

test "with 95%, the page only says that no whole-percent cut reaches the target" {
  tab = open_with(at_95([doubt(1, 0.06), doubt(2, 0.08)]))
  expect tab.texts(css(".none-reach"))
    == ["No whole-percent cut in a single source reaches the target at 1 kHz."]
}

test "with 95%, each bar's cut has the degrees of that frequency's own range" {
  // Halved, two readings become 8 and four become 16, so k is 2.43 and 2.19 for 0.05 dB.
  bands: List<Band> = [
    Band { from: 20, to: 4_999, spread: :readings([0, 0.2]) },
    Band { from: 5_000, to: 20_000, spread: :readings([0, 0, 0, 0.4]) },
  ]
  tab = open_with(Draft {
    ..at_95([Source { ..doubt(1, 0), bands }]),
    frequencies: [1_000, 10_000],
  })

  expect figures(tab) == ["1.4", "0.34"]
  tab.type("Cut, in percent", "50")
  expect figures(tab) == ["0.13", "0.11"]
}

test "with 95%, a verdict on readings says how many it takes, before any source is chosen" {
  (method, target, verdict): (Method, Target, Str) = each(
    (
      :worked_out,
      0.06,
      "Cutting Scatter by 14% reaches the target. That takes about 5 readings instead of 3.",
    ),
    (
      :worked_out,
      0.2,
      "The target is met here already. Halving Scatter would give 0.032 dB. That takes about 12 readings instead of 3.",
    ),
    (:fixed, 0.04, "Cutting Scatter by 25% reaches the target."),
  )
  tab = open_with(Draft { ..draft_of([reference(), three_readings()]), method, target })
  expect tab.texts(css(".verdict")) == [verdict]
}

test "a change ends the trial" {
  tab = open_tab("/")
  try_source(tab, "Reference microphone")
  tab.click("Remove Voltage ratio")
  expect tab.value("Cut, in percent") == "0"
}
