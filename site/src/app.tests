// The example's figures in the page tests were worked out separately, from the GUM's formulas.
import test_tabs { css, open_tab }
import ./example
import ./helpers { budget_rows, choose, figures, open_with, style }
import ./rules/budget { Draft, max_frequencies, max_sources }
import ./rules/source { Frequency, Hertz }
import ./rules/samples { at_95, doubt, pair, scatter, draft_of }

with test_tabs

test "the example opens at its worst frequency, with every line converted" {
  tab = open_tab("/")
  expect tab.is_visible("Budget at 20 kHz")
  expect budget_rows(tab) == [
    "Reference microphone ±0.11 dB Normal, k = 2 2 1 0.0550 42.5%",
    "Drift of the reference ±0.02 dB Rectangular √3 1 0.0116 1.9%",
    "Temperature ±2 K Rectangular √3 −0.012 dB/K 0.0139 2.7%",
    "Static pressure ±2 kPa Rectangular √3 −0.007 dB/kPa 0.0081 0.9%",
    "Voltage ratio ±0.015 dB Rectangular √3 1 0.0087 1.1%",
    "Microphone spacing ±0.15 mm Triangular √6 0.4 dB/mm 0.0245 8.4%",
    "Standing waves ±0.06 dB U-shaped √2 1 0.0425 25.3%",
    "Repeated readings s = 0.039 dB Mean of 6 √6 1 0.0158 3.5%",
    "Temperature with Static pressure r = −0.3 Correlation −0.9%",
    "Microphone spacing with Standing waves r = 0.5 Correlation 14.6%",
  ]
  expect tab.texts(css(".totals dd")) == ["0.0844 dB", "±0.17 dB"]
  expect tab.is_visible("Out of range here, and not counted: Leakage at the vent.")
}

test "the chart has each frequency's figure, and marks those over the target" {
  tab = open_tab("/")
  expect figures(tab).join(" ")
    == "0.16 0.11 0.068 0.058 0.058 0.058 0.058 0.076 0.12 0.13 0.16 0.17"
  expect tab.texts(css(".figure.over")) == ["0.16", "0.16", "0.17"]
  expect tab.is_visible("Over the target of 0.14 dB at 31.5 Hz, 16 kHz and 20 kHz")
}

test "a bar is as tall as its figure, and is split by the squares" {
  // The squares are 9 and 16, and the correlation adds 24, for a total of 0.14 dB.
  draft = draft_of([doubt(1, 0.03), doubt(2, 0.04)], [pair(1, 2, 1)])
  tab = open_with(Draft { ..draft, target: 0.2 })
  expect style(tab, ".bar") == "height: 70%;" and style(tab, ".target") == "bottom: 100%;"
  expect style(tab, ".part.tone-1") == "height: 32.7%;"
  expect style(tab, ".part.hatched") == "height: 49%;"
  expect style(tab, ".fill.tone-1").starts_with("width: 32.6")
  expect tab.is_visible("Within the target of 0.2 dB at every frequency")
}

test "choosing a bar shows the sources that apply there" {
  tab = open_tab("/")
  choose(tab, "31.5")
  expect tab.is_visible("Budget at 31.5 Hz")
  expect budget_rows(tab)[5] == "Leakage at the vent ±0.12 dB Rectangular √3 1 0.0693 78.3%"
  expect tab.is_visible(
    "Out of range here, and not counted: Microphone spacing and Standing waves."
  )
  tab.press("right")
  expect tab.texts(css(".totals dd")) == ["0.0504 dB", "±0.11 dB"]
}

test "a frequency with no sources has no figure, and isn't said to be within the target" {
  tab = open_with(Draft { ..draft_of([doubt(1, 0.05)]), frequencies: [10, 1_000] })
  expect figures(tab) == ["–", "0.10"]
  expect tab.is_visible("Within the target of 0.1 dB, but no source applies at 10 Hz")
  choose(tab, "10")
  expect tab.is_visible("No source applies at 10 Hz, so there's nothing to report.")
}

test "the table sorts by share, and keeps its order at another frequency" {
  tab = open_tab("/")
  tab.click("Share")
  tab.click("Share")
  expect tab.texts(css(".percent"))[..3] == ["42.5%", "25.3%", "14.6%"]
  choose(tab, "31.5")
  expect tab.texts(css(".percent"))[..2] == ["78.3%", "14.7%"]
}

test "a long budget is shown whole" {
  tab = open_with(draft_of(List.filled_by(49, id => doubt(id, 0.01))))
  expect budget_rows(tab).size == 49 and tab.count(css(".strip")) == 49
  expect figures(tab) == ["0.14"]
}

test "nothing is too wide for a phone" {
  tab = open_with(Draft { ..example.half_inch(), method: each(:fixed, :worked_out) })
  tab.resize(360, 740)
  expect not tab.overflows_horizontally(css("html"))
  for editor in [
    "Edit Repeated readings",
    "Edit Temperature",
    "Edit correlations",
    "Target and frequencies",
  ] {
    tab.click(editor)
    expect not tab.overflows_horizontally(css("dialog"))
    tab.click("Cancel")
  }

  tab.click("Report")
  expect not tab.overflows_horizontally(css("html"))
}

test "random use never breaks the page" {
  set_time_limit(120s)
  open_tab("/").run_random_steps(150)
}

test "the largest budget can be worked on" {
  set_time_limit(120s)
  sources = List.filled_by(max_sources, id => doubt(id, 0.01))
  pairs = List.filled_by(max_sources - 1, id => pair(id, id + 1, 0.5))
  frequencies = List<Frequency>.filled_by(max_frequencies, i => Hertz(100 * (i + 1)))
  tab = open_with(Draft { ..draft_of(sources, pairs), frequencies })

  // There are 60 squares and 59 shared terms, each of 0.0001 dB².
  expect tab.texts(css(".totals dd")) == ["0.1091 dB", "±0.22 dB"]
  tab.type("Cut, in percent", "50")
  expect figures(tab).size == 60
  choose(tab, "1k")
  expect tab.is_visible("No single source can reach the target at 1 kHz.")
  tab.click("Remove Source 30")
  expect tab.texts(css(".totals dd")) == ["0.1078 dB", "±0.22 dB"]
}

test "the largest budget can be worked on with 95%" {
  set_time_limit(120s)
  sources = List.filled_by(max_sources, id => scatter(id, [0, 0.02]))
  frequencies = List<Frequency>.filled_by(max_frequencies, i => Hertz(100 * (i + 1)))
  tab = open_with(Draft { ..at_95(sources), frequencies })

  // There are 60 squares of 0.0001 dB², each with one degree, so k is 2.05.
  expect tab.texts(css(".totals dd")) == ["0.0775 dB", "60", "±0.16 dB"]
  tab.type("Cut, in percent", "50")
  expect figures(tab) == List<Text>.filled(60, "0.16")
  expect tab.texts(css(".summary")) == List<Text>.filled(60, "0.16 dB at best")
}
