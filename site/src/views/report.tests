import test_tabs { css, open_tab }
import ../example
import ../helpers { figures, open_with, try_source }
import ../rules/budget { Coverage, Draft }
import ../rules/samples { at_95, doubt, pair, reference, draft_of, three_readings }
import ../rules/source { Band, Source }

with test_tabs

test "the report has a table for each frequency, and ignores a trial cut" {
  tab = open_tab("/")
  try_source(tab, "Reference microphone")
  tab.click("Report")
  expect tab.texts(css(".sheet .expanded dd")).join(" ").replace(" dB", "")
    == "±0.16 ±0.11 ±0.068 ±0.058 ±0.058 ±0.058 ±0.058 ±0.076 ±0.12 ±0.13 ±0.16 ±0.17"
  expect tab.count(css(".sheet button.name", text: "Leakage at the vent")) == 3
  summary = tab.texts(css(".overview tbody tr"))
  expect summary[0]
    == "31.5 Hz Leakage at the vent 0.0784 ±0.16 Over Microphone spacing and Standing waves"
  expect summary[5]
    == "1 kHz Reference microphone 0.0289 ±0.058 Within Leakage at the vent, Microphone spacing and Standing waves"
}

test "a figure that equals the target is within it, and a frequency with no sources has none" {
  tab = open_with(Draft { ..draft_of([doubt(1, 0.05)]), frequencies: [10, 1_000] })
  tab.click("Report")
  expect tab.texts(css(".overview tbody tr"))
    == ["10 Hz – – No sources Source 1", "1 kHz Source 1 0.0500 ±0.10 Within"]
}

test "the summary and the tables have the budget's own coverage factor" {
  // The combined uncertainty is 0.05 dB, which at k = 2 would be within the target.
  (coverage, k, figure, standing): (Coverage, Str, Str, Str) =
    each((1, "1", "0.050", "Within"), (2.58, "2.58", "0.13", "Over"), (3, "3", "0.15", "Over"))
  tab = open_with(Draft { ..draft_of([doubt(1, 0.03), doubt(2, 0.04)]), coverage })
  tab.click("Report")
  expect tab.texts(css(".overview tbody tr")) == ["1 kHz Source 2 0.0500 ±{figure} {standing}"]
  expect tab.has_text(css(".overview p"), "The expanded uncertainty has k = {k}, and")
  expect tab.texts(css(".sheet .totals div")) == [
    "Combined standard uncertainty 0.0500 dB",
    "Expanded uncertainty, k = {k}, rounded up ±{figure} dB",
  ]
}

test "the report heads each table with its frequency, gives the target, and marks what's over it" {
  tab = open_tab("/")
  tab.click("Report")
  expect tab.texts(css(".sheet h2")).join(", ")
    == "31.5 Hz, 63 Hz, 125 Hz, 250 Hz, 500 Hz, 1 kHz, 2 kHz, 4 kHz, 8 kHz, 12.5 kHz, 16 kHz, 20 kHz"
  expect tab.has_text(css(".overview p"), "The target is 0.14 dB.")
  expect tab.texts(css(".overview .over")) == ["±0.16", "Over", "±0.16", "Over", "±0.17", "Over"]
}

test "each table names the sources that are left out at its own frequency" {
  tab = open_tab("/")
  tab.click("Report")
  (low, middle, high) = (
    "Microphone spacing and Standing waves",
    "Leakage at the vent, Microphone spacing and Standing waves",
    "Leakage at the vent",
  )
  at_4k = "Leakage at the vent and Standing waves"
  expect tab.texts(css(".sheet .left-out"))
    == [low, low, low, middle, middle, middle, middle, at_4k, high, high, high, high].map(
      names => "Out of range here, and not counted: {names}."
    )
}

test "with 95%, the example has k = 2.01 everywhere, and only its figure at 4 kHz changes" {
  tab = open_with(Draft { ..example.half_inch(), method: :worked_out })
  expect figures(tab).join(" ")
    == "0.16 0.11 0.068 0.058 0.058 0.058 0.058 0.077 0.12 0.13 0.16 0.17"
  expect tab.is_visible("Cutting Reference microphone by 50% reaches the target.")
  tab.click("Report")
  expect tab.texts(css(".overview td:nth-child(4)"))
    == List<Text>.filled_by(12, i => if i == 8 { "849" } else { ">1000" })
  expect tab.texts(css(".overview td:nth-child(5)")) == List<Text>.filled(12, "2.01")
}

test "with 95%, the report gives the degrees and each frequency's k, and never the fixed one" {
  treble = Source { ..three_readings(), bands: [Band { ..three_readings().bands[0], from: 5_000 }] }
  budget = at_95([reference(), treble], [pair(1, 2, 0)])
  tab = open_with(Draft { ..budget, coverage: 7.77, frequencies: [10, 1_000, 10_000] })
  expect tab.has_text(css("hgroup p"), "with k worked out at each frequency.")
  expect not tab.screen().contains("7.77")
  tab.click("Report")
  expect not tab.screen().contains("7.77")
  expect tab.has_text(css(".overview p"), "At each frequency, k is Student's t for 95.45%")
  expect tab.texts(css(".overview th"))[2..6]
    == ["Combined (dB)", "Effective degrees", "k", "Expanded (dB)"]
  expect tab.texts(css(".overview tbody tr")) == [
    "10 Hz – – – – No sources Reference and Scatter",
    "1 kHz Reference 0.0100 ∞ 2 ±0.020 Within Scatter",
    "10 kHz Scatter 0.0252 2 4.53 ±0.12 Over",
  ]
  expect tab.texts(css(".sheet:last-child th"))[5..] == ["Std. dev. (dB)", "Degrees", "Share"]
  expect tab.texts(css(".sheet:last-child :is(tbody tr, .totals div)")) == [
    "Reference ±0.02 dB Normal, k = 2 2 1 0.0100 ∞ 15.8%",
    "Scatter s = 0.040 dB Mean of 3 √3 1 0.0231 2 84.2%",
    "Reference with Scatter r = 0 Correlation 0.0%",
    "Combined standard uncertainty 0.0252 dB",
    "Effective degrees of freedom 2",
    "Expanded uncertainty, k = 4.53, rounded up ±0.12 dB",
  ]
}
