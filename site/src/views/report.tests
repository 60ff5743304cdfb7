import test_tabs { css, open_tab }
import ../helpers { open_with, try_source }
import ../rules/budget { Coverage, Sheet }
import ../rules/samples { doubt, sheet_of }

with test_tabs

test "the report has a table for each frequency, and ignores a trial cut" {
  tab = open_tab("/")
  try_source(tab, "Reference microphone")
  tab.click("Report")
  expect tab.texts(css(".sheet .expanded dd")).join(" ").replace(" dB", "")
    == "±0.16 ±0.11 ±0.068 ±0.058 ±0.058 ±0.058 ±0.058 ±0.076 ±0.12 ±0.13 ±0.16 ±0.17"
  expect tab.count(css(".sheet button.name", text: "Leakage at the vent")) == 3
  summary = tab.texts(css(".overview tbody tr"))
  expect summary[0]
    == "31.5 Hz Leakage at the vent 0.0784 ±0.16 Over Microphone spacing and Standing waves"
  expect summary[5]
    == "1 kHz Reference microphone 0.0289 ±0.058 Within Leakage at the vent, Microphone spacing and Standing waves"
}

test "a figure that equals the target is within it, and a frequency with no sources has none" {
  tab = open_with(Sheet { ..sheet_of([doubt(1, 0.05)]), frequencies: [10, 1_000] })
  tab.click("Report")
  expect tab.texts(css(".overview tbody tr"))
    == ["10 Hz – – No sources Source 1", "1 kHz Source 1 0.0500 ±0.10 Within"]
}

test "the summary and the tables have the budget's own coverage factor" {
  // The combined uncertainty is 0.05 dB, which at k = 2 would be within the target.
  (coverage, k, figure, standing): (Coverage, Str, Str, Str) =
    each((1, "1", "0.050", "Within"), (2.58, "2.58", "0.13", "Over"), (3, "3", "0.15", "Over"))
  tab = open_with(Sheet { ..sheet_of([doubt(1, 0.03), doubt(2, 0.04)]), coverage })
  tab.click("Report")
  expect tab.texts(css(".overview tbody tr")) == ["1 kHz Source 2 0.0500 ±{figure} {standing}"]
  expect tab.has_text(css(".overview p"), "The expanded uncertainty has k = {k}, and")
  expect tab.texts(css(".sheet .totals div")) == [
    "Combined standard uncertainty 0.0500 dB",
    "Expanded uncertainty, k = {k}, rounded up ±{figure} dB",
  ]
}

test "the report heads each table with its frequency, gives the target, and marks what's over it" {
  tab = open_tab("/")
  tab.click("Report")
  expect tab.texts(css(".sheet h2")).join(", ")
    == "31.5 Hz, 63 Hz, 125 Hz, 250 Hz, 500 Hz, 1 kHz, 2 kHz, 4 kHz, 8 kHz, 12.5 kHz, 16 kHz, 20 kHz"
  expect tab.has_text(css(".overview p"), "The target is 0.14 dB.")
  expect tab.texts(css(".overview .over")) == ["±0.16", "Over", "±0.16", "Over", "±0.17", "Over"]
}

test "each table names the sources that are left out at its own frequency" {
  tab = open_tab("/")
  tab.click("Report")
  (low, middle, high) = (
    "Microphone spacing and Standing waves",
    "Leakage at the vent, Microphone spacing and Standing waves",
    "Leakage at the vent",
  )
  at_4k = "Leakage at the vent and Standing waves"
  expect tab.texts(css(".sheet .left-out"))
    == [low, low, low, middle, middle, middle, middle, at_4k, high, high, high, high].map(
      names => "Out of range here, and not counted: {names}."
    )
}
