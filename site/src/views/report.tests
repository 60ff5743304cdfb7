import test_tabs { css, open_tab }
import ../helpers { open_with, try_source }
import ../rules/budget { Sheet }
import ../rules/samples { doubt, sheet_of }

with test_tabs

test "the report has a table for each frequency, and ignores a trial cut" {
  tab = open_tab("/")
  try_source(tab, "Reference microphone")
  tab.click("Report")
  expect tab.texts(css(".sheet .expanded dd")).join(" ").replace(" dB", "")
    == "±0.16 ±0.11 ±0.068 ±0.058 ±0.058 ±0.058 ±0.058 ±0.076 ±0.12 ±0.13 ±0.16 ±0.17"
  expect tab.count(css(".sheet button.name", text: "Leakage at the vent")) == 3
  summary = tab.texts(css(".overview tbody tr"))
  expect summary[0] == "31.5 Hz Leakage at the vent 0.0784 ±0.16 Over"
  expect summary[5] == "1 kHz Reference microphone 0.0289 ±0.058 Within"
}

test "a figure that equals the target is within it, and a frequency with no sources has none" {
  tab = open_with(Sheet { ..sheet_of([doubt(1, 0.05)]), frequencies: [10, 1_000] })
  tab.click("Report")
  expect tab.texts(css(".overview tbody tr"))
    == ["10 Hz – – No sources", "1 kHz Source 1 0.0500 ±0.10 Within"]
}
