// The first budget in README.md, step by step. Keep the two the same.
import test_tabs { css, open_tab }
import ./helpers { budget_rows, figures, try_source }

with test_tabs

test "README's first budget gives the figure, the advice and the report that it says" {
  tab = open_tab("/")
  for step in ["New", "An empty budget", "Target and frequencies"] { tab.click(step) }
  tab.type("Target (± dB)", "0.07")
  tab.type(css("#frequency-list"), "1k")
  tab.click("Save")

  tab.click("Add a source")
  tab.type("Name", "Reference")
  tab.type("Distribution", "Normal, k = 2")
  tab.type("Size (± dB)", "0.08")
  tab.click("Save")

  tab.click("Add a source")
  tab.type("Name", "Temperature")
  tab.type("Unit", "K")
  tab.type("Sensitivity", "0.015")
  tab.type("Distribution", "Normal, k = 1")
  tab.type("Size (± K)", "2")
  tab.click("Save")

  expect budget_rows(tab) == [
    "Reference ±0.08 dB Normal, k = 2 2 1 0.0400 64.0%",
    "Temperature ±2 K Normal, k = 1 1 0.015 dB/K 0.0300 36.0%",
  ]
  expect tab.texts(css(".totals dd")) == ["0.0500 dB", "±0.10 dB"]
  expect tab.is_visible("Over the target of 0.07 dB at 1 kHz")

  expect tab.texts(css(".verdict")) == ["Cutting Reference by 55% reaches the target."]
  expect tab.texts(css(".choice")) == ["Reference Cut by 55%", "Temperature 0.080 dB at best"]
  try_source(tab, "Reference")
  expect tab.texts(css(".readout")) == ["Cut by 55% ±0.036 dB instead of ±0.08 dB ±0.070 dB"]

  tab.click("Edit Reference")
  tab.type("Size (± dB)", "0.036")
  tab.click("Save")
  expect figures(tab) == ["0.070"]
  tab.click("Report")
  expect tab.texts(css(".overview tbody tr")) == ["1 kHz Temperature 0.0350 ±0.070 Within"]
  expect tab.texts(css(".sheet h2")) == ["1 kHz"]
}
