// The example's figures in the page tests were worked out separately, from the GUM's formulas.
import test_tabs { css, open_tab }

with test_tabs

test "the example opens at its worst frequency, with every line converted" {
  tab = open_tab("/")
  expect tab.is_visible("Budget at 20 kHz")
  expect tab.texts(css("tbody tr")) == [
    "Reference microphone ±0.11 dB Normal, k = 2 2 1 0.0550 42.5%",
    "Drift of the reference ±0.02 dB Rectangular √3 1 0.0116 1.9%",
    "Temperature ±2 K Rectangular √3 −0.012 dB/K 0.0139 2.7%",
    "Static pressure ±2 kPa Rectangular √3 −0.007 dB/kPa 0.0081 0.9%",
    "Voltage ratio ±0.015 dB Rectangular √3 1 0.0087 1.1%",
    "Microphone spacing ±0.15 mm Triangular √6 0.4 dB/mm 0.0245 8.4%",
    "Standing waves ±0.06 dB U-shaped √2 1 0.0425 25.3%",
    "Repeated readings s = 0.039 dB Mean of 6 √6 1 0.0158 3.5%",
    "Temperature with Static pressure r = −0.3 Correlation −0.9%",
    "Microphone spacing with Standing waves r = 0.5 Correlation 14.6%",
  ]
  expect tab.texts(css(".totals dd")) == ["0.0844 dB", "±0.17 dB"]
  expect tab.is_visible("Out of range here, and not counted: Leakage at the vent.")
}
