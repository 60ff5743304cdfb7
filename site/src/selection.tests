import test_tabs { open_tab }
import ./helpers { choose, figures, open_with }
import ./rules/budget { Draft }
import ./rules/samples { at_95, band, doubt, three_readings }
import ./rules/source { Band, Source }

with test_tabs

test "with 95%, the worst frequency is the one with the largest figure, whatever its u" {
  bands: List<Band> = [band(20, 4_999, 0.03), Band { ..three_readings().bands[0], from: 5_000 }]
  tab = open_with(Draft {
    ..at_95([Source { ..doubt(1, 0), bands }]),
    frequencies: [1_000, 10_000],
  })

  expect figures(tab) == ["0.060", "0.11"] and tab.is_visible("Budget at 10 kHz")
}

test "if the chosen frequency goes, the worst one is shown" {
  tab = open_tab("/")
  choose(tab, "12.5k")
  tab.click("Target and frequencies")
  tab.click("Octaves")
  tab.click("Save")
  expect tab.is_visible("Budget at 31.5 Hz")
}

test "the frequency stays through a change and its Undo, and another budget opens at its worst" {
  tab = open_tab("/")

  // Without this source, 31.5 Hz is the worst.
  tab.click("Remove Reference microphone")
  expect figures(tab)[0] == "0.15" and figures(tab)[11] == "0.13"
  expect tab.is_visible("Budget at 20 kHz")
  choose(tab, "1k")
  tab.click("Undo")
  expect tab.is_visible("Budget at 1 kHz")
  for step in ["New", "The example"] { tab.click(step) }
  expect tab.is_visible("Budget at 20 kHz")
}
