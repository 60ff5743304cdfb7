// Which frequency the workbench shows.
import test_tabs { open_tab }
import ./helpers { choose, figures, open_with }
import ./rules/budget { Sheet }
import ./rules/samples { at_95, band, doubt, three_readings }
import ./rules/source { Band, Source }

with test_tabs

test "with 95%, the worst frequency is the one with the largest figure, whatever its u" {
  bands: List<Band> = [band(20, 4_999, 0.03), Band { ..three_readings().bands[0], from: 5_000 }]
  tab = open_with(Sheet {
    ..at_95([Source { ..doubt(1, 0), bands }]),
    frequencies: [1_000, 10_000],
  })

  expect figures(tab) == ["0.060", "0.11"] and tab.is_visible("Budget at 10 kHz")
}

test "if the chosen frequency goes, the worst one is shown" {
  tab = open_tab("/")
  choose(tab, "12.5k")
  tab.click("Target and frequencies")
  tab.click("Octaves")
  tab.click("Save")
  expect tab.is_visible("Budget at 31.5 Hz")
}
