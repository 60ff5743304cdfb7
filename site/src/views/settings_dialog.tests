import test_tabs { css, open_tab }
import ../helpers { choose, complaint, figures }

with test_tabs

test "the title, target, coverage factor and frequencies all take effect" {
  tab = open_tab("/")
  tab.click("Target and frequencies")
  tab.type("Title", "Type 40")
  tab.type("Target (± dB)", "0,2")
  tab.type("Coverage factor k", "3")
  tab.type(css("textarea"), "20k 1k")
  tab.click("Save")
  expect tab.texts(css("h1")) == ["Type 40"] and figures(tab) == ["0.087", "0.26"]
  expect tab.is_visible("Over the target of 0.2 dB at 20 kHz")
  expect tab.texts(css(".totals dd")) == ["0.0844 dB", "±0.26 dB"]
  expect tab.texts(css(".readout output")) == ["±0.26 dB"]
}

test "if the chosen frequency goes, the worst one is shown" {
  tab = open_tab("/")
  choose(tab, "12.5k")
  tab.click("Target and frequencies")
  tab.click("Octaves")
  tab.click("Save")
  expect tab.is_visible("Budget at 31.5 Hz")
}

test "a target of zero is refused, and so is having no frequencies" {
  tab = open_tab("/")
  tab.click("Target and frequencies")
  tab.type("Target (± dB)", "0")
  tab.type(css("textarea"), " ")
  tab.click("Save")
  expect complaint(tab).starts_with("The target has to be")
  tab.type("Target (± dB)", "1")
  tab.click("Save")
  expect complaint(tab) == "A budget needs at least one frequency."
}
