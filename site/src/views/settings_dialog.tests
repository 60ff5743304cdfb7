import test_tabs { BrowserTab, css, open_tab }
import ../helpers { choose_method, complaint, figures, open_with, set_frequencies, with_95 }
import ../rules/samples { draft_of, three_readings }

with test_tabs

test "the title, target, coverage factor and frequencies all take effect" {
  tab = open_tab("/")
  tab.click("Target and frequencies")
  tab.type("Title", "Type 40")
  tab.type("Target (± dB)", "0,2")
  tab.type("Coverage factor k", "3")
  tab.type(css("textarea"), "20k 1k")
  tab.click("Save")
  expect tab.texts(css("h1")) == ["Type 40"] and figures(tab) == ["0.087", "0.26"]
  expect tab.is_visible("Over the target of 0.2 dB at 20 kHz")
  expect tab.texts(css(".totals dd")) == ["0.0844 dB", "±0.26 dB"]
  expect tab.texts(css(".readout output")) == ["±0.26 dB"]
}

test "a target of zero is refused, and so is having no frequencies" {
  tab = open_tab("/")
  tab.click("Target and frequencies")
  tab.type("Target (± dB)", "0")
  tab.type(css("textarea"), " ")
  tab.click("Save")
  expect complaint(tab).starts_with("The target has to be")
  tab.type("Target (± dB)", "1")
  tab.click("Save")
  expect complaint(tab) == "A budget needs at least one frequency."
}

test "a slip in the list of frequencies may be read as other frequencies" {
  (list, ticks): (Str, List<Text>) =
    each(("12 500", ["12", "500"]), ("20,25", ["20.25"]), ("500,1k", ["500.1k"]))
  tab = open_tab("/")
  set_frequencies(tab, list)
  expect tab.texts(css(".tick")) == ticks
}

test "a frequency with three decimals or a thousands separator is refused, and is quoted" {
  (list, quoted): (Str, Str) = each(("251.189", "251.189"), ("1 000", "000"))
  tab = open_tab("/")
  set_frequencies(tab, list)
  expect complaint(tab).starts_with("“{quoted}” isn't a frequency")
}

test "going back to a fixed k restores the earlier one, even after a reload" {
  tab = open_with(Draft { ..draft_of([three_readings()]), coverage: 3 })
  choose_method(tab, with_95)
  tab.reload()
  expect figures(tab) == ["0.11"]
  tab.click("Target and frequencies")
  expect tab.is_checked(with_95) and not tab.is_visible("Coverage factor k")
  tab.click("A fixed k")
  expect tab.value("Coverage factor k") == "3"
  tab.click("Save")
  expect figures(tab) == ["0.070"]
}

fn correlate_readings(tab: BrowserTab, coefficient: Str) {
  tab.click("Edit correlations")
  tab.click("Add a pair")
  tab.type("First source of pair 3", "Temperature")
  tab.type("Second source of pair 3", "Repeated readings")
  tab.type("Correlation of pair 3", coefficient)
  tab.click("Save")
}

fn limit_temperature(tab: BrowserTab) {
  tab.click("Edit Temperature")
  tab.type("Degrees of freedom", "10")
  tab.click("Save")
}

fn expect_refusal(tab: BrowserTab, limited: Str, other: Str, stored: Text?) {
  expect complaint(tab)
    == "With 95%, {limited} can't both have limited degrees of freedom and be correlated with {other}, since the formula for k wouldn't hold."
  tab.click("Cancel")
  expect stored is not none and tab.stored(:local, "budget") == stored
}

test "with 95%, a change that would correlate limited degrees is refused, and names the pair" {
  tab = open_tab("/")
  choose_method(tab, with_95)
  stored = tab.stored(:local, "budget")
  correlate_readings(tab, "0.2")
  expect_refusal(tab, "Repeated readings", "Temperature", stored)
  limit_temperature(tab)
  expect_refusal(tab, "Temperature", "Static pressure", stored)
  correlate_readings(tab, "0")
  expect tab.count(css("dialog")) == 0 and tab.count(css(".correlation")) == 3
}

test "with a fixed k both changes are taken, and 95% is then refused" {
  tab = open_tab("/")
  correlate_readings(tab, "0.2")
  limit_temperature(tab)
  expect tab.count(css("dialog")) == 0 and tab.count(css(".correlation")) == 3
  stored = tab.stored(:local, "budget")
  choose_method(tab, with_95)
  expect tab.is_focused(with_95)
  expect_refusal(tab, "Temperature", "Static pressure", stored)
}
