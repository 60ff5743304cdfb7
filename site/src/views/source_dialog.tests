import test_tabs { BrowserTab, css, open_tab }
import ../example
import ../helpers { budget_rows, complaint, figures, open_with }
import ../rules/budget { Draft }
import ../rules/samples { doubt, draft_of }

with test_tabs

test "a source is added in its own unit, with a decimal comma" {
  tab = open_with(draft_of([doubt(1, 0.03)]))
  tab.click("Add a source")
  tab.type("Name", "Temperature")
  tab.type("Unit", "K")
  tab.type("Sensitivity", "-0,02")
  tab.type("Distribution", "Normal, k = 2")
  tab.type("Size (± K)", "4")
  expect tab.texts(css(".preview output")) == ["0.0400 dB"]
  tab.click("Save")
  expect budget_rows(tab)[1] == "Temperature ±4 K Normal, k = 2 2 −0.02 dB/K 0.0400 64.0%"
  expect figures(tab) == ["0.10"] and tab.count(css("dialog")) == 0
}

test "repeated readings give the standard deviation of their mean" {
  tab = open_with(draft_of([]))
  tab.click("Add a source")
  tab.type("Name", "Scatter")
  tab.type("Distribution", "Repeated readings")
  tab.type(css("textarea"), "-26,0 -26,1; -26,2")
  tab.click("Save")
  expect budget_rows(tab) == ["Scatter s = 0.10 dB Mean of 3 √3 1 0.0578 100.0%"]
  expect figures(tab) == ["0.12"]
}

test "a half-filled form points to what's missing, and keeps the rest" {
  tab = open_tab("/")
  tab.click("Add a source")
  tab.type("Name", "Humidity")
  tab.click("Save")
  expect complaint(tab).starts_with("The size has to be a number")
  expect tab.is_focused("Size (± dB)") and tab.value("Name") == "Humidity"
  tab.type("Size (± dB)", "1")
  expect complaint(tab) == ""
}

test "a canceled form changes nothing, and starts afresh" {
  tab = open_tab("/")
  tab.click("Edit Temperature")
  tab.type("Size (± K)", "20")
  tab.press("escape")
  tab.click("Edit Temperature")
  expect tab.value("Size (± K)") == "2"
  tab.click("Save")
  expect figures(tab)[11] == "0.17" and tab.is_disabled("Undo")
}

test "a source can't be added twice" {
  tab = open_tab("/")
  tab.click("Add a source")
  tab.type("Name", " static  PRESSURE")
  tab.type("Size (± dB)", "0.1")
  tab.click("Save")
  expect complaint(tab).starts_with("static PRESSURE is in the budget already")
  tab.click("Cancel")
  expect tab.count(css(".strip")) == 9
}

test "a second range is refused while it overlaps the first" {
  tab = open_with(Draft { ..draft_of([doubt(1, 0.03)]), frequencies: [20_000, 40_000] })
  tab.click("Edit Source 1")
  tab.click("Add a range")
  tab.type(css("#from-1"), "19k")
  tab.type(css("#to-1"), "40k")
  tab.type(css("#size-1"), "0.2")
  tab.click("Save")
  expect complaint(tab)
    == "Two ranges of Source 1 overlap, starting at 19 kHz. One may start where another ends, unless either is just one frequency."
  tab.type(css("#from-1"), "20001")
  tab.click("Save")
  expect figures(tab) == ["0.060", "0.40"]
}

test "a new range starts at the text of the last To" {
  tab = open_with(example.empty())
  begin_source(tab, "Certificate", "0.04")
  tab.type("Distribution", "Normal, k = 2")
  tab.type(css("#to-0"), "5k")
  tab.click("Add a range")
  expect tab.value(css("#from-1")) == "5k" and tab.value(css("#to-1")) == ""
  tab.click("Add a range")
  expect tab.value(css("#from-2")) == "" and tab.value(css("#to-2")) == ""
  tab.click("Remove range 3")
  tab.type(css("#to-1"), "20000")
  tab.type(css("#size-1"), "0.07")
  tab.click("Save")
  expect tab.texts(css(".ranges")) == ["31.5–5000 Hz, 5000–20000 Hz"]
  expect figures(tab)[7..9] == ["0.040", "0.070"]
}

test "removing a range leaves the others as they were" {
  tab = open_tab("/")
  tab.click("Edit Leakage at the vent")
  tab.click("Remove range 2")
  tab.click("Save")
  expect tab.texts(css(".ranges"))[5] == "20–49 Hz, 100–200 Hz"
  expect figures(tab)[..3] == ["0.16", "0.073", "0.068"]
}

test "entering the size that the page advises reaches the target" {
  tab = open_tab("/")
  tab.click(css(".who", text: "Reference microphone"))
  expect tab.texts(css(".takes")) == ["Cut by 49% ±0.0561 dB instead of ±0.11 dB"]
  tab.click(css("button.name", text: "Reference microphone"))
  tab.type(css("#size-3"), "0.0561")
  tab.click("Save")
  expect tab.is_visible("Over the target of 0.14 dB at 31.5 Hz") and figures(tab)[11] == "0.14"
}

fn begin_source(tab: BrowserTab, name: Str, size: Str) {
  tab.click("Add a source")
  tab.type("Name", name)
  tab.type("Distribution", "Normal, k = 1")
  tab.type("Size (± dB)", size)
}

test "each new source is added beside the others, and starts by covering every frequency" {
  tab = open_with(Draft { ..draft_of([]), frequencies: [100, 1_000, 10_000] })
  begin_source(tab, "Humidity", "0.03")
  tab.click("Save")
  begin_source(tab, "Noise", "0.04")
  tab.click("Save")
  expect figures(tab) == ["0.10", "0.10", "0.10"]
}

test "if two tabs are adding the same source, it counts once" {
  first = open_with(draft_of([]))
  second = open_tab("/")
  begin_source(first, "Humidity", "0.03")
  begin_source(second, "humidity", "0.04")
  first.click("Save")
  second.click("Save")
  expect complaint(second).starts_with("humidity is in the budget already")
  expect figures(first) == ["0.060"]
  second.type("Name", "Noise")
  second.click("Save")
  expect figures(first) == ["0.10"] and figures(second) == ["0.10"]
}

test "a stated size keeps its degrees of freedom, which change no figure while k is fixed" {
  tab = open_with(draft_of([doubt(1, 0.03)]))
  tab.click("Edit Source 1")
  expect tab.value("Degrees of freedom") == ""
  for wrong in ["0", "2.5", "1001"] {
    tab.type("Degrees of freedom", wrong)
    tab.click("Save")
    expect complaint(tab).starts_with("The degrees of freedom have to be a whole number")
    expect tab.is_focused("Degrees of freedom")
  }

  tab.type("Degrees of freedom", "2")
  tab.click("Save")
  tab.reload()
  expect figures(tab) == ["0.060"]
  tab.click("Edit Source 1")
  expect tab.value("Degrees of freedom") == "2"
  tab.type("Distribution", "Repeated readings")
  expect not tab.is_visible("Degrees of freedom")
}
