import json
import test_tabs { BrowserTab, css, open_blank_tab, open_tab }
import ./helpers { complaint, downloaded, figures, open_with, try_source }
import ./rules/samples { band, doubt, pair, sheet_of }
import ./rules/source { Source }

with test_tabs

test "the list shows each source's ranges, and where it counts" {
  tab = open_tab("/")
  expect tab.texts(css(".ranges"))[5] == "20–49 Hz, 50–99 Hz, 100–200 Hz"
  expect tab.count(css(".strip.tone-5 .counted")) == 3
    and tab.count(css(".strip.tone-6 .counted")) == 5
}

test "ranges are listed in rising order, whatever order they were entered in" {
  source = Source { ..doubt(1, 1), bands: [band(1_000, 1_000, 1), band(20, 500, 1)] }
  expect open_with(sheet_of([source])).texts(css(".ranges")) == ["20–500 Hz, 1 kHz"]
}

test "a source that counts nowhere is pointed out" {
  tab = open_with(Sheet { ..sheet_of([doubt(1, 0.05)]), frequencies: [10] })
  expect tab.is_visible("None of the frequencies")
}

test "removing a source takes its correlations too, and can be undone and redone" {
  tab = open_tab("/")
  expect tab.is_disabled("Undo")
  tab.click("Remove Standing waves")
  expect tab.is_visible("Removed Standing waves and its correlations.")
  expect tab.is_visible("Budget at 20 kHz") and figures(tab)[11] == "0.14"
  tab.click("Undo")
  expect figures(tab)[11] == "0.17" and tab.is_disabled("Undo")
  tab.press("ctrl+shift+z")
  expect figures(tab)[11] == "0.14"
  tab.reload()
  expect figures(tab)[11] == "0.14"
}

test "a change ends the trial" {
  tab = open_tab("/")
  try_source(tab, "Reference microphone")
  tab.click("Remove Voltage ratio")
  expect tab.value("Cut, in percent") == "0"
}

test "two tabs keep each other's changes, and neither can undo the other's" {
  (first, second) = (open_tab("/"), open_tab("/"))
  first.click("Remove Temperature")
  second.click("Remove Voltage ratio")
  expect first.count(css(".strip")) == 7 and second.count(css(".strip")) == 7
  expect first.is_disabled("Undo")
}

test "a saved budget that breaks a rule isn't used" {
  tab = open_with(sheet_of([doubt(1, 1), doubt(2, 1), doubt(3, 1)], [pair(1, 2, 1), pair(1, 3, 1)]))
  expect tab.texts(css("h1")) == [example.half_inch().title]
  expect tab.has_text(css(".alert"), "couldn't be read")
}

test "a double click removes one source, and not the next one too" {
  tab = open_tab("/")
  tab.double_click("Remove Temperature")
  expect tab.count(css(".strip")) == 8
}

test "a refused change leaves the budget, what's saved and the history as they were" {
  (editor, field, text): (Str, Str, Str) = each(
    ("Edit Temperature", "#name", "Static pressure"),
    ("Edit Leakage at the vent", "#to-0", "50.01"),
    ("Edit correlations", "#second-0", "Temperature"),
    ("Target and frequencies", "#frequency-list", " "),
  )
  tab = open_tab("/")
  tab.click("Remove Voltage ratio")
  tab.click("Undo")
  (stored, before) = (tab.stored(:local, "budget"), tab.texts(css(".panels")))
  tab.click(editor)
  tab.type(css(field), text)
  tab.click("Save")
  expect complaint(tab) != ""
  tab.click("Cancel")
  expect stored is not none and tab.stored(:local, "budget") == stored
  expect tab.texts(css(".panels")) == before
  expect tab.is_disabled("Undo") and not tab.is_disabled("Redo")
}

test "a new budget replaces a saved one that couldn't be read, of which a copy is kept" {
  tab = open_with(sheet_of([doubt(1, 1), doubt(1, 1)]))
  unread = tab.stored(:local, "budget")
  expect tab.count(css(".alert.warning")) == 1
  tab.click("New")
  tab.click("An empty budget")
  expect tab.count(css(".alert.warning")) == 0 and tab.stored(:local, "budget.unread") == unread
}

test "a form that was opened earlier doesn't take back another tab's change" {
  (first, second) = (open_tab("/"), open_tab("/"))
  first.click("Target and frequencies")
  first.type("Title", "Type 40")
  second.click("Target and frequencies")
  second.type("Coverage factor k", "3")
  second.click("Save")
  first.click("Save")
  expect figures(second)[11] == "0.26"
  expect complaint(first).starts_with("Another tab has changed this")
  expect first.value("Title") == "Type 40"
}

// A change to one field. Each form edits one part of the budget.
data Entry { form: Text, field: Text, text: Text }

const entries = [
  Entry { form: "Target and frequencies", field: "#target", text: "0.3" },
  Entry { form: "Target and frequencies", field: "#title", text: "Type 40" },
  Entry { form: "Target and frequencies", field: "#target", text: "0.2" },
  Entry { form: "Target and frequencies", field: "#coverage", text: "3" },
  Entry { form: "Target and frequencies", field: "#frequency-list", text: "1k 20k" },
  Entry { form: "Edit correlations", field: "#coefficient-0", text: "0.1" },
  Entry { form: "Edit correlations", field: "#coefficient-1", text: "0.3" },
  Entry { form: "Edit Source 1", field: "#size-0", text: "5" },
  Entry { form: "Edit Source 1", field: "#sensitivity", text: "0.1" },
  Entry { form: "Edit Source 2", field: "#size-0", text: "0.5" },
]

fn Entry.begin(self, tab: BrowserTab) {
  tab.click(@form)
  tab.type(css(@field), @text)
}

fn Entry.is_saved(self, tab: BrowserTab) -> Bool {
  tab.click(@form)
  text = tab.value(css(@field))
  tab.click("Cancel")
  text == @text
}

test "of two tabs' forms, both are saved, unless the later would undo the earlier" {
  set_time_limit(120s)

  // Each entry meets the next, which is in the same form or in another.
  i = each(0..entries.size)
  (slow, quick) = (entries[i], entries[(i + 1) % entries.size])
  first =
    open_with(sheet_of([doubt(1, 1), doubt(2, 1), doubt(3, 1)], [pair(1, 2, 0.5), pair(2, 3, 0.5)]))
  second = open_tab("/")
  slow.begin(first)
  quick.begin(second)
  second.click("Save")
  first.click("Save")
  clashes = slow.form == quick.form
  expect complaint(first).starts_with("Another tab") == clashes
  expect quick.is_saved(second) and slow.is_saved(second) != clashes
}

test "a source that another tab removed only comes back if the person insists, which can be undone" {
  (first, second) = (open_tab("/"), open_tab("/"))
  first.click("Edit Voltage ratio")
  second.click("Remove Voltage ratio")
  first.click("Save")
  first.click("Save")
  expect second.count(css(".strip")) == 8
  first.click("Save anyway")
  expect second.count(css(".strip")) == 9 and first.count(css("dialog")) == 0
  first.click("Undo")
  expect second.count(css(".strip")) == 8
}

fn warns_unsaved(tab: BrowserTab) -> Bool {
  tab.is_visible(
    "This budget isn't saved in this browser. Download it, or a reload will lose your changes."
  )
}

test "a warning stays for as long as changes can't be saved, and isn't printed" {
  tab = open_tab("/")
  tab.set_storage_full(true)
  expect not warns_unsaved(tab)
  tab.click("Remove Temperature")
  expect warns_unsaved(tab) and tab.count(css("[role=alert] button")) == 0
  tab.click("Report")
  expect warns_unsaved(tab)
  tab.set_printing(true)
  expect not warns_unsaved(tab) and tab.is_visible("Summary")
  tab.set_printing(false)
  for step in ["Workbench", "Remove Voltage ratio"] { tab.click(step) }
  expect json.decode<Sheet>(downloaded(tab, "The budget, to open later")).sources.size == 7
  tab.set_storage_full(false)
  expect warns_unsaved(tab)
  tab.click("Remove Static pressure")
  expect not warns_unsaved(tab)
  tab.reload()
  expect tab.count(css(".strip")) == 6 and not warns_unsaved(tab)
}

test "undoing back to the example ends the warning, if nothing had been saved" {
  tab = open_tab("/")
  tab.set_storage_full(true)
  for (step, warns) in [("Remove Temperature", true), ("Undo", false), ("Redo", true)] {
    tab.click(step)
    expect warns_unsaved(tab) == warns
  }
}

test "undoing doesn't end the warning if the saved budget was replaced while the tab was frozen" {
  tab = open_tab("/")
  tab.set_storage_full(true)
  tab.click("Remove Temperature")
  tab.store(:local, "budget", json.encode(example.empty()), is_heard: false)
  tab.click("Undo")
  expect warns_unsaved(tab)
}

test "the warning is in view from the foot of the page, where sources are removed" {
  tab = open_tab("/")
  tab.resize(each(390, 1_280), 600)
  tab.set_storage_full(true)
  tab.click("Remove Repeated readings")
  expect warns_unsaved(tab) and tab.bounding_box(css("h1")).y < -600.0
  expect 0.0 <= tab.bounding_box(css(".unsaved")).y < 20.0
}

// There are few titles, so that the tabs and the history often come back to the saved one.
type Title = a | b | c
type Step = rename(Title) | undo | redo | fill_or_free | saved_elsewhere(Title) | reload

fn titled(title: Title) -> Text { json.encode(Sheet { ..example.empty(), title: title.name }) }

test "whatever is done, the warning shows exactly when the budget shown isn't the saved one" (
  steps: [Step; 6],
) {
  set_time_limit(120s)
  tab = open_blank_tab()
  tab.store(:local, "budget", titled(:a))
  tab.visit("/")
  var is_full = true
  tab.set_storage_full(is_full)
  for step in [Step.rename(:b)] + steps[..] {
    match step {
      :rename(title) => {
        tab.click("Target and frequencies")
        tab.type("Title", title.name)
        tab.click("Save")
      }
      :undo => if tab.is_enabled("Undo") { tab.click("Undo") }
      :redo => if tab.is_enabled("Redo") { tab.click("Redo") }
      :fill_or_free => {
        is_full = not is_full
        tab.set_storage_full(is_full)
      }
      :saved_elsewhere(title) => tab.store(:local, "budget", titled(title))
      :reload => tab.reload()
    }

    kept = json.decode<Sheet>(tab.stored(:local, "budget") else panic("a budget was saved"))
    expect warns_unsaved(tab) == (tab.texts(css("h1")) != [kept.title])
  }
}

test "a tab whose save failed can't undo another tab's change either" {
  (first, second) = (open_tab("/"), open_tab("/"))
  first.set_storage_full(true)
  first.click("Remove Temperature")
  first.set_storage_full(false)
  second.click("Remove Standing waves")
  for (step, sources) in [("Remove Voltage ratio", 7), ("Undo", 8), ("Undo", 9), ("Redo", 8)] {
    first.click(step)
    expect warns_unsaved(first) and first.count(css(".strip")) == sources
    expect second.is_visible("Remove Temperature")
      and not second.is_visible("Remove Standing waves")
  }
}
