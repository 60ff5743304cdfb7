import json
import test_tabs { BrowserTab, css, open_tab }
import ./example
import ./helpers { downloaded, open_saved, set_title, warns_unsaved }
import ./rules/budget { Draft }

with test_tabs

test "a warning stays for as long as changes can't be saved, and isn't printed" {
  tab = open_tab("/")
  tab.set_storage_full(true)
  expect not warns_unsaved(tab)
  tab.click("Remove Temperature")
  expect warns_unsaved(tab) and tab.count(css("[role=alert] button")) == 0
  tab.click("Report")
  expect warns_unsaved(tab)
  tab.set_printing(true)
  expect not warns_unsaved(tab) and tab.is_visible("Summary")
  tab.set_printing(false)
  for step in ["Workbench", "Remove Voltage ratio"] { tab.click(step) }
  expect json.decode<Draft>(downloaded(tab, "The budget, to open later")).sources.size == 7
  tab.set_storage_full(false)
  expect warns_unsaved(tab)
  tab.click("Remove Static pressure")
  expect not warns_unsaved(tab)
  tab.reload()
  expect tab.count(css(".strip")) == 6 and not warns_unsaved(tab)
}

test "undoing back to the example ends the warning, if nothing had been saved" {
  tab = open_tab("/")
  tab.set_storage_full(true)
  for (step, warns) in [("Remove Temperature", true), ("Undo", false), ("Redo", true)] {
    tab.click(step)
    expect warns_unsaved(tab) == warns
  }
}

test "undoing doesn't end the warning if the saved budget was replaced while the tab was frozen" {
  tab = open_tab("/")
  tab.set_storage_full(true)
  tab.click("Remove Temperature")
  tab.store(:local, "budget", json.encode(example.empty()), is_heard: false)
  tab.click("Undo")
  expect warns_unsaved(tab)
}

test "the warning is in view from the foot of the page, where sources are removed" {
  tab = open_tab("/")
  tab.resize(each(390, 1_280), 600)
  tab.set_storage_full(true)
  tab.click("Remove Repeated readings")
  expect warns_unsaved(tab) and tab.bounding_box(css("h1")).y < -600.0
  expect 0.0 <= tab.bounding_box(css(".unsaved")).y < 20.0
}

// There are few titles, so that the tabs and the history often come back to the saved one.
type Title = a | b | c
type Step = rename(Title) | undo | redo | fill_or_free | saved_elsewhere(Title) | reload

fn click_if_enabled(tab: BrowserTab, button: Str) {
  if tab.is_enabled(button) { tab.click(button) }
}

fn titled(title: Title) -> Text { json.encode(Draft { ..example.empty(), title: title.name }) }

test "whatever is done, the warning shows exactly when the budget shown isn't the saved one" (
  steps: [Step; 6],
) {
  set_time_limit(120s)
  tab = open_saved(titled(:a))
  var is_full = true
  tab.set_storage_full(is_full)
  for step in [Step.rename(:b)] + steps[..] {
    match step {
      :rename(title) => set_title(tab, title.name)
      :undo => click_if_enabled(tab, css("[aria-label=Undo]"))
      :redo => click_if_enabled(tab, css("[aria-label=Redo]"))
      :fill_or_free => {
        is_full = not is_full
        tab.set_storage_full(is_full)
      }
      :saved_elsewhere(title) => tab.store(:local, "budget", titled(title))
      :reload => tab.reload()
    }

    kept = json.decode<Draft>(tab.stored(:local, "budget") else panic("a budget was saved"))
    expect warns_unsaved(tab) == (tab.texts(css("h1")) != [kept.title])
  }
}

test "a tab whose save failed can't undo another tab's change either" {
  (first, second) = (open_tab("/"), open_tab("/"))
  first.set_storage_full(true)
  first.click("Remove Temperature")
  first.set_storage_full(false)
  second.click("Remove Standing waves")
  for (step, sources) in [("Remove Voltage ratio", 7), ("Undo", 8), ("Undo", 9), ("Redo", 8)] {
    first.click(step)
    expect warns_unsaved(first) and first.count(css(".strip")) == sources
    expect second.is_visible("Remove Temperature")
      and not second.is_visible("Remove Standing waves")
  }
}
