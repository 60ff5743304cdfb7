// Changing the budget, and undoing that.
import test_tabs { css, open_tab }
import ./helpers { complaint, figures }

with test_tabs

test "removing a source takes its correlations too, and can be undone and redone" {
  tab = open_tab("/")
  expect tab.is_disabled("Undo")
  tab.click("Remove Standing waves")
  expect tab.is_visible("Removed Standing waves and its correlations.")
  expect tab.is_visible("Budget at 20 kHz") and figures(tab)[11] == "0.14"
  tab.click("Undo")
  expect figures(tab)[11] == "0.17" and tab.is_disabled("Undo")
  tab.press("ctrl+shift+z")
  expect figures(tab)[11] == "0.14"
  tab.reload()
  expect figures(tab)[11] == "0.14"
}

test "two tabs keep each other's changes, and neither can undo the other's" {
  (first, second) = (open_tab("/"), open_tab("/"))
  first.click("Remove Temperature")
  second.click("Remove Voltage ratio")
  expect first.count(css(".strip")) == 7 and second.count(css(".strip")) == 7
  expect first.is_disabled("Undo")
}

test "a refused change leaves the budget, what's saved and the history as they were" {
  (editor, field, text): (Str, Str, Str) = each(
    ("Edit Temperature", "#name", "Static pressure"),
    ("Edit Leakage at the vent", "#to-0", "50.01"),
    ("Edit correlations", "#second-0", "Temperature"),
    ("Target and frequencies", "#frequency-list", " "),
  )
  tab = open_tab("/")
  tab.click("Remove Voltage ratio")
  tab.click("Undo")
  (stored, before) = (tab.stored(:local, "budget"), tab.texts(css(".panels")))
  tab.click(editor)
  tab.type(css(field), text)
  tab.click("Save")
  expect complaint(tab) != ""
  tab.click("Cancel")
  expect stored is not none and tab.stored(:local, "budget") == stored
  expect tab.texts(css(".panels")) == before
  expect tab.is_disabled("Undo") and not tab.is_disabled("Redo")
}
