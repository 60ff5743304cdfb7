// What a form does when another tab has changed the budget since it opened.
import test_tabs { BrowserTab, css, open_tab }
import ../helpers { choose_method, complaint, figures, open_with, with_95 }
import ../rules/samples { doubt, pair, draft_of }

with test_tabs

test "a form that was opened earlier doesn't take back another tab's change" {
  (first, second) = (open_tab("/"), open_tab("/"))
  first.click("Target and frequencies")
  first.type("Title", "Type 40")
  second.click("Target and frequencies")
  second.type("Coverage factor k", "3")
  second.click("Save")
  first.click("Save")
  expect figures(second)[11] == "0.26"
  expect complaint(first).starts_with("Another tab has changed this")
  expect first.value("Title") == "Type 40"
}

test "a form that was opened earlier neither undoes another tab's choice nor gets round it" {
  (first, second, third) = (open_tab("/"), open_tab("/"), open_tab("/"))
  first.click("Target and frequencies")
  third.click("Edit Temperature")
  third.type("Degrees of freedom", "10")
  choose_method(second, with_95)
  first.click("Save")
  third.click("Save")
  expect complaint(first).starts_with("Another tab has changed this")
  expect complaint(third).starts_with("With 95%, Temperature can't")
  expect figures(second)[7] == "0.077"
}

// A change to one field. Each form edits one part of the budget.
data Entry { form: Text, field: Text, text: Text }

const entries = [
  Entry { form: "Target and frequencies", field: "#target", text: "0.3" },
  Entry { form: "Target and frequencies", field: "#title", text: "Type 40" },
  Entry { form: "Target and frequencies", field: "#target", text: "0.2" },
  Entry { form: "Target and frequencies", field: "#coverage", text: "3" },
  Entry { form: "Target and frequencies", field: "#frequency-list", text: "1k 20k" },
  Entry { form: "Edit correlations", field: "#coefficient-0", text: "0.1" },
  Entry { form: "Edit correlations", field: "#coefficient-1", text: "0.3" },
  Entry { form: "Edit Source 1", field: "#size-0", text: "5" },
  Entry { form: "Edit Source 1", field: "#sensitivity", text: "0.1" },
  Entry { form: "Edit Source 2", field: "#size-0", text: "0.5" },
]

fn Entry.begin(self, tab: BrowserTab) {
  tab.click(@form)
  tab.type(css(@field), @text)
}

fn Entry.is_saved(self, tab: BrowserTab) -> Bool {
  tab.click(@form)
  text = tab.value(css(@field))
  tab.click("Cancel")
  text == @text
}

test "of two tabs' forms, both are saved, unless the later would undo the earlier" {
  set_time_limit(120s)

  // Each entry meets the next, which is in the same form or in another.
  i = each(0..entries.size)
  (slow, quick) = (entries[i], entries[(i + 1) % entries.size])
  first =
    open_with(draft_of([doubt(1, 1), doubt(2, 1), doubt(3, 1)], [pair(1, 2, 0.5), pair(2, 3, 0.5)]))
  second = open_tab("/")
  slow.begin(first)
  quick.begin(second)
  second.click("Save")
  first.click("Save")
  clashes = slow.form == quick.form
  expect complaint(first).starts_with("Another tab") == clashes
  expect quick.is_saved(second) and slow.is_saved(second) != clashes
}

test "a source that another tab removed only comes back if the person insists, which can be undone" {
  (first, second) = (open_tab("/"), open_tab("/"))
  first.click("Edit Voltage ratio")
  second.click("Remove Voltage ratio")
  first.click("Save")
  first.click("Save")
  expect second.count(css(".strip")) == 8
  first.click("Save anyway")
  expect second.count(css(".strip")) == 9 and first.count(css("dialog")) == 0
  first.click("Undo")
  expect second.count(css(".strip")) == 8
}
