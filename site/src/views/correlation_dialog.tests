import test_tabs { BrowserTab, css }
import ../helpers { complaint, figures, open_with }
import ../rules/correlation { Correlation }
import ../rules/samples { doubt, pair, draft_of }

with test_tabs

fn open_editor(pairs: List<Correlation>) -> BrowserTab {
  tab = open_with(draft_of([doubt(1, 0.01), doubt(2, 0.02), doubt(3, 0.02)], pairs))
  tab.click("Edit correlations")
  tab
}

fn fill(tab: BrowserTab, number: Int, first: Int, second: Int, coefficient: Str) {
  tab.type("First source of pair {number}", "Source {first}")
  tab.type("Second source of pair {number}", "Source {second}")
  tab.type("Correlation of pair {number}", coefficient)
}

test "a set is entered whole, though it's impossible on the way" {
  tab = open_editor([])
  fill(tab, 1, 1, 2, "1")
  tab.click("Add a pair")
  fill(tab, 2, 1, 3, "1")
  expect complaint(tab).starts_with("These correlations are mathematically impossible.")
  tab.click("Add a pair")
  fill(tab, 3, 2, 3, "1")
  expect complaint(tab) == ""
  tab.click("Save")
  expect figures(tab) == ["0.10"]
  expect tab.texts(css(".correlation"))[2] == "Source 2 with Source 3 r = 1"
}

test "an impossible set is refused, and the nearest possible value is offered" {
  tab = open_editor([pair(1, 2, 0.9), pair(1, 3, 0.9), pair(2, 3, 0.9)])
  tab.type("Correlation of pair 3", "-0,5")
  tab.click("Save")
  expect complaint(tab).contains("Source 1, Source 2 and Source 3")
  expect tab.texts(css(".correlation b"))[2] == "r = 0.9"
  tab.click("Use it")
  expect tab.value("Correlation of pair 3") == "0.62" and complaint(tab) == ""
  tab.click("Save")
  expect tab.texts(css(".correlation b")) == ["r = 0.9", "r = 0.9", "r = 0.62"]
}

test "removing a pair is refused if the rest can't stand without it" {
  tab = open_editor([pair(1, 2, 0.9), pair(1, 3, 0.9), pair(2, 3, 0.9)])
  tab.click("Remove pair 3")
  tab.click("Save")
  expect complaint(tab).contains("impossible")
  tab.click("Cancel")
  expect tab.count(css(".correlation")) == 3
}

test "each slip in a pair is explained, and a blank row is left out" {
  tab = open_editor([pair(1, 2, 0.5)])
  tab.click("Add a pair")
  tab.click("Add a pair")
  fill(tab, 2, 2, 1, "0.1")
  expect complaint(tab) == "Source 1 and Source 2 have two correlations. Keep one."
  fill(tab, 2, 3, 3, "0.1")
  expect complaint(tab) == "Source 3 can't be correlated with itself."
  fill(tab, 2, 2, 3, "1.5")
  tab.click("Save")
  expect complaint(tab).contains("from −1 to 1") and tab.is_focused("Correlation of pair 2")
  tab.type("Correlation of pair 2", "-0.1")
  tab.click("Save")
  expect tab.texts(css(".correlation b")) == ["r = 0.5", "r = −0.1"]
}

test "a pair isn't saved if another tab has removed one of its sources" {
  tab = open_editor([])
  fill(tab, 1, 1, 2, "0.5")
  test_tabs.open_tab("/").click("Remove Source 2")
  tab.click("Save")
  expect complaint(tab) == "A correlation names a source that isn't in the budget."
  expect tab.count(css(".correlation")) == 0
}
