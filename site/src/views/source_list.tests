import test_tabs { css, open_tab }
import ../helpers { open_with }
import ../rules/budget { Draft }
import ../rules/samples { band, doubt, draft_of }

with test_tabs

test "the list shows each source's ranges, and where it counts" {
  tab = open_tab("/")
  expect tab.texts(css(".ranges"))[5] == "20–49 Hz, 50–99 Hz, 100–200 Hz"
  expect tab.count(css(".strip.tone-5 .counted")) == 3
    and tab.count(css(".strip.tone-6 .counted")) == 5
}

test "ranges are listed in rising order, whatever order they were entered in" {
  source = Source { ..doubt(1, 1), bands: [band(1_000, 1_000, 1), band(20, 500, 1)] }
  expect open_with(draft_of([source])).texts(css(".ranges")) == ["20–500 Hz, 1 kHz"]
}

test "a source that counts nowhere is pointed out" {
  tab = open_with(Draft { ..draft_of([doubt(1, 0.05)]), frequencies: [10] })
  expect tab.is_visible("None of the frequencies")
}

test "a double click removes one source, and not the next one too" {
  tab = open_tab("/")
  tab.double_click("Remove Temperature")
  expect tab.count(css(".strip")) == 8
}
