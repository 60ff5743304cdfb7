// What the chart does when its bars don't all fit. These need layout, and so run in Chromium.
import json
import test_tabs { BoundingBox, BrowserTab, css, open_blank_tab }
import ../rules/budget { Draft }
import ../rules/samples { band, doubt, draft_of }
import ../rules/source { Frequency, Hertz, Source }

with test_tabs

fn open_at(width: Int) -> BrowserTab {
  tab = open_blank_tab()
  tab.resize(width, 800)
  tab.visit("/")
  tab
}

// How many bars are cut off or hidden at the left, and at the right.
fn out_of_view(tab: BrowserTab, boxes: [BoundingBox]) -> (Int, Int) {
  frame = tab.bounding_box(css("#frequencies"))
  (
    boxes.count(it => it.x < frame.x - 0.5),
    boxes.count(it => it.x + it.width > frame.x + frame.width + 0.5),
  )
}

fn expect_chosen_in_view(tab: BrowserTab) {
  expect out_of_view(tab, tab.bounding_boxes(css(".chart [aria-selected=true]"))) == (0, 0)
}

// Checks that the signs count just the bars that are out of view, and returns those counts.
fn expect_signs(tab: BrowserTab) -> (Int, Int) {
  (lower, higher) = out_of_view(tab, tab.bounding_boxes(css(".chart [role=tab]")))
  var signs = List<Text>()
  if lower > 0 {
    signs.push(lower.with_noun("lower frequency", "lower frequencies"))
  }

  if higher > 0 {
    signs.push(higher.with_noun("higher frequency", "higher frequencies"))
  }

  expect tab.texts(css(".more button")) == signs
  (lower, higher)
}

test "with third octaves, the chosen bar is in view, and any that aren't have a sign" {
  set_time_limit(120s)
  width = each(390, 960, 1_280)
  tab = open_at(width)
  for step in ["Target and frequencies", "Third octaves", "Save"] { tab.click(step) }
  for _ in 0..2 {
    expect tab.texts(css(".chart [aria-selected=true] .tick")) == ["20k"]
    expect_chosen_in_view(tab)
    expect (expect_signs(tab) == (0, 0)) == (width == 1_280)
    tab.reload()
  }
}

// So many frequencies, of which the one at `worst` is chosen as the page opens.
fn sweep(count: Int, worst: Int) -> Draft {
  frequencies = List<Frequency>.filled_by(count, i => Hertz(100 * (i + 1)))
  peak = Source { ..doubt(2, 0), bands: [band(frequencies[worst], frequencies[worst], 0.1)] }
  Draft { ..draft_of([doubt(1, 0.01), peak]), frequencies }
}

test "at any width, the signs count the hidden bars, and lead to both ends" {
  set_time_limit(120s)
  (count, width) = (each(12, 16, 17, 60), each(320, 650, 768, 1_920))
  tab = open_at(width)
  for worst in [0, count / 2, count - 1] {
    tab.store(:local, "budget", json.encode(sweep(count, worst)))
    tab.reload()
    expect_chosen_in_view(tab)
    _ = expect_signs(tab)
  }

  while expect_signs(tab).0 > 0 { tab.click(css(".more .lower")) }
  while expect_signs(tab).1 > 0 { tab.click(css(".more .higher")) }
  for other_width in [1_920, 320] {
    tab.resize(other_width, 800)
    if other_width != width { expect_chosen_in_view(tab) }
    _ = expect_signs(tab)
  }
}

test "the most bars that go unmeasured all fit in the narrowest window in which they do" {
  tab = open_at(wide_window_em * 16)
  tab.store(:local, "budget", json.encode(sweep(bars_that_fit, 0)))
  tab.reload()
  expect tab.count(css(".tick")) == bars_that_fit and expect_signs(tab) == (0, 0)
}

test "the chosen bar comes back into view with the workbench, and whenever the frequencies change" {
  set_time_limit(120s)
  tab = open_at(390)
  tab.store(:local, "budget", json.encode(sweep(60, 30)))
  tab.reload()
  steps: List<List<Text>> = [
    ["Report", "Workbench"],
    ["Target and frequencies", "Third octaves", "Save"],
    ["Undo"],
    ["New", "The example", "Replace"],
    ["Undo"],
  ]
  for clicks in steps {
    for label in clicks { tab.click(label) }
    expect_chosen_in_view(tab)
    _ = expect_signs(tab)
    tab.scroll_by(css("#frequencies"), 5_000.0, 0.0)
    expect expect_signs(tab).1 == 0
  }
}

test "a printed chart has all of its bars" {
  tab = open_at(718)
  tab.store(:local, "budget", json.encode(sweep(60, 30)))
  tab.set_printing(true)
  expect expect_signs(tab) == (0, 0)
}
