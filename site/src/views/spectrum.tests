// What the chart does when its bars don't all fit. These need layout, and so run in Chromium.
import test_tabs { BoundingBox, BrowserTab, css, open_blank_tab }

with test_tabs

fn open_at(width: Int) -> BrowserTab {
  tab = open_blank_tab()
  tab.resize(width, 800)
  tab.visit("/")
  tab
}

// How many bars are cut off or hidden at the left, and at the right.
fn out_of_view(tab: BrowserTab, boxes: [BoundingBox]) -> (Int, Int) {
  frame = tab.bounding_box(css("#frequencies"))
  (
    boxes.count(it => it.x < frame.x - 0.5),
    boxes.count(it => it.x + it.width > frame.x + frame.width + 0.5),
  )
}

fn expect_chosen_in_view(tab: BrowserTab) {
  expect out_of_view(tab, tab.bounding_boxes(css(".chart [aria-selected=true]"))) == (0, 0)
}

// Checks that the signs count just the bars that are out of view, and returns those counts.
fn expect_signs(tab: BrowserTab) -> (Int, Int) {
  (lower, higher) = out_of_view(tab, tab.bounding_boxes(css(".chart [role=tab]")))
  var signs = List<Text>()
  if lower > 0 {
    signs.push(lower.with_noun("lower frequency", "lower frequencies"))
  }

  if higher > 0 {
    signs.push(higher.with_noun("higher frequency", "higher frequencies"))
  }

  expect tab.texts(css(".more button")) == signs
  (lower, higher)
}

test "with third octaves, the chosen bar is in view, and any that aren't have a sign" {
  width = each(390, 960, 1_280)
  tab = open_at(width)
  for step in ["Target and frequencies", "Third octaves", "Save"] { tab.click(step) }
  for _ in 0..2 {
    expect tab.texts(css(".chart [aria-selected=true] .tick")) == ["20k"]
    expect_chosen_in_view(tab)
    expect (expect_signs(tab) == (0, 0)) == (width == 1_280)
    tab.reload()
  }
}
