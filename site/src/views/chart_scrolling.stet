// Measures and scrolls the chart that spectrum.stet draws, whose bars are the tabs of #frequencies.
import page { Rect }
import ../selection
import ../state

// So many bars always fit in a window this wide, by the widths that spectrum.css adds up. A test
// checks that they do.
pub const bars_that_fit = 16
pub const wide_window_em = 48

// Keeps the chosen bar in view, and counts those that aren't. Call `recount` when the chart
// scrolls.
pub helper watch() {
  pub var hidden = Hidden {}

  pub fn recount() { @hidden = count_hidden() }

  task keep_chosen_in_view {
    restart on state.budget.frequencies, selection.current.frequency

    await next_draw()
    loop {
      scroll_to_chosen()
      recount()

      // A phone's window changes its height whenever the page is scrolled.
      width = Window.size().0
      while Window.size().0 == width { await Window.wait_for(["resize"]) }
    }
  }
}

// How many bars are cut off or out of view at each end of the chart.
pub data Hidden { lower: Int = 0, higher: Int = 0 }

// Such a chart isn't measured, which lets most tests run without Chromium.
fn surely_fits() -> Bool {
  state.budget.frequencies.size <= bars_that_fit
    and Window.matches_media("(min-width: {wide_window_em}em)")
}

// The part of the chart that's in view, and the first of its bars, which are all as wide. It's none
// if there's nothing to scroll.
fn measure() -> (Rect, Rect)? {
  if surely_fits() { return none }
  (try page.rect("#frequencies"), try page.rect("#frequencies [role=tab]"))
}

fn count_hidden() -> Hidden {
  (frame, first) = measure() else return Hidden {}
  lefts = List.filled_by(state.budget.frequencies.size, i => first.x + F64(i) * first.width)

  // A browser scrolls by whole pixels.
  Hidden {
    lower: lefts.count(it => it < frame.x - 0.5),
    higher: lefts.count(it => it + first.width > frame.x + frame.width + 0.5),
  }
}

// Scrolls the chart alone, since moving the page could hide a warning at its top.
fn scroll_by(pixels: F64) {
  (frame, first) = measure() else return
  left = (frame.x - first.x + pixels).round().to_int() else panic("a position is finite")
  Window.scroll("frequencies", left, 0)
}

fn scroll_to_chosen() {
  (frame, _) = measure() else return
  chosen = page.rect("#frequencies [aria-selected=true]") else return
  (before, after) = (chosen.x - frame.x, frame.x + frame.width - chosen.x - chosen.width)
  if before < 0.0 or after < 0.0 { scroll_by((before - after) / 2.0) }
}

// `direction` is −1 for the lower frequencies, and 1 for the higher.
pub fn scroll_a_page(direction: F64) {
  (frame, first) = measure() else return
  scroll_by(direction * (frame.width - first.width))
}
