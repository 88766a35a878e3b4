// Scrolling, and where things are in the window.
import test_tabs { BoundingBox, BrowserTab, css, wait }

// The wheel stops at either end of the page.
pub fn scroll(tab: BrowserTab, pixels: F64) {
  tab.scroll_by(css("html"), 0.0, pixels)
  wait(500ms)
}

pub fn scrolled(tab: BrowserTab) -> F64 { -tab.bounding_box(css("html")).y }

pub fn is_in_window(box: BoundingBox, window_height: Int) -> Bool {
  box.y >= 0.0 and box.y + box.height <= F64(window_height)
}

// Whether all of the target is in the window, with neither the meters nor the controls over it.
pub fn is_in_full_view(tab: BrowserTab, target: Str, window_height: Int) -> Bool {
  box = tab.bounding_box(target)
  covers = tab.bounding_boxes(css(".meters, .controls"))
  is_in_window(box, window_height) and not covers.any(cover => cover.overlaps(box))
}

// Boxes that only touch mustn't count as an overlap by a rounding.
pub fn shrunk(box: BoundingBox) -> BoundingBox {
  BoundingBox { x: box.x + 0.1, y: box.y + 0.1, width: box.width - 0.2, height: box.height - 0.2 }
}

// How far the controls are below the end of the first cycle, on Grand Avenue's chart.
pub fn clearance(tab: BrowserTab) -> F64 {
  chart = tab.bounding_box(css(".chart.main"))
  meters = tab.bounding_box(css(".meters"))
  expect chart.y >= meters.y + meters.height
  tab.bounding_box(css(".controls")).y - (chart.y + chart.height / 2.0)
}
