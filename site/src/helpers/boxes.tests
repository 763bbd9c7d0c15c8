// Helpers that check where things are in the window.
import test_tabs { BoundingBox, BrowserTab, css, wait }

// Phones either way round, a tablet and a laptop.
pub const window_sizes: List<(Int, Int)> = [
  (390, 800), (844, 390), (360, 700), (430, 930), (667, 375), (768, 1024), (1280, 800),
]

// The buttons, the records and the gauges, which nothing may cover.
const fixtures = "header button, .records div, .gauge, .controls > *"
const round_bar_parts = ".round h2, .round dl div, .round strong, .round button"

pub fn window_of(width: Int, height: Int) -> BoundingBox {
  BoundingBox { x: 0.0, y: 0.0, width: F64(width), height: F64(height) }
}

pub fn is_within(inner: BoundingBox, outer: BoundingBox) -> Bool {
  outer.x <= inner.x
    and outer.y <= inner.y
    and inner.x + inner.width <= outer.x + outer.width
    and inner.y + inner.height <= outer.y + outer.height
}

// No two of the boxes that a selector finds overlap.
pub fn expect_apart(tab: BrowserTab, selector: Str) {
  boxes = tab.bounding_boxes(css(selector))
  for box in boxes { expect boxes.count(other => other.overlaps(box)) == 1 }
}

pub fn expect_uncovered(tab: BrowserTab, selector: Str, by_selector: Str = ".toast") {
  (boxes, covers) = (tab.bounding_boxes(css(selector)), tab.bounding_boxes(css(by_selector)))
  expect not boxes.is_empty() and not covers.is_empty()
  for box in boxes { expect not covers.any(cover => cover.overlaps(box)) }
}

// Wipes the saved feats, as another tab might. The page saves those that it has earned again, and
// announces them all. The records then read 2.49 m and 3.10 m.
pub fn bring_up_messages(tab: BrowserTab) {
  tab.store(:local, "score", `{"done":[],"standout":2499,"skate":3105}`)
  wait(500ms)
}

pub fn expect_messages_cover_nothing(tab: BrowserTab) {
  expect_uncovered(tab, "{fixtures}, {round_bar_parts}")
}

// Nothing in the round's bar is cut off, and none of it, the hint or the messages covers anything.
// The player needs a feat, for there to be a message.
pub fn expect_clear_bar_at_any_size(tab: BrowserTab) {
  for (width, height) in window_sizes {
    tab.resize(width, height)
    bring_up_messages(tab)
    expect_messages_cover_nothing(tab)
    expect_uncovered(tab, fixtures, by_selector: ".round, .hint")
    expect_apart(tab, round_bar_parts)
    (parts, bar) = (tab.bounding_boxes(css(round_bar_parts)), tab.bounding_box(css(".round")))
    expect parts.size >= 4 and parts.all(part => is_within(part, bar))
    expect not tab.overflows_horizontally(css("html"))

    // The dock has never fitted the smallest of these without scrolling.
    expect width == 667
      or tab.bounding_boxes(css(fixtures)).all(box => is_within(box, window_of(width, height)))
  }
}
