// How the page fits a window, with a mouse and with touch.
import test_tabs { BrowserTab, css, wait }
import ../helpers/boxes { expect_apart, is_within, window_of }
import ../helpers/page { Screen, open_page, records, slide_to }

with test_tabs

// How many of the boxes are on each row, from the top.
fn rows(tab: BrowserTab, selector: Str) -> List<Int> {
  var counts = List<Int>(), bottom = -F64.infinity()
  for box in tab.bounding_boxes(css(selector)).sorted_by(it => it.y.to_int_clamped()) {
    if box.y + box.height / 2.0 > bottom {
      counts.push(0)
      bottom = box.y + box.height
    }

    counts[counts.size - 1] += 1
  }

  counts
}

fn room_height(tab: BrowserTab) -> F64 { tab.bounding_box(css("canvas")).height }

const header_parts = "h1, header button, header .records div"

fn expect_two_rows(tab: BrowserTab) {
  expect rows(tab, header_parts) == [7, 4]
  expect rows(tab, "h1, header .ghost") == [7]
    and rows(tab, "header .records div, .odd-jobs") == [4]
  expect_apart(tab, header_parts)
  expect not tab.overflows_horizontally(css("html"))
}

test "on an upright phone, the header has two rows, and leaves the room its height" {
  set_time_limit(2m)
  (width, height, least) = each((390, 800, 400.0), (375, 667, 267.0), (360, 700, 300.0))
  tab = open_page(frame_rate: 20, screen: :with_touch, size: (width, height))
  expect_two_rows(tab)
  expect room_height(tab) >= least
}

test "it still has two with long records in feet and inches, during a round" {
  set_time_limit(2m)
  tab = open_page(frame_rate: 20, screen: :with_touch)
  tab.store(:local, "score", `{"done":[],"standout":3330,"skate":10650}`)
  tab.tap("Feet and inches")
  tab.tap("Odd jobs")
  expect records(tab) == [`10' 11"`, `34' 11"`, "None"] and tab.is_visible("Quit")
  expect_two_rows(tab)
}

test "on a phone that's on its side, the controls have one row, inside the window" {
  set_time_limit(2m)
  (width, height, least) = each((844, 390, 200.0), (800, 360, 170.0))
  tab = open_page(frame_rate: 20, screen: :with_touch, size: (width, height))
  expect rows(tab, ".controls > *") == [8] and room_height(tab) >= least
  expect is_within(tab.bounding_box("Release"), window_of(width, height))
}

// No button is less tall than this on a touch screen.
fn expect_tall(tab: BrowserTab, selector: Str, least: F64) {
  boxes = tab.bounding_boxes(css(selector))
  expect not boxes.is_empty() and boxes.all(box => box.height >= least)
}

// A button's icon and words are centered, so the words are at least as far from one side as the
// icon is from the other.
fn expect_clear_labels(tab: BrowserTab) {
  icons = tab.bounding_boxes(css("header button > :first-child, .controls button > :first-child"))
  for i, button in tab.bounding_boxes(css("header button, .controls button")) {
    expect is_within(icons[i], button) and icons[i].x - button.x >= 3.0
  }
}

test "at any size, a touch screen has no more rows than a mouse, and at least as much room" {
  set_time_limit(10m)
  (mouse, touch) =
    (open_page(frame_rate: 12), open_page(frame_rate: 20, screen: :with_touch, browser: "phone"))
  is_in_round = each(false, true)
  for tab in [mouse, touch] {
    tab.store(:local, "score", `{"done":[],"standout":3330,"skate":10650}`)
    tab.store(:local, "rounds", `{"done":[],"standout":0,"skate":0,"round":199900}`)
    if is_in_round {
      for key in ["u", "j"] { tab.press(key) }
    }
  }

  // The style sheet has one layout for windows under 480 pixels high, and one for the rest.
  for (height, control_height) in [(440, 38.875), (800, 46.375)] {
    for width in 320..=1280 by 16 {
      for tab in [mouse, touch] { tab.resize(width, height) }
      expect room_height(touch) >= room_height(mouse)
      for parts in [header_parts, ".controls > *"] {
        expect rows(touch, parts).size <= rows(mouse, parts).size
      }

      expect not touch.overflows_horizontally(css("html"))
      expect_clear_labels(touch)
      expect_tall(touch, "header button", 44.0)
      expect_tall(touch, ".controls button", control_height)
    }
  }
}

test "on a touch screen, a message's button and a dialog's are tall enough for a finger too" {
  set_time_limit(2m)
  tab = open_page(frame_rate: 20, screen: :with_touch)
  slide_to(tab, 2400)
  expect_tall(tab, ".toast button", 27.4)
  tab.tap("How to play")
  wait(300ms)
  expect_tall(tab, "dialog footer button", 44.0)
}

test "the room and the controls fit a phone, either way round" {
  tab = open_page(frame_rate: 12)
  (width, height) = each((360, 700), (844, 390))
  tab.resize(width, height)
  release = tab.bounding_box("Release")
  expect release.y + release.height <= F64(height) and not tab.overflows_horizontally(css("html"))
  expect tab.bounding_box(css("canvas")).height > 200.0
}

test "How to play fits a phone, explains the round, and lists its key" {
  tab = open_page(frame_rate: 20, screen: each(Screen.all))
  tab.resize(390, 800)
  tab.click("How to play")
  wait(300ms)
  dialog = tab.bounding_box(css("dialog"))
  for box in tab.bounding_boxes(css("dialog h2, dialog footer")) {
    expect dialog.y <= box.y and box.y + box.height <= dialog.y + dialog.height
  }

  for words in ["a round of six jobs", "A fold costs 5 seconds", "Odd jobs or quit"] {
    expect tab.has_text(css("dialog"), words)
  }
}
