// How the page fits a touch screen.
import test_tabs { BoundingBox, BrowserTab, css, wait }
import ./errands { Player, is_within }
import ./playing { open_phone, records }

with test_tabs

// How many of the boxes are on each row, from the top.
fn rows(tab: BrowserTab, selector: Str) -> List<Int> {
  var counts = List<Int>(), bottom = -F64.infinity()
  for box in tab.bounding_boxes(css(selector)).sorted_by(it => it.y.to_int_clamped()) {
    if box.y + box.height / 2.0 > bottom {
      counts.push(0)
      bottom = box.y + box.height
    }

    counts[counts.size - 1] += 1
  }

  counts
}

fn room_height(tab: BrowserTab) -> F64 { tab.bounding_box(css("canvas")).height }

fn window_of(width: Int, height: Int) -> BoundingBox {
  BoundingBox { x: 0.0, y: 0.0, width: F64(width), height: F64(height) }
}

const header_parts = "h1, header button, header .records div"

fn expect_two_rows(tab: BrowserTab) {
  expect rows(tab, header_parts) == [7, 4]
  expect rows(tab, "h1, header .ghost") == [7]
    and rows(tab, "header .records div, .odd-jobs") == [4]
  parts = tab.bounding_boxes(css(header_parts))
  for part in parts { expect parts.count(other => other.overlaps(part)) == 1 }
  expect not tab.overflows_horizontally(css("html"))
}

test "on an upright phone, the header has two rows, and leaves the room its height" {
  set_time_limit(2m)
  (width, height, least) = each((390, 800, 400.0), (375, 667, 267.0), (360, 700, 300.0))
  tab = open_phone(width: width, height: height)
  expect_two_rows(tab)
  expect room_height(tab) >= least
}

test "it still has two with long records in feet and inches, during a round" {
  set_time_limit(2m)
  tab = open_phone()
  tab.store(:local, "score", `{"done":[],"standout":3330,"skate":10650}`)
  tab.tap("Feet and inches")
  tab.tap("Odd jobs")
  expect records(tab) == [`10' 11"`, `34' 11"`, "None"] and tab.is_visible("Quit")
  expect_two_rows(tab)
}

test "on a phone that's on its side, the controls have one row, inside the window" {
  set_time_limit(2m)
  (width, height, least) = each((844, 390, 200.0), (800, 360, 170.0))
  tab = open_phone(width: width, height: height)
  expect rows(tab, ".controls > *") == [8] and room_height(tab) >= least
  expect is_within(tab.bounding_box("Release"), window_of(width, height))
}

test "on a phone that's on its side, three messages cover nothing, in a round or out of one" {
  set_time_limit(3m)
  player = Player { tab: open_phone(width: 844, height: 390) }
  tab = copy player.tab
  player.slide_to(2400)
  player.slide_to(400)
  player.turn_over()
  player.slide_to(1500)
  for (width, height) in [(844, 390), (800, 360), (667, 375)] {
    tab.resize(width, height)
    for button in ["Odd jobs", "Quit"] {
      // The page saves its three feats again, and announces them all.
      tab.store(:local, "score", `{"done":[],"standout":2499,"skate":3105}`)
      wait(500ms)
      messages = tab.bounding_boxes(css(".toast"))
      expect messages.size == 3
      fixtures = "header button, .records div, .gauge, .controls > *, .round h2, .round dl div"
      for box in tab.bounding_boxes(css(fixtures)) {
        expect not messages.any(message => message.overlaps(box))
      }

      tab.tap(button)
    }
  }
}
