// The room changes size under a pointer that's holding something, during a round.
import test_tabs { BrowserTab, css, wait }
import ../helpers/page { figure, hold_key, open_page, slide_to, threshold }
import ../helpers/picture { pixel_of }
import ../helpers/player { Player }
import ../vector { Vector }

with test_tabs

// The clock is running, and a long blade is standing.
fn second_job(width: Int, height: Int, case_height: F64, mark: Int) -> Player {
  tab = open_page(frame_rate: 20, screen: :with_touch, size: (width, height))
  var player = Player { tab }
  tab.press("j")
  player.boop_the_cat()
  slide_to(tab, 600)
  player.move_to(1.6, case_height)
  slide_to(tab, mark)
  wait(3s)
  expect player.heading().starts_with("Job 2 of 6")
  player
}

test "turning the phone, or a bar that slides in, doesn't move a held case or cost a penalty" {
  set_time_limit(3m)
  player = second_job(390, 800, 1.2, 1900)
  tab = copy player.tab
  tab.finger_down(css("canvas"), 100.0, 150.0)
  wait(2s)
  load = figure(tab, "load")
  (width, height) = each((844, 390), (390, 744))
  tab.resize(width, height)
  always(() => (figure(tab, "load") - load).abs() <= 3, () => wait(2s))
  expect threshold(tab) == "Folds over 580" and player.tenths()[1] == 0
}

test "tilting down with a finger on the room costs no penalty, on a phone that's on its side" {
  set_time_limit(3m)
  player = second_job(874, 402, 1.4, 1870)
  tab = copy player.tab
  tab.finger_down(css("canvas"), 120.0, 140.0)
  for _ in 0..8 {
    hold_key(tab, "s", 50ms)
    wait(450ms)
  }

  wait(2s)
  expect tab.is_visible("Tilt -16°")
  expect threshold(tab) == "Folds over 580" and player.tenths()[1] == 0
}

// Moves a pointer that's down to a place in the window, wherever the canvas now is.
fn drag_to(tab: BrowserTab, by_finger: Bool, place: Vector) {
  box = tab.bounding_box(css("canvas"))
  (x, y) = (place.x - box.x, place.y - box.y)
  if by_finger { tab.finger_move(css("canvas"), x, y) } else { tab.point_at(css("canvas"), x, y) }
}

// Any move of the case or the hook shows in the load, and a pull shows in the marks.
fn expect_unmoved(tab: BrowserTab, steps: fn()) {
  (load, marks) = (figure(tab, "load"), figure(tab, "outside"))
  always(() => (figure(tab, "load") - load).abs() <= 2 and figure(tab, "outside") == marks, steps)
}

test "at any change of size, what a pointer holds stays put, and the drag carries on from there" {
  set_time_limit(5m)
  (holds_hook, by_finger) = (each(false, true), each(false, true))
  tab = open_page(frame_rate: 12)
  (start, box) =
    (pixel_of(tab, if holds_hook { 2.31 } else { 1.6 }, 1.077), tab.bounding_box(css("canvas")))
  tab.point_at(css("canvas"), start.x, start.y)
  if by_finger { tab.finger_down(css("canvas"), start.x, start.y) } else { tab.pointer_down() }
  tab.press("j")
  wait(2s)

  // These move the canvas's corner too. A finger's report of where it still is mustn't count.
  place = start + Vector(box.x, box.y)
  sizes = [(1280, 799), (1000, 800), (844, 390), (667, 375), (600, 900), (2600, 500), (1280, 800)]
  for (width, height) in sizes {
    expect_unmoved(tab, () => {
      tab.resize(width, height)
      wait(500ms)
      drag_to(tab, by_finger, place + Vector(0.01 * F64(width % 7), 0.0))
      wait(500ms)
    })
  }

  // The canvas shows 335 pixels to a meter, so either move parts the case and the hook by 20 cm.
  drag_to(tab, by_finger, place + Vector(if holds_hook { 67.0 } else { -67.0 }, 0.0))
  wait(1s)
  if not holds_hook {
    tab.press("h")
    wait(2s)
  }

  // From where it began, the case takes 2,765 mm to reach the table's leg.
  expect (figure(tab, "outside") - (if holds_hook { 790 } else { 2950 })).abs() <= 25
}
