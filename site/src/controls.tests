import random
import test_tabs { BrowserTab, becomes_true, css, wait }
import ./helpers/page { feats_done, figure, hold_button, open_page, threshold }
import ./helpers/picture { is_yellow_at }

with test_tabs

test "a tap moves the blade by 5 cm, with the mouse or the keyboard" {
  tab = open_page(frame_rate: 12)
  tab.click("Feed out")
  wait(1s)
  expect figure(tab, "outside") == 650
  tab.press_in("Wind in", "enter")
  wait(1s)
  expect figure(tab, "outside") == 600
}

test "the right mouse button doesn't feed" {
  tab = open_page(frame_rate: 20)
  tab.right_click("Feed out")
  wait(1s)
  expect figure(tab, "outside") == 600
}

test "holding feeds half a meter a second, and the marks add up in every frame" {
  tab = open_page(frame_rate: 12)
  always(
    () => figure(tab, "outside") + figure(tab, "wound") == 5000,
    () => hold_button(tab, "Feed out", 2s),
  )
  expect 1550 < figure(tab, "outside") < 1650
  hold_button(tab, "Wind in", 4s)
  expect (figure(tab, "outside"), figure(tab, "wound")) == (0, 5000)
}

test "fed far enough the blade folds, and wound back it pops straight" {
  set_time_limit(2m)
  tab = open_page(frame_rate: 12)
  hold_button(tab, "Feed out", 3.6s)
  wait(1s)
  expect threshold(tab) == "Straightens under 25"
  expect not is_yellow_at(tab, 2.25, 1.07)
  hold_button(tab, "Wind in", 2.6s)
  expect threshold(tab) == "Straightens under 25"
  hold_button(tab, "Wind in", 1.5s)
  wait(1s)
  expect threshold(tab) == "Folds over 580"
}

test "turning over shows the blade's white back, and lowers the limit" {
  tab = open_page(frame_rate: 12)
  tab.click("Turn over")
  wait(500ms)
  expect threshold(tab) == "Folds over 180" and not is_yellow_at(tab, 2.25, 1.07)
  tab.click("Turn over")
  wait(500ms)
  expect threshold(tab) == "Folds over 580" and is_yellow_at(tab, 2.25, 1.07)
}

test "an interrupted hold stops feeding" {
  tab = open_page(frame_rate: 12)
  tab.finger_down("Feed out", 20.0, 20.0)
  wait(500ms)
  if each(true, false) {
    tab.cancel_touch()
  } else {
    tab.hide()
    tab.show()
  }

  wait(2s)
  expect 800 < figure(tab, "outside") < 900
}

test "a bounce folds a long blade, but not a short one" {
  tab = open_page(frame_rate: 12)
  always(
    () => threshold(tab).starts_with("Folds"),
    () => {
      tab.click("Bounce")
      wait(2s)
      hold_button(tab, "Feed out", 2.5s)
    },
  )
  tab.click("Bounce")
  wait(3s)
  expect threshold(tab) == "Straightens under 25"
  expect feats_done(tab) == ["Bounce it off"]
}

test "the slider tilts the blade" {
  tab = open_page(frame_rate: 12)
  tab.type("Tilt", "-30")
  wait(2s)

  // This is 0.655 m from the balance point at 30° down. Tilting up would move the camera.
  expect tab.is_visible("Tilt -30°") and is_yellow_at(tab, 2.167, 0.75)
}

test "releasing the lock whips the blade home, unless it's locked again on the way" {
  tab = open_page(frame_rate: 12)
  hold_button(tab, "Feed out", 2s)
  tab.click("Release")
  wait(200ms)
  tab.click("Lock")
  wait(100ms)
  caught_at = figure(tab, "outside")
  wait(1s)
  expect 500 < caught_at < 1500 and figure(tab, "outside") == caught_at
  tab.click("Release")
  wait(1s)
  expect figure(tab, "outside") == 0 and tab.is_visible("Release")
}

test "the case skates away on its hook, and can be fetched back" {
  tab = open_page(frame_rate: 12)
  tab.click("Hook on")
  wait(2s)

  // The hand is 2.68 m across from the table's leg and 1.04 m above it, and the mouth is 11 cm on.
  expect 2745 < figure(tab, "outside") < 2785
  expect tab.has_text(css(".hint"), "Hooked on the table's leg")
  tab.click("Release")
  wait(2s)
  expect figure(tab, "outside") == 0
  tab.click("Fetch it")
  expect tab.is_visible("Hook on")
}

test "after unhooking, a release leaves the case in the hand" {
  tab = open_page(frame_rate: 12)
  tab.click("Hook on")
  wait(each(300ms, 2s))
  tab.click("Unhook")
  tab.click("Release")
  wait(1.5s)
  expect figure(tab, "outside") == 0 and tab.is_visible("Hook on")
}

test "waggling carries the kink away, so the blade stands out from the mouth again" {
  tab = open_page(frame_rate: 12)
  hold_button(tab, "Feed out", 3.5s)

  // A shaken blade sways, so this looks over a few heights, 14 cm in front of the mouth.
  heights = [1.04, 1.06, 1.08, 1.1]
  wait(1s)
  expect not heights.any(y => is_yellow_at(tab, 1.85, y))
  tab.click("Waggle")

  // Much later, the kink has gone so far that this overlong blade folds at the mouth again.
  wait(1.2s)
  expect heights.any(y => is_yellow_at(tab, 1.85, y))
  expect tab.is_visible("Walk the kink: done!")
}

test "Waggle leaves a blade standing that Bounce folds, and then it's Waggle that walks the kink" {
  set_time_limit(2m)
  tab = open_page(frame_rate: 12)
  by_key = each(false, true)
  hold_button(tab, "Feed out", 2.4s)
  if by_key { tab.press("g") } else { tab.click("Waggle") }
  always(() => threshold(tab).starts_with("Folds"), () => wait(2.5s))
  expect feats_done(tab) == []

  if by_key { tab.press("b") } else { tab.click("Bounce") }
  wait(3s)
  expect feats_done(tab) == ["Bounce it off"]

  if by_key { tab.press("g") } else { tab.click("Waggle") }
  wait(2.5s)
  expect feats_done(tab) == ["Walk the kink", "Bounce it off"]
}

test "no button mends a fold just by being pressed" {
  set_time_limit(2m)
  tab = open_page(frame_rate: 12)
  hold_button(tab, "Feed out", 3.6s)
  wait(1s)
  for label in [
    "Bounce", "Waggle", "Release", "Lock", "Hook on", "Unhook", "Wind in", "Feed out", "Turn over",
  ] {
    tab.click(label)
    expect threshold(tab).starts_with("Straightens") and figure(tab, "outside") > 2300
  }
}

test "a tap that the hook held back isn't carried out after unhooking" {
  tab = open_page(frame_rate: 12)
  tab.click("Hook on")
  wait(2s)
  tab.click("Wind in")
  tab.key_down("left")
  wait(1.2s)
  tab.key_up("left")
  wait(1s)
  tab.click("Unhook")
  wait(3s)
  expect figure(tab, "outside") > 3700
}

test "Lock stops a case that's skating" {
  tab = open_page(frame_rate: 12)
  tab.click("Hook on")
  wait(2s)
  tab.click("Release")
  wait(200ms)
  tab.click("Lock")
  wait(3s)
  expect figure(tab, "outside") > 2000
}

table ReelControl | direction: Int {
  d_key           | 1
  a_key           | -1
  feed_button     | 1
  wind_button     | -1
}

fn ReelControl.set_down(self, tab: BrowserTab, is_down: Bool) {
  match (self, is_down) {
    (:d_key, true) => tab.key_down("d")
    (:d_key, false) => tab.key_up("d")
    (:a_key, true) => tab.key_down("a")
    (:a_key, false) => tab.key_up("a")
    (:feed_button, true) => tab.finger_down("Feed out", 20.0, 20.0, finger: 1)
    (:feed_button, false) => tab.finger_up(finger: 1)
    (:wind_button, true) => tab.finger_down("Wind in", 20.0, 20.0, finger: 2)
    (:wind_button, false) => tab.finger_up(finger: 2)
  }
}

// Sees which way the blade goes, once it has had time to turn round and finish running on.
fn expect_sliding(tab: BrowserTab, direction: Int) {
  wait(750ms)
  before = figure(tab, "outside")
  wait(250ms)
  expect (figure(tab, "outside") - (before + 125 * direction).clamp(0, 5000)).abs() <= 10
}

test "the blade follows the latest key or button that's still down, unless it was released since" {
  set_time_limit(5m)
  tab = open_page(frame_rate: 12)
  var rng = random.new(each(1, 2, 3)), down = List<ReelControl>(), is_released = false
  for _ in 0..30 {
    if rng.below(8) == 0 and not is_released {
      tab.press("r")
      expect becomes_true(5s, () => figure(tab, "outside") == 0)
      is_released = true
    }

    control = ReelControl.all[rng.below(4)]
    control.set_down(tab, not down.has(control))
    if down.has(control) {
      down.retain(other => other != control)
    } else {
      down.push(control)
      is_released = false
    }

    expect_sliding(tab, if is_released { 0 } else { down.last()?.direction else 0 })
  }
}

test "a button stays down under a pointer as the focus leaves it, but not under Space" {
  set_time_limit(2m)
  tab = open_page(frame_rate: 12)
  by_finger = each(true, false)
  tab.focus("Feed out")
  if by_finger { tab.finger_down("Feed out", 20.0, 20.0) } else { tab.key_down("space") }
  expect_sliding(tab, 1)
  tab.click("Wind in")
  expect_sliding(tab, if by_finger { 1 } else { 0 })
}

test "a button that's held by Space or Enter stays down as the other is tapped" {
  tab = open_page(frame_rate: 12)
  (held, tapped) = each(("space", "enter"), ("enter", "space"))
  tab.focus("Feed out")
  tab.key_down(held)
  tab.press(tapped)
  expect_sliding(tab, 1)
  tab.key_up(held)
  expect_sliding(tab, 0)
}

test "a button that's let go behind a dialog stops feeding" {
  set_time_limit(2m)
  tab = open_page(frame_rate: 12)
  by_finger = each(true, false)
  tab.hover("Feed out")
  if by_finger { tab.finger_down("Feed out", 20.0, 20.0) } else { tab.pointer_down() }
  expect_sliding(tab, 1)
  tab.press_in("How to play", "enter")
  if by_finger { tab.finger_up() } else { tab.pointer_up() }
  expect_sliding(tab, 0)
}
