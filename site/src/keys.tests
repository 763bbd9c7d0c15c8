import test_tabs { wait }
import ./helpers/page { figure, hold_key, open_page, threshold }
import ./helpers/picture { is_yellow_at }

with test_tabs

test "a held key feeds until it's let go, even with Shift down by then" {
  tab = open_page(frame_rate: 12)
  tab.key_down("d")
  wait(1s)
  tab.key_down("shift")
  tab.key_up("d")
  wait(1s)
  expect 1050 < figure(tab, "outside") < 1150
}

test "letting go of the feed key doesn't lock a blade that has been released" {
  tab = open_page(frame_rate: 12)
  tab.key_down("d")
  tab.press("r")
  tab.key_repeat("d")
  tab.key_up("d")
  wait(1s)
  expect figure(tab, "outside") == 0
}

test "a key that repeats only turns the blade over once" {
  tab = open_page(frame_rate: 12)
  tab.key_down("t")
  tab.key_repeat("t")
  expect threshold(tab) == "Folds over 180"
}

test "the arrows move the case, unless the slider has them" {
  tab = open_page(frame_rate: 12)
  tab.key_down("right")
  wait(1s)
  tab.key_up("right")
  wait(1s)
  expect is_yellow_at(tab, 2.9, 1.075) or is_yellow_at(tab, 2.95, 1.075)
  expect not is_yellow_at(tab, 1.78, 1.075)
  tab.press_in("Tilt", "right")
  expect tab.is_visible("Tilt 5°")
}

test "keys do nothing behind the help" {
  tab = open_page(frame_rate: 12)
  tab.click("How to play")
  tab.press("t")
  tab.click("Back to the tape")
  expect threshold(tab) == "Folds over 580"
}

test "a mouse that wanders over the button doesn't stop its key" {
  tab = open_page(frame_rate: 12)
  tab.key_down("d")
  tab.hover("Feed out")
  tab.hover("Bounce")
  wait(1s)
  expect figure(tab, "outside") > 950
}

test "S and W tilt the case, Down lowers it, H hooks on and Z slows time" {
  tab = open_page(frame_rate: 12)
  for (key, tilt) in [("s", "-40"), ("w", "0")] {
    tab.key_down(key)
    wait(1s)
    tab.key_up(key)
    expect tab.value("Tilt") == tilt
  }

  tab.key_down("down")
  wait(500ms)
  tab.key_up("down")
  wait(1s)
  expect is_yellow_at(tab, 1.78, 0.625)
  tab.press("h")
  expect tab.is_visible("Unhook")
  tab.press("z")
  expect tab.attribute("Slow motion", "aria-pressed") == "true"
}

test "tapping A doesn't end a held D" {
  tab = open_page(frame_rate: 12)
  tab.key_down("d")
  wait(1s)
  tab.press("a")
  wait(1.5s)
  fed = figure(tab, "outside")
  wait(200ms)
  expect 1500 < fed < figure(tab, "outside")
}

test "a held D carries on even after A has wound the blade right in" {
  tab = open_page(frame_rate: 12)
  tab.key_down("d")
  hold_key(tab, "a", 2s)
  expect figure(tab, "outside") == 0
  wait(1s)
  expect 400 < figure(tab, "outside") < 500
}

test "clicking Feed out doesn't end a held D" {
  tab = open_page(frame_rate: 12)
  tab.key_down("d")
  tab.click("Feed out")
  wait(1s)
  expect figure(tab, "outside") > 1000
}

test "with D and A both down, a released blade stays released as either is let go" {
  set_time_limit(2m)
  tab = open_page(frame_rate: 12)
  tab.key_down("d")
  wait(1s)
  tab.key_down("a")
  tab.press("r")

  // The blade is either still on its way, or home already.
  wait(each(100ms, 1.5s))
  tab.key_up(each("a", "d"))
  wait(1.5s)
  expect figure(tab, "outside") == 0
}

test "leaving the window with D and A both down stops the blade, without turning it round" {
  set_time_limit(2m)
  tab = open_page(frame_rate: 12)
  (first, second, run_on) = each(("a", "d", 50), ("d", "a", -50))
  tab.key_down(first)
  tab.key_down(second)
  wait(500ms)
  left_at = figure(tab, "outside")
  tab.hide()
  tab.show()
  wait(1s)
  expect figure(tab, "outside") == left_at + run_on
}
