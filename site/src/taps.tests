import test_tabs { BrowserTab, css, wait }
import ./playing { feats_done, figure, open_phone, threshold }

with test_tabs

fn tap_with_second_finger(tab: BrowserTab, button: Str) {
  tab.finger_down(button, 12.0, 12.0, finger: 2)
  tab.finger_up(finger: 2)
}

test "a tap on Release sends off a case that another finger is dragging" {
  set_time_limit(2m)
  tab = open_phone()
  tab.tap("Hook on")
  wait(3s)
  tab.finger_down(css("canvas"), 100.0, 150.0)
  tab.finger_move(css("canvas"), 80.0, 150.0)
  wait(1s)
  tap_with_second_finger(tab, "Release")
  wait(3s)
  expect tab.is_visible("Fetch it") and figure(tab, "outside") == 0
  tab.finger_up()
  expect feats_done(tab) == ["Go skating"]
}

test "Turn over answers once to a second finger, a first, the mouse and Enter" {
  tab = open_phone()
  tab.finger_down("Feed out", 20.0, 20.0)
  tap_with_second_finger(tab, "Turn over")
  expect threshold(tab) == "Folds over 180"
  tab.finger_up()
  tab.tap("Turn over")
  expect threshold(tab) == "Folds over 580"
  tab.click("Turn over")
  expect threshold(tab) == "Folds over 180"
  tab.press_in("Turn over", "enter")
  expect threshold(tab) == "Folds over 580"
}
