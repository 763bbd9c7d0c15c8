import test_tabs { css, wait }
import ./playing { figure, is_yellow_at, open_room, pixel_of, point_at }

with test_tabs

test "the case follows a drag, and stays where it's left" {
  tab = open_room()
  point_at(tab, 1.6, 1.15)
  tab.pointer_down()
  point_at(tab, 1.9, 0.75)
  tab.pointer_up()
  point_at(tab, 3.0, 1.4)
  wait(2s)
  expect is_yellow_at(tab, 2.08, 0.675) and not is_yellow_at(tab, 2.08, 1.075)
  expect figure(tab, "outside") == 600
}

test "a second finger doesn't steal the case, and a canceled touch lets go of it" {
  tab = open_room()
  (high, low) = (pixel_of(tab, 1.3, 0.8), pixel_of(tab, 1.3, 0.4))
  tab.finger_down(css("canvas"), 600.0, 500.0)
  tab.finger_down(css("canvas"), high.x, high.y, finger: 2)
  tab.finger_move(css("canvas"), low.x, low.y, finger: 2)
  tab.cancel_touch()
  wait(1s)
  expect is_yellow_at(tab, 1.78, 1.075)
  tab.finger_down(css("canvas"), high.x, high.y)
  tab.finger_move(css("canvas"), low.x, low.y)
  wait(2s)
  expect is_yellow_at(tab, 1.78, 0.675)
}

test "the wheel tilts the case, up to a point" {
  tab = open_room()
  tab.scroll_by(css("canvas"), 0.0, -200.0)
  expect tab.is_visible("Tilt 10°")
  tab.scroll_by(css("canvas"), 0.0, 9000.0)
  expect tab.is_visible("Tilt -80°")
}
