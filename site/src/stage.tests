import test_tabs { css, wait }
import ./helpers/page { feats_done, figure, hold_button, open_page, slide_to }
import ./helpers/picture { is_yellow_at, pixel_of, point_at, pull_hook_to }

with test_tabs

test "the case follows a drag, and stays where it's left" {
  tab = open_page(frame_rate: 12)
  point_at(tab, 1.6, 1.15)
  tab.pointer_down()
  point_at(tab, 1.9, 0.75)
  tab.pointer_up()
  point_at(tab, 3.0, 1.4)
  wait(2s)
  expect is_yellow_at(tab, 2.08, 0.675) and not is_yellow_at(tab, 2.08, 1.075)
  expect figure(tab, "outside") == 600
}

test "a second finger doesn't steal the case, and a canceled touch lets go of it" {
  tab = open_page(frame_rate: 12)
  (high, low) = (pixel_of(tab, 1.3, 0.8), pixel_of(tab, 1.3, 0.4))
  tab.finger_down(css("canvas"), 600.0, 500.0)
  tab.finger_down(css("canvas"), high.x, high.y, finger: 2)
  tab.finger_move(css("canvas"), low.x, low.y, finger: 2)
  tab.cancel_touch()
  wait(1s)
  expect is_yellow_at(tab, 1.78, 1.075)
  tab.finger_down(css("canvas"), high.x, high.y)
  tab.finger_move(css("canvas"), low.x, low.y)
  wait(2s)
  expect is_yellow_at(tab, 1.78, 0.675)
}

test "the wheel tilts the case, up to a point" {
  tab = open_page(frame_rate: 12)
  tab.scroll_by(css("canvas"), 0.0, -200.0)
  expect tab.is_visible("Tilt 10°")
  tab.scroll_by(css("canvas"), 0.0, 9000.0)
  expect tab.is_visible("Tilt -80°")
}

test "pulling the hook draws out as much blade as the distance, and the lock keeps it" {
  tab = open_page(frame_rate: 12)
  pull_hook_to(tab, 3.21, 1.08)
  tab.pointer_up()
  wait(1s)

  // The hook ends 1.5 m from where the mouth was, and the arm gives 1 cm under the pull.
  expect 1485 <= figure(tab, "outside") <= 1495
}

test "a released blade waits for the fingers to let go" {
  tab = open_page(frame_rate: 12)
  hook = pixel_of(tab, 2.31, 1.077)
  tab.finger_down(css("canvas"), hook.x, hook.y)
  tab.press_in("Release", "enter")
  wait(1s)
  expect figure(tab, "outside") > 590
  tab.cancel_touch()
  wait(1s)
  expect figure(tab, "outside") == 0
}

test "a hook that's dropped by a ring holds there, and elsewhere it doesn't" {
  tab = open_page(frame_rate: 12)
  (x, button) = each((4.15, "Unhook"), (3.7, "Hook on"))
  pull_hook_to(tab, x, 0.8)
  tab.pointer_up()
  wait(500ms)
  expect tab.is_visible(button)
}

test "dragging a folded blade's case to the floor doesn't walk the kink, but shaking it does" {
  set_time_limit(2m)
  tab = open_page(frame_rate: 12)
  hold_button(tab, "Feed out", 3.4s)
  wait(1s)
  point_at(tab, 1.6, 1.15)
  tab.pointer_down()
  point_at(tab, 1.6, 0.1)
  wait(2s)
  point_at(tab, 1.6, 1.15)
  wait(2s)
  tab.pointer_up()
  expect feats_done(tab) == ["Find the limit"]

  point_at(tab, 1.6, 1.15)
  tab.pointer_down()
  for stroke in 1..=16 {
    point_at(tab, 1.6 + 0.15 * F64(stroke % 2), 1.15)
    wait(170ms)
  }

  tab.pointer_up()
  expect feats_done(tab) == ["Find the limit", "Walk the kink"]
}

test "however a feed began, a blade that's drawn out stays out once no button is down" {
  set_time_limit(3m)
  tab = open_page(frame_rate: 12)
  button = each("Feed out", "Wind in", "Start over")
  tab.click(button)

  // After starting over, the hook has to come out far enough to be taken.
  if button == "Start over" { wait(1.2s) }
  if each(true, false) {
    pull_hook_to(tab, 3.5, 1.08)
    tab.pointer_up()
  } else {
    tab.click("Hook on")
    wait(2s)
    tab.click("Unhook")
  }

  drawn_out = figure(tab, "outside")
  wait(2s)
  expect drawn_out > 1500 and (figure(tab, "outside") - drawn_out).abs() <= 1
}

test "the camera's moves for a round don't move a case that's held by a still pointer" {
  set_time_limit(2m)
  tab = open_page(frame_rate: 12)
  tab.resize(390, 800)
  wait(1s)

  // The camera pulls back for the cat. If the case followed, the load would swing.
  tab.point_at(css("canvas"), 60.0, 380.0)
  tab.pointer_down()
  wait(3s)
  load = figure(tab, "load")
  round_time = each(200ms, 2s)
  always(
    () => (figure(tab, "load") - load).abs() <= 3,
    () => {
      tab.press("j")
      wait(round_time)
      tab.press("j")
      wait(2s)
    },
  )
}

test "a drag can begin on the round's bar, and win a job" {
  set_time_limit(2m)
  tab = open_page(frame_rate: 20)
  slide_to(tab, 1550)
  tab.press("j")
  wait(1s)

  // The canvas shows 335 pixels to a meter, so this lowers the case by 38 cm.
  for step in 0..=16 {
    tab.point_at(css("canvas"), 100.0, 10.0 + 8.0 * F64(step))
    if step == 0 { tab.pointer_down() }
    wait(100ms)
  }

  wait(3s)
  expect tab.has_text(css(".round h2"), "Job 2 of 6")
}
