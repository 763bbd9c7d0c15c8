// A pointer that's down and still, away from the picture's edges or at one of them.
import test_tabs { BrowserTab, css, wait }
import ./playing { figure, open_phone, pixel_of, records }
import ./vector { Vector }

with test_tabs

// Puts a finger down, drags it at a steady speed, and keeps it there.
fn drag(tab: BrowserTab, from: Vector, to: Vector, time: Duration) {
  tab.finger_down(css("canvas"), from.x, from.y)
  frames = time.ms() / 50
  for frame in 1..=frames {
    place = from.toward(to, F64(frame) / F64(frames))
    tab.finger_move(css("canvas"), place.x, place.y)
    wait(50ms)
  }
}

fn feed_with_second_finger(tab: BrowserTab, time: Duration) {
  tab.finger_down("Feed out", 20.0, 20.0, finger: 2)
  wait(time)
  tab.finger_up(finger: 2)
}

// The blade that it takes to hook on, which tells where the case is.
fn marks_to_hook_on(tab: BrowserTab) -> Int {
  tab.press("h")
  wait(4s)
  figure(tab, "outside")
}

test "the case stays under a resting thumb, as another taps Feed out" {
  set_time_limit(3m)
  tab = open_phone()
  (end, time) = each((250.0, 0s), (230.0, 500ms))
  drag(tab, Vector(195.0, 250.0), Vector(195.0, end), time)
  for _ in 0..20 {
    feed_with_second_finger(tab, 0s)
    wait(400ms)
  }

  wait(3s)
  expect figure(tab, "outside") == 1600 and records(tab)[0] == "1.60 m"
}

test "the case doesn't slide back from a resting thumb once Feed out is let go" {
  set_time_limit(3m)
  tab = open_phone()
  tab.finger_down(css("canvas"), 100.0, 150.0)
  feed_with_second_finger(tab, 2.6s)
  wait(10s)
  expect records(tab)[0] == "1.90 m"
  tab.finger_up()
  expect (marks_to_hook_on(tab) - 2759).abs() <= 25
}

test "a case that's dragged to the right edge goes on to the wall, which pushes its blade in" {
  set_time_limit(2m)
  tab = open_phone()
  drag(tab, Vector(100.0, 250.0), Vector(380.0, 250.0), 2s)
  wait(4s)
  expect figure(tab, "outside") == 0
}

test "a case that's dragged to the left edge goes on to the wall" {
  set_time_limit(2m)
  tab = open_phone()
  drag(tab, Vector(300.0, 250.0), Vector(10.0, 250.0), 2s)
  wait(2s)

  // The picture now begins at the wall, and this is the red of the case's back, 2 cm from that.
  color = tab.color_at(css("canvas"), 4.0, pixel_of(tab, 0.02, 1.155).y)
  expect color.r > 180 and color.g < 100 and figure(tab, "outside") == 600
}

test "a hook that's pulled to the edge draws out the whole tape" {
  set_time_limit(2m)
  tab = open_phone()
  hook = pixel_of(tab, 2.31, 1.077)
  drag(tab, hook, Vector(380.0, hook.y), 2s)
  wait(5s)
  expect figure(tab, "outside") == 5000
}
