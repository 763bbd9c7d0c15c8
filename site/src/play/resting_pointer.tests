// A pointer that's down and still, away from the picture's edges or at one of them.
import test_tabs { BrowserTab, css, wait }
import ../helpers/page { figure, hold_key, open_page, records }
import ../helpers/picture { pixel_of }
import ../vector { Vector }

with test_tabs

// Puts a finger down, drags it at a steady speed, and keeps it there.
fn drag(tab: BrowserTab, from: Vector, to: Vector, time: Duration) {
  tab.finger_down(css("canvas"), from.x, from.y)
  frames = time.ms() / 50
  for frame in 1..=frames {
    place = from.toward(to, F64(frame) / F64(frames))
    tab.finger_move(css("canvas"), place.x, place.y)
    wait(50ms)
  }
}

fn feed_with_second_finger(tab: BrowserTab, time: Duration) {
  tab.finger_down("Feed out", 20.0, 20.0, finger: 2)
  wait(time)
  tab.finger_up(finger: 2)
}

// The blade that it takes to hook on, which tells where the case is.
fn marks_to_hook_on(tab: BrowserTab) -> Int {
  tab.press("h")
  wait(4s)
  figure(tab, "outside")
}

// 11 cm of the way to the table's leg is inside the case.
fn expect_hooked_from(tab: BrowserTab, x: F64) {
  meters = Vector(x, 1.08).distance_to(Vector(4.28, 0.04)) - 0.11
  expect F64(marks_to_hook_on(tab)).is_near(1000.0 * meters, 25.0)
}

// It's this until the camera pulls back.
fn pixels_to_a_meter(tab: BrowserTab) -> F64 {
  pixel_of(tab, 1.0, 0.0).x - pixel_of(tab, 0.0, 0.0).x
}

test "the case stays under a resting thumb, as another taps Feed out" {
  set_time_limit(3m)
  tab = open_page(frame_rate: 20, screen: :with_touch)
  (end, time) = each((250.0, 0s), (230.0, 500ms))
  drag(tab, Vector(195.0, 250.0), Vector(195.0, end), time)
  for _ in 0..20 {
    feed_with_second_finger(tab, 0s)
    wait(400ms)
  }

  wait(3s)
  expect figure(tab, "outside") == 1600 and records(tab)[0] == "1.60 m"
}

test "the case doesn't slide back from a resting thumb once Feed out is let go" {
  set_time_limit(3m)
  tab = open_page(frame_rate: 20, screen: :with_touch)
  tab.finger_down(css("canvas"), 100.0, 150.0)
  feed_with_second_finger(tab, 2.6s)
  wait(10s)
  expect records(tab)[0] == "1.90 m"
  tab.finger_up()
  expect (marks_to_hook_on(tab) - 2759).abs() <= 25
}

// Whatever moves the blade, the camera or the case itself, other than the pointer that's resting.
type Event =
  | nothing
  | feed_and_wind
  | tilt
  | pull_by_hooking
  | quit_round
  | resize
  | arrow_key
  | start_over
  | skate_and_fetch

// Makes it happen, and returns how far along the room that should leave a case that was at `x`.
fn Event.happen(self, tab: BrowserTab, x: F64) -> F64 {
  match self {
    :nothing => {}
    :feed_and_wind => for key in ["d", "a"] { hold_key(tab, key, 2s) }
    :tilt => {
      hold_key(tab, "d", 1s)
      for key in ["w", "s"] { hold_key(tab, key, 1s) }
    }
    :pull_by_hooking => {
      _ = marks_to_hook_on(tab)
      tab.press("h")
    }
    :quit_round => {
      tab.press("j")
      wait(200ms)
      tab.press("j")
    }
    :resize => tab.resize(360, 800)
    :arrow_key => {
      hold_key(tab, "left", 500ms)
      return x - 0.45
    }
    :start_over => {
      tab.press_in("Start over", "enter")
      return 1.6
    }
    :skate_and_fetch => {
      _ = marks_to_hook_on(tab)
      tab.press("r")
      wait(3s)
      expect tab.is_visible("Fetch it")
      tab.press("h")
      return 1.6
    }
  }

  x
}

test "whatever else happens, a pointer that rests away from the edges doesn't move the case" {
  set_time_limit(3m)
  (event, by_finger) = (each(Event.all), each(false, true))
  tab = open_page(frame_rate: 10, screen: :with_touch)

  // The finger never moves. The mouse drags the case far enough that the camera has to follow.
  var x = 1.6
  if by_finger {
    tab.finger_down(css("canvas"), 100.0, 300.0)
  } else {
    tab.point_at(css("canvas"), 150.0, 300.0)
    tab.pointer_down()
    tab.point_at(css("canvas"), 290.0, 300.0)
    x += 140.0 / pixels_to_a_meter(tab)
  }

  wait(1s)
  x = event.happen(tab, x)
  wait(2s)

  // Nor does the case jump when the drag goes on.
  if not by_finger { tab.point_at(css("canvas"), 288.0, 300.0) }
  expect_hooked_from(tab, x)
}

test "a case that's dragged to the right edge goes on to the wall, which pushes its blade in" {
  set_time_limit(2m)
  tab = open_page(frame_rate: 20, screen: :with_touch)
  drag(tab, Vector(100.0, 250.0), Vector(380.0, 250.0), 2s)
  wait(4s)
  expect figure(tab, "outside") == 0
}

test "a case that's dragged to the left edge goes on to the wall" {
  set_time_limit(2m)
  tab = open_page(frame_rate: 20, screen: :with_touch)
  drag(tab, Vector(300.0, 250.0), Vector(10.0, 250.0), 2s)
  wait(2s)

  // The picture now begins at the wall, and this is the red of the case's back, 2 cm from that.
  color = tab.color_at(css("canvas"), 4.0, pixel_of(tab, 0.02, 1.155).y)
  expect color.r > 180 and color.g < 100 and figure(tab, "outside") == 600
}

test "a hook that's pulled to the edge draws out the whole tape" {
  set_time_limit(2m)
  tab = open_page(frame_rate: 20, screen: :with_touch)
  hook = pixel_of(tab, 2.31, 1.077)
  drag(tab, hook, Vector(380.0, hook.y), 2s)
  wait(5s)
  expect figure(tab, "outside") == 5000
}

test "a case that's dragged to the top edge goes on to the ceiling" {
  set_time_limit(2m)
  tab = open_page(frame_rate: 20, screen: :with_touch)
  drag(tab, Vector(150.0, 170.0), Vector(150.0, 10.0), 1s)
  wait(2s)
  tab.finger_up()

  // It's 3.8 m from the ceiling to the table's leg, and 3.3 m from as high as the drag alone goes.
  expect marks_to_hook_on(tab) > 3600
}

// Lifts the finger once the case has had time to go on, and expects it to be `x` along the room.
fn expect_case_at(tab: BrowserTab, x: F64) {
  wait(2s)
  tab.finger_up()
  expect_hooked_from(tab, x)
}

test "a pointer at an edge takes the case no further in a round or a feed, or if it only came down" {
  set_time_limit(2m)
  tab = open_page(frame_rate: 20, screen: :with_touch)
  (start, key) = each((330.0, "j"), (330.0, "d"), (380.0, ""))
  if key != "" { tab.key_down(key) }
  drag(tab, Vector(start, 300.0), Vector(380.0, 300.0), 50ms)
  expect_case_at(tab, 1.6 + (380.0 - start) / pixels_to_a_meter(tab))
}

test "the case stops going on once the pointer leaves the edge, or the edge leaves the pointer" {
  set_time_limit(2m)
  tab = open_page(frame_rate: 20, screen: :with_touch)
  scale = pixels_to_a_meter(tab)
  drag(tab, Vector(330.0, 300.0), Vector(370.0, 300.0), 50ms)

  // 10 pixels into the edge, it goes a meter a second.
  wait(450ms)
  if each(true, false) {
    tab.finger_move(css("canvas"), 330.0, 300.0)
    expect_case_at(tab, 2.1)
  } else {
    tab.resize(600, 800)
    expect_case_at(tab, 2.1 + 40.0 / scale)
  }
}

test "a hook that's pulled to the edge doesn't take the case from a finger that's resting" {
  set_time_limit(2m)
  tab = open_page(frame_rate: 20, screen: :with_touch)
  hook = pixel_of(tab, 2.31, 1.077)
  tab.finger_down(css("canvas"), 100.0, 300.0, finger: 2)
  drag(tab, hook, Vector(380.0, hook.y), 500ms)
  wait(500ms)
  tab.finger_move(css("canvas"), 300.0, hook.y)
  wait(1s)
  expect figure(tab, "outside") > 1500
  expect_case_at(tab, 1.6)
}

test "an edge takes the case on at the same speed in slow motion" {
  set_time_limit(2m)
  tab = open_page(frame_rate: 20, screen: :with_touch)
  is_slow = each(false, true)
  if is_slow { tab.press("z") }
  tab.finger_down(css("canvas"), 330.0, 300.0)
  tab.finger_move(css("canvas"), 370.0, 300.0)
  wait(1s)
  tab.finger_up()
  if is_slow { tab.press("z") }
  wait(1s)
  expect (marks_to_hook_on(tab) - 1695).abs() <= 25
}

test "the picture's bottom isn't an edge" {
  set_time_limit(2m)
  tab = open_page(frame_rate: 20, screen: :with_touch)
  tab.finger_down(css("canvas"), 150.0, 380.0)
  tab.finger_move(css("canvas"), 150.0, 430.0)
  wait(each(3s, 100ms))
  tab.finger_up()
  expect (marks_to_hook_on(tab) - 2680).abs() <= 25
}

test "a drag past a wall has to come back as far, unless an edge or a key has had the case since" {
  set_time_limit(2m)
  tab = open_page(frame_rate: 20)
  meter = pixels_to_a_meter(tab)

  // The case starts 1.6 m from the wall, and stops 2 cm short of it. Pixel 10 is in an edge.
  (turn, has_key, x) = each((400.0, false, 0.5), (10.0, false, 1.0), (400.0, true, 1.47))
  tab.point_at(css("canvas"), turn + 2.1 * meter, 500.0)
  tab.pointer_down()
  tab.point_at(css("canvas"), turn, 500.0)
  wait(2s)
  if has_key { hold_key(tab, "right", 500ms) }
  tab.point_at(css("canvas"), turn + meter, 500.0)
  wait(2s)
  expect_hooked_from(tab, x)
}
