// What does and doesn't set Best standout and Best skate, played on the page.
import test_tabs { BrowserTab, becomes_true, css, wait }
import ./helpers/page { feats_done, figure, hold_key, open_page, records }

with test_tabs

fn hold_and_pause(tab: BrowserTab, key: Str, time: Duration) {
  hold_key(tab, key, time)
  wait(1s)
}

fn wait_for_mark(tab: BrowserTab, mark: Int) {
  expect becomes_true(5s, () => figure(tab, "outside") >= mark)
}

test "a blade that's fed out as it falls stands no further than a still one" {
  set_time_limit(2m)
  tab = open_page(frame_rate: 20)
  hold_key(tab, "up", 1.7s)
  wait(2s)
  tab.key_down("d")
  if each(true, false) {
    wait_for_mark(tab, 1800)
    tab.point_at(css("canvas"), 100.0, 130.0)
    tab.pointer_down()
    wait_for_mark(tab, 2000)
    for frame in 1..=24 {
      tab.point_at(css("canvas"), 100.0, 130.0 + 450.0 * F64(frame * frame) / 576.0)
      wait(50ms)
    }

    tab.pointer_up()
  } else {
    wait_for_mark(tab, 2050)
    hold_key(tab, "down", 2s)
  }

  wait(1s)
  expect "2.00 m" <= records(tab)[0] <= "2.18 m" and not feats_done(tab).has("Beat the limit")
}

test "a level blade counts up to where it snaps, even in a hand that trembles" {
  set_time_limit(5m)
  tab = open_page(frame_rate: 20)

  // On a phone, the camera has to pull back as the blade comes out.
  (is_trembling, width) = each((false, 1280), (true, 1280), (true, 390))
  tab.resize(width, 800)
  wait(1s)
  tab.point_at(css("canvas"), 100.0, 130.0)
  if is_trembling { tab.pointer_down() }
  tab.key_down("d")
  for frame in 1..=100 {
    tab.point_at(css("canvas"), 100.0, 130.0 + F64(frame % 2))
    wait(50ms)
  }

  expect records(tab)[0] == "2.18 m"
}

test "a blade that's tilted up counts up to where it snaps" {
  set_time_limit(2m)
  tab = open_page(frame_rate: 20)
  hold_and_pause(tab, "down", 1s)
  hold_key(tab, "w", 1.35s)
  wait(2s)
  hold_key(tab, "d", 5s)
  expect tab.is_visible("Tilt 54°") and records(tab)[0] == "2.66 m"
  expect feats_done(tab).has("Beat the limit")
}

test "a case that swings from the table's edge hasn't skated" {
  set_time_limit(2m)
  tab = open_page(frame_rate: 20)
  hold_and_pause(tab, "down", 350ms)
  hold_and_pause(tab, "right", 2s)
  tab.press("h")
  wait(2s)
  hold_and_pause(tab, "down", 150ms)
  hold_and_pause(tab, "right", 250ms)
  tab.press("r")
  wait(300ms)
  tab.press("r")
  wait(20s)
  expect 480 < figure(tab, "outside") < 560 and tab.is_visible("Fetch it")
  expect records(tab)[1] == "0.00 m" and not feats_done(tab).has("Go skating")
}

test "a case that runs along the floor has skated" {
  set_time_limit(2m)
  tab = open_page(frame_rate: 20)
  tab.press("h")
  wait(2s)
  tab.press("r")
  wait(5s)
  expect "3.80 m" <= records(tab)[1] <= "4.31 m" and feats_done(tab) == ["Go skating"]
}
