// Best standout and Beat the limit, played on the page.
import test_tabs { BrowserTab, becomes_true, css, wait }
import ../helpers/page {
  feats_done, figure, hold_and_pause, hold_key, open_page, records, slide_to, threshold,
}

with test_tabs

test "there's no standout until the player feeds one, and then it's as far as the blade stood" {
  set_time_limit(2m)
  tab = open_page(frame_rate: 12)
  wait(3s)
  expect records(tab) == ["0.00 m", "0.00 m", "None"]
  tab.key_down("d")
  expect becomes_true(6s, () => threshold(tab).starts_with("Straightens"))
  expect "2.17 m" <= records(tab)[0] <= "2.19 m"
  expect feats_done(tab) == ["Find the limit"]
}

test "a blade that hangs from the ceiling isn't standing out, even as it's swung up" {
  set_time_limit(2m)
  tab = open_page(frame_rate: 20)
  hold_key(tab, "up", 2s)
  tab.type("Tilt", "-80")
  wait(2s)
  slide_to(tab, 2560)
  wait(2s)
  expect threshold(tab).starts_with("Folds") and feats_done(tab) == []
  tab.type("Tilt", "0")
  wait(2s)
  expect records(tab)[0] == "0.00 m" and not feats_done(tab).has("Beat the limit")
}

test "starting low and tilting up beats the limit" {
  set_time_limit(2m)
  tab = open_page(frame_rate: 20)
  hold_key(tab, "down", 1s)
  tab.type("Tilt", "60")
  wait(2s)
  slide_to(tab, 2600)
  expect feats_done(tab) == ["Beat the limit"]
  expect "2.59 m" <= records(tab)[0] <= "2.61 m"
}

fn wait_for_mark(tab: BrowserTab, mark: Int) {
  expect becomes_true(5s, () => figure(tab, "outside") >= mark)
}

test "a blade that's fed out as it falls stands no further than a still one" {
  set_time_limit(2m)
  tab = open_page(frame_rate: 20)
  hold_key(tab, "up", 1.7s)
  wait(2s)
  tab.key_down("d")
  if each(true, false) {
    wait_for_mark(tab, 1800)
    tab.point_at(css("canvas"), 100.0, 130.0)
    tab.pointer_down()
    wait_for_mark(tab, 2000)
    for frame in 1..=24 {
      tab.point_at(css("canvas"), 100.0, 130.0 + 450.0 * F64(frame * frame) / 576.0)
      wait(50ms)
    }

    tab.pointer_up()
  } else {
    wait_for_mark(tab, 2050)
    hold_key(tab, "down", 2s)
  }

  wait(1s)
  expect "2.00 m" <= records(tab)[0] <= "2.18 m" and not feats_done(tab).has("Beat the limit")
}

test "a level blade counts up to where it snaps, even in a hand that trembles" {
  set_time_limit(5m)
  tab = open_page(frame_rate: 20)

  // On a phone, the camera has to pull back as the blade comes out.
  (is_trembling, width) = each((false, 1280), (true, 1280), (true, 390))
  tab.resize(width, 800)
  wait(1s)
  tab.point_at(css("canvas"), 100.0, 130.0)
  if is_trembling { tab.pointer_down() }
  tab.key_down("d")
  for frame in 1..=100 {
    tab.point_at(css("canvas"), 100.0, 130.0 + F64(frame % 2))
    wait(50ms)
  }

  expect records(tab)[0] == "2.18 m"
}

test "a blade that's tilted up counts up to where it snaps" {
  set_time_limit(2m)
  tab = open_page(frame_rate: 20)
  hold_and_pause(tab, "down", 1s)
  hold_key(tab, "w", 1.35s)
  wait(2s)
  hold_key(tab, "d", 5s)
  expect tab.is_visible("Tilt 54°") and records(tab)[0] == "2.66 m"
  expect feats_done(tab).has("Beat the limit")
}
