// The room changes size under a pointer that's holding something, during a round.
import test_tabs { css, wait }
import ./errands { Player }
import ./playing { figure, hold_key, open_phone, threshold }

with test_tabs

// The clock is running, and a long blade is standing.
fn second_job(width: Int, height: Int, case_height: F64, mark: Int) -> Player {
  var player = Player { tab: open_phone(width: width, height: height) }
  player.tab.press("j")
  player.boop_the_cat()
  player.slide_to(600)
  player.move_to(1.6, case_height)
  player.slide_to(mark)
  wait(3s)
  expect player.heading().starts_with("Job 2 of 6")
  player
}

test "turning the phone, or a bar that slides in, doesn't move a held case or cost a penalty" {
  set_time_limit(3m)
  player = second_job(390, 800, 1.2, 1900)
  tab = copy player.tab
  tab.finger_down(css("canvas"), 100.0, 150.0)
  wait(2s)
  load = figure(tab, "load")
  (width, height) = each((844, 390), (390, 744))
  tab.resize(width, height)
  always(() => (figure(tab, "load") - load).abs() <= 3, () => wait(2s))
  expect threshold(tab) == "Folds over 580" and player.tenths()[1] == 0
}

test "tilting down costs no penalty at a width where it can make the room shorter" {
  set_time_limit(3m)
  player = second_job(874, 402, 1.4, 1870)
  tab = copy player.tab
  tab.finger_down(css("canvas"), 120.0, 140.0)
  for _ in 0..8 {
    hold_key(tab, "s", 50ms)
    wait(450ms)
  }

  wait(2s)
  expect tab.is_visible("Tilt -16°")
  expect threshold(tab) == "Folds over 580" and player.tenths()[1] == 0
}
