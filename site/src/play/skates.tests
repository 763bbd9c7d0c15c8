// Best skate and Go skating, played on the page.
import test_tabs { css, wait }
import ../helpers/page { feats_done, figure, hint, hold_and_pause, open_page, records }

with test_tabs

test "a case that swings from the table's edge hasn't skated" {
  set_time_limit(2m)
  tab = open_page(frame_rate: 20)
  hold_and_pause(tab, "down", 350ms)
  hold_and_pause(tab, "right", 2s)
  tab.press("h")
  wait(2s)
  hold_and_pause(tab, "down", 150ms)
  hold_and_pause(tab, "right", 250ms)
  tab.press("r")
  wait(300ms)
  tab.press("r")
  wait(20s)
  expect 480 < figure(tab, "outside") < 560 and tab.is_visible("Fetch it")
  expect records(tab)[1] == "0.00 m" and not feats_done(tab).has("Go skating")
}

test "a case that runs along the floor has skated, in a round or out of one" {
  set_time_limit(2m)
  tab = open_page(frame_rate: 20)
  is_in_round = each(false, true)
  if is_in_round { tab.press("j") }
  tab.press("h")
  wait(2s)
  tab.press("r")
  wait(5s)
  expect records(tab)[1] == "3.93 m" and feats_done(tab) == ["Go skating"]
  if is_in_round {
    expect tab.texts(css(".round h2, .round dd")) == ["Job 1 of 6 Boop the cat", "0.0 s", "0.0 s"]
    expect hint(tab) == "Drag to pick the case up, or press Fetch it."
  } else {
    expect hint(tab) == "There it goes! Drag to pick the case up, or press Fetch it."
  }
}
