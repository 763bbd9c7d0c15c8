import test_tabs { becomes_true, css, wait }
import ./helpers/page {
  feats_done, figure, hint, hold_key, open_page, records, slide_to, threshold, turn_over,
}
import ./helpers/player { Player }

with test_tabs

test "the clock waits for the cat, and then the moon is next" {
  set_time_limit(2m)
  tab = open_page(frame_rate: 20)
  var player = Player { tab }
  tab.press("j")
  expect tab.is_visible("Quit") and not tab.is_visible("Odd jobs")
  player.move_to(1.6, 0.7)
  expect player.heading() == "Job 1 of 6 Boop the cat"
  expect tab.texts(css(".round dt, .round dd")) == ["Clock", "0.0 s", "Penalties", "0.0 s"]

  hold_key(tab, "d", 1.9s)
  expect hint(tab) == "Hold it there…" and player.tenths() == [0, 0]
  expect becomes_true(1s, () => player.heading() == "Job 2 of 6 Poke the moon, upside down")
  start = player.tenths()[0]
  wait(2s)
  expect start <= 1 and player.tenths() == [start + 20, 0]
}

test "from over the line, the cat isn't won, and the hint says why" {
  set_time_limit(2m)
  tab = open_page(frame_rate: 20)
  var player = Player { tab }
  tab.press("j")
  player.move_to(2.0, 0.66)
  expect hint(tab).starts_with("From behind the chalk line")
  slide_to(tab, 1150)
  wait(5s)
  expect player.heading() == "Job 1 of 6 Boop the cat" and player.tenths() == [0, 0]
  expect hint(tab).starts_with("The case is over the line")
}

test "the right way up, the moon isn't won, and the hint says to turn over" {
  set_time_limit(2m)
  tab = open_page(frame_rate: 20)
  var player = Player { tab }
  tab.press("j")
  player.boop_the_cat()
  slide_to(tab, 600)
  player.move_to(1.25, 1.46)
  slide_to(tab, 950)
  wait(2s)
  expect player.heading().starts_with("Job 2 of 6") and hint(tab).ends_with("Press Turn over.")
}

test "two folds cost 10 seconds, and quitting leaves the blade folded" {
  set_time_limit(2m)
  tab = open_page(frame_rate: 20)
  var player = Player { tab }
  tab.press("j")
  player.boop_the_cat()
  expect not tab.is_visible("+5 s")
  turn_over(tab)
  expect player.tenths()[1] == 50 and tab.is_visible("+5 s")
  expect feats_done(tab) == ["The weak way"]
  tab.click("Waggle")
  wait(3s)
  expect player.tenths()[1] == 50 and not tab.is_visible("+5 s")

  slide_to(tab, 300)
  wait(2s)
  slide_to(tab, 1500)
  expect player.tenths()[1] == 100
  marks = figure(tab, "outside")
  tab.click("Quit")
  wait(1s)
  expect figure(tab, "outside") == marks and threshold(tab).starts_with("Straightens")
  expect tab.is_visible("Odd jobs") and tab.count(css(".round")) == 0
  expect records(tab)[2] == "None"
}

test "a round can begin with a fold, keeps the tape's time, and ends with Start over" {
  set_time_limit(2m)
  tab = open_page(frame_rate: 20)
  var player = Player { tab }
  slide_to(tab, 2400)
  wait(2s)
  marks = figure(tab, "outside")
  tab.press("j")
  wait(1s)
  expect figure(tab, "outside") == marks and threshold(tab).starts_with("Straightens")

  slide_to(tab, 400)
  player.boop_the_cat()
  start = player.tenths()[0]
  expect player.heading().starts_with("Job 2 of 6") and start > 0
  tab.click("Slow motion")
  wait(5s)
  expect player.tenths() == [start + 10, 0]

  tab.click("Start over")
  expect tab.is_visible("Odd jobs") and tab.count(css(".round")) == 0
}

test "J or a reload abandons a round, and the next one starts from the cat" {
  set_time_limit(2m)
  tab = open_page(frame_rate: 20)
  var player = Player { tab }
  tab.click("Odd jobs")
  player.boop_the_cat()
  expect player.heading().starts_with("Job 2 of 6")
  if each(true, false) { tab.press("j") } else { tab.reload() }
  expect player.heading() == ""
  tab.click("Odd jobs")
  expect player.heading() == "Job 1 of 6 Boop the cat" and player.tenths() == [0, 0]
}
