// Whole rounds, played on the page.
import test_tabs { css, wait }
import ../helpers/boxes { expect_clear_bar_at_any_size }
import ../helpers/page { Screen, feats_done, figure, hint, open_page, records, skate, turn_over }
import ../helpers/player { Player }
import ../vector { Vector }

with test_tabs

fn as_shown(tenths: Int) -> Text { "{tenths / 10}.{tenths % 10} s" }

test "a clean round sets the record, and a slower one with a second try at the cups doesn't" {
  set_time_limit(10m)
  tab = open_page(frame_rate: 20)
  var player = Player { tab }
  tab.press("j")
  player.boop_the_cat()
  player.play_up_to_the_cups(2.5)
  expect records(tab)[2] == "None"
  skate(tab)
  [clock, penalties, time] = player.tenths() else panic("the finish has three times")
  expect player.heading() == "Finished A new best!" and penalties == 0 and time == clock > 400
  expect tab.texts(css(".round dt")) == ["Clock", "Penalties", "Time"]
  expect tab.is_visible("Steady hand: done!") and feats_done(tab) == ["Go skating", "Steady hand"]
  expect "2.00 m" <= records(tab)[0] <= "2.06 m" and records(tab)[2] == as_shown(time)

  // Finishing has left the case where it fell, and stopped the clock.
  expect tab.is_visible("Fetch it") and tab.is_visible("Odd jobs") and figure(tab, "outside") == 0
  wait(2s)
  expect player.tenths() == [clock, 0, time]

  // A tab from before Odd jobs can still read the score.
  expect tab.stored(:local, "score") is some(score) and score.starts_with(`{"done":["skate"],`)
  tab.reload()
  expect records(tab)[2] == as_shown(time) and tab.has_text(css("#feats"), "2/9")

  tab.click("Start over")
  player.place = Vector(1.6, 1.08)
  wait(2s)
  tab.press("j")
  player.boop_the_cat()
  player.play_up_to_the_cups(3.15)
  skate(tab)
  wait(10s)
  expect player.heading() == "Job 6 of 6 Topple the cups"
  expect hint(tab).starts_with("That run doesn't count")
  tab.click("Fetch it")
  wait(3s)
  expect hint(tab).contains("Hook on to stack the cups")
  skate(tab)
  expect player.heading() == "Finished Not a new best" and player.tenths()[2] > time + 100
  expect records(tab)[2] == as_shown(time)

  tab.click("Start over")
  expect player.heading() == "Finished Not a new best"
  tab.click("Dismiss the finish")
  expect player.heading() == ""
  tab.press("j")
  expect player.heading() == "Job 1 of 6 Boop the cat"
}

// It's left hooked on for the cups, and hidden, which stops its tape.
fn ready_to_finish(with_a_fold: Bool, screen: Screen = :with_mouse) -> Player {
  tab = open_page(frame_rate: 20, screen: screen)
  var player = Player { tab }
  tab.press("j")
  player.boop_the_cat()
  if with_a_fold {
    turn_over(tab)
    turn_over(tab)
  }

  player.play_up_to_the_cups(2.5)
  tab.click("Hook on")
  wait(2s)
  tab.hide()
  player
}

test "of two tabs that finish at once, the faster is kept, even if the slower saves over it" {
  set_time_limit(10m)
  (clean, clumsy) = (ready_to_finish(false, screen: :with_touch), ready_to_finish(true))
  for player in [clumsy, clean] {
    player.tab.show()
    player.tab.press("r")
  }

  wait(3s)
  [clock, penalties, time] = clumsy.tenths() else panic("the finish has three times")
  expect penalties == 50 and time == clock + 50
  best = as_shown(clean.tenths()[2])
  expect clean.heading() == "Finished A new best!" and clean.tenths()[2] < time
  expect records(clean.tab)[2] == best and records(clumsy.tab)[2] == best

  for player in [clumsy, clean] { expect_clear_bar_at_any_size(player.tab) }

  // Beginning again puts the finish away, but the tab still stands up for its record.
  clean.tab.press("j")
  expect clean.heading() == "Job 1 of 6 Boop the cat"
  clean.tab.store(:local, "rounds", `{"done":[],"standout":0,"skate":0,"round":999000}`)
  wait(100ms)
  clumsy.tab.reload()
  expect records(clumsy.tab)[2] == best and feats_done(clumsy.tab).has("Steady hand")
}

test "under a finish, a change of units that adds a line to the hint doesn't move a held case" {
  set_time_limit(10m)
  tab = ready_to_finish(false).tab
  tab.show()
  tab.press("r")
  wait(3s)
  tab.click("Start over")
  tab.store(:local, "score", `{"done":["fold"],"standout":0,"skate":0}`)
  tab.press("u")

  // At this width, Walk the kink's hint only fits on one line in feet and inches.
  tab.resize(550, 320)
  wait(5s)
  tab.point_at(css("canvas"), 20.0, 100.0)
  tab.pointer_down()
  wait(3s)
  (load, one_line) = (figure(tab, "load"), tab.bounding_box(css(".hint")))
  always(
    () => figure(tab, "load") == load,
    () => {
      tab.press("u")
      wait(2s)
    },
  )
  expect tab.count(css(".finished")) == 1
    and tab.bounding_box(css(".hint")).height > one_line.height
}
