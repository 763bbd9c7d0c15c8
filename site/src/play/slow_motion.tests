// Slow motion, with the buttons and the keys.
import test_tabs { wait }
import ../helpers/page { figure, hold_button, open_page, threshold }
import ../keys { commands }

with test_tabs

test "slow motion runs at a fifth of the speed" {
  tab = open_page(frame_rate: 12)
  tab.click("Slow motion")
  hold_button(tab, "Feed out", 3s)
  wait(1s)
  expect 880 < figure(tab, "outside") < 920
}

test "a lift that a blade can take doesn't fold it in slow motion" {
  tab = open_page(frame_rate: 30)
  hold_button(tab, "Feed out", 1.2s)
  wait(1s)
  tab.press("z")
  tab.key_down("up")
  always(() => threshold(tab).starts_with("Folds"), () => wait(3s))
}

// The marks that are out and the tilt after a key is held for half a second of the tape's time, and
// then the marks that it takes to reach the table's leg, which say where the case has got to.
fn outcome_of(key: Str, is_slow: Bool) -> List<Int> {
  tab = open_page(frame_rate: 12)
  if is_slow { tab.press("z") }
  tab.key_down(key)
  wait(if is_slow { 2500ms } else { 500ms })
  tab.key_up(key)
  if is_slow { tab.press("z") }
  wait(500ms)
  var outcome: List<Int> = [figure(tab, "outside"), tab.value("Tilt").to_int() else panic("a tilt")]
  tab.press("h")
  wait(2s)
  outcome.push(figure(tab, "outside"))
  tab.close()
  outcome
}

test "in slow motion, every held key does just what it would, and takes five times as long" {
  set_time_limit(3m)
  key = each(commands.filter(command => command.id is :hold(_)).map(command => command.keys))
  (slow, normal) = (outcome_of(key, true), outcome_of(key, false))
  for i in 0..normal.size { expect (slow[i] - normal[i]).abs() <= 2 }
}

test "slow motion outlasts Start over, but not a reload" {
  set_time_limit(2m)
  tab = open_page(frame_rate: 20)
  tab.press("z")
  tab.click("Start over")
  wait(2s)
  expect tab.attribute("Slow motion", "aria-pressed") == "true"
  expect (figure(tab, "outside") - 151).abs() <= 10
  wait(6s)
  expect figure(tab, "outside") == 600
  tab.reload()
  expect tab.attribute("Slow motion", "aria-pressed") == "false"
}
