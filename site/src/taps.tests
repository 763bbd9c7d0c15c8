import test_tabs { BrowserTab, css, wait }
import ./helpers/page { feats_done, figure, hold_key, open_page, threshold }

with test_tabs

fn tap_with_second_finger(tab: BrowserTab, button: Str) {
  tab.finger_down(button, 12.0, 12.0, finger: 2)
  tab.finger_up(finger: 2)
}

test "a tap on Release sends off a case that another finger is dragging" {
  set_time_limit(2m)
  tab = open_page(frame_rate: 20, screen: :with_touch)
  tab.tap("Hook on")
  wait(3s)
  tab.finger_down(css("canvas"), 100.0, 150.0)
  tab.finger_move(css("canvas"), 80.0, 150.0)
  wait(1s)
  tap_with_second_finger(tab, "Release")
  wait(3s)
  expect tab.is_visible("Fetch it") and figure(tab, "outside") == 0
  tab.finger_up()
  expect feats_done(tab) == ["Go skating"]
}

test "Turn over answers once to a second finger, a first, the mouse and Enter" {
  tab = open_page(frame_rate: 20, screen: :with_touch)
  tab.finger_down("Feed out", 20.0, 20.0)
  tap_with_second_finger(tab, "Turn over")
  expect threshold(tab) == "Folds over 180"
  tab.finger_up()
  tab.tap("Turn over")
  expect threshold(tab) == "Folds over 580"
  tab.click("Turn over")
  expect threshold(tab) == "Folds over 180"
  tab.press_in("Turn over", "enter")
  expect threshold(tab) == "Folds over 580"
}

// Every button that shows without a round being finished, in an order in which each one does.
const tour: List<Text> = [
  "Release", "Dismiss", "Feed out", "Wind in", "Start over", "Turn over", "Bounce", "Waggle",
  "Hook on", "Unhook", "Odd jobs", "Quit", "Feet and inches", "Slow motion", "Mute", css("#feats"),
  "Back to the tape", "How to play", "Back to the tape",
]

type Company = nothing | finger_on_room | finger_on_feed_out | finger_on_title | mouse_on_room

fn shown(tab: BrowserTab) -> Text {
  words = tab.texts(css("header button, .dock, .round, .toast, dialog h2")).join(" | ")
  "{words} | {tab.count(css("[aria-pressed=true]"))} on"
}

// What the page shows after each button of the tour, and then once everything is let go.
fn take_tour(company: Company, by_finger: Bool) -> List<Text> {
  tab = open_page(
    frame_rate: 20,
    screen: :with_touch,
    browser: if by_finger { "touched" } else { "typed" },
  )
  hold_key(tab, "d", 1s)
  match company {
    :nothing => {}
    :finger_on_room => tab.finger_down(css("canvas"), 20.0, 300.0)
    :finger_on_feed_out => tab.finger_down("Feed out", 20.0, 20.0)
    :finger_on_title => tab.finger_down(css("h1"), 20.0, 20.0)
    :mouse_on_room => {
      tab.point_at(css("canvas"), 20.0, 300.0)
      tab.pointer_down()
    }
  }

  var seen = List<Text>()
  for button in tour {
    if by_finger { tap_with_second_finger(tab, button) } else { tab.press_in(button, "enter") }
    wait(if button is "Release" | "Start over" { 1s } else { 300ms })
    seen.push(shown(tab))
  }

  if company == :mouse_on_room { tab.pointer_up() } else if company != :nothing { tab.finger_up() }
  wait(300ms)
  expect tab.count(css(".held, .dragging")) == 0
  seen.push(shown(tab))
  tab.close()
  seen
}

test "whatever else is held, a tap on any button does just what Enter on it does" {
  set_time_limit(5m)
  company = each(Company.all)
  (by_key, by_finger) = (take_tour(company, false), take_tour(company, true))
  for i in 0..by_key.size { expect by_finger[i] == by_key[i] }
}

test "a finger that slides off a button, or is interrupted, hasn't tapped it" {
  set_time_limit(2m)
  tab = open_page(frame_rate: 20, screen: :with_touch)
  if each(false, true) { tab.finger_down(css("canvas"), 20.0, 300.0) }
  before = shown(tab)

  // It goes just over the edge, on to the next button, off and back again, or nowhere.
  paths: List<List<F64>> = [[-4.0], [-40.0], [-40.0, 4.0], []]
  for path in paths {
    tab.finger_down("Turn over", 4.0, 20.0, finger: 2)
    for x in path { tab.finger_move("Turn over", x, 20.0, finger: 2) }
    if path.is_empty() { tab.cancel_touch() } else { tab.finger_up(finger: 2) }
    wait(300ms)
    expect shown(tab) == before
  }

  tab.click("Turn over")
  expect threshold(tab) == "Folds over 180"
}

test "the first finger's tap counts too, if another comes down before it lifts" {
  tab = open_page(frame_rate: 20, screen: :with_touch)
  tab.finger_down("Turn over", 20.0, 20.0)
  tab.finger_down(css("canvas"), 20.0, 300.0, finger: 2)
  for finger in each([1, 2], [2, 1]) { tab.finger_up(finger: finger) }
  expect threshold(tab) == "Folds over 180"
}

test "a hold ends when its finger slides off the button" {
  tab = open_page(frame_rate: 20, screen: :with_touch)
  (button, mark) = each(("Feed out", 850), ("Wind in", 350))
  tab.finger_down(button, 20.0, 20.0)
  wait(500ms)
  tab.finger_move(button, 20.0, -40.0)
  wait(1s)
  expect (figure(tab, "outside") - mark).abs() < 30 and tab.count(css(".held")) == 0
}

test "a finger that lifts behind a dialog lets go of the room, and taps nothing" {
  tab = open_page(frame_rate: 20, screen: :with_touch)
  tab.finger_down(each(css("canvas"), "Turn over"), 20.0, 20.0)
  tap_with_second_finger(tab, "How to play")
  tab.finger_up()
  tab.tap("Back to the tape")
  expect tab.count(css(".dragging, dialog")) == 0 and threshold(tab) == "Folds over 580"
}
