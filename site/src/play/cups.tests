// The cups, as the page draws them.
import test_tabs { BrowserTab, wait }
import ../helpers/page { open_page, skate }
import ../helpers/picture { color_of }

with test_tabs

// The middle of each cup in the pyramid, from the bottom row up.
const pyramid_places: List<(F64, F64)> = [
  (5.488, 0.05), (5.576, 0.05), (5.664, 0.05), (5.752, 0.05),
  (5.532, 0.15), (5.62, 0.15), (5.708, 0.15),
  (5.576, 0.25), (5.664, 0.25),
  (5.62, 0.35),
]

// A window this wide shows the whole room, so the camera stays put.
const whole_room = (2600, 800)

fn is_paper_at(tab: BrowserTab, x: F64, y: F64) -> Bool {
  color = color_of(tab, x, y)
  color.r > 230 and color.b > 220
}

// An upright cup is white above and below its red band.
fn standing_cups(tab: BrowserTab) -> Int {
  pyramid_places.count(((x, y)) => {
    band = color_of(tab, x, y)
    band.r > 200 and band.g < 80 and [-0.035, 0.035].all(up => is_paper_at(tab, x, y + up))
  })
}

test "the case scatters the cups, and they're stacked again once it's hooked on for another run" {
  set_time_limit(2m)
  tab = open_page(frame_rate: 12, size: whole_room)
  expect standing_cups(tab) == 10
  skate(tab)
  wait(2s)
  expect standing_cups(tab) == 0

  // Some now lie on the floor beyond the stack.
  expect List.filled_by(20, i => 5.9 + 0.02 * F64(i)).any(x => is_paper_at(tab, x, 0.035))

  tab.click("Fetch it")
  wait(3s)
  expect standing_cups(tab) == 0
  tab.click("Hook on")
  wait(200ms)
  expect standing_cups(tab) == 10

  wait(2s)
  tab.click("Release")
  wait(5s)
  expect standing_cups(tab) == 0
}

test "the cups aren't stacked again while the case is among them, except by starting over" {
  set_time_limit(2m)
  tab = open_page(frame_rate: 12, size: whole_room)
  skate(tab)
  wait(2s)

  // This picks the case up where it lies.
  tab.press("up")
  tab.click("Hook on")
  always(() => not is_paper_at(tab, 5.62, 0.385), () => wait(1s))
  expect tab.is_visible("Unhook") and standing_cups(tab) == 0
  tab.click("Start over")
  wait(200ms)
  expect standing_cups(tab) == 10
}
