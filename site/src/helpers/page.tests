// Helpers that open the page, work its controls and read what it says.
import test_tabs { BrowserTab, css, open_blank_tab, wait }

// A touch screen has larger buttons, so a test of what fits has to try both. Each has a usual size.
pub table Screen | size: (Int, Int) {
  with_mouse     | (1280, 800)
  with_touch     | (390, 800)
}

// Opens the page, and waits for the first 60 cm to slide out. The mouth is then at (1.71, 1.08).
// A lower `frame_rate` makes a test quicker, and its holds coarser. Tabs of one `browser` share
// what's saved.
pub fn open_page(
  frame_rate: Int,
  screen: Screen = :with_mouse,
  size: (Int, Int)? = none,
  browser: Str = "tab",
) -> BrowserTab {
  tab = open_blank_tab(browser: browser)
  if screen == :with_touch { tab.add_touch_screen() }
  (width, height) = size else screen.size
  tab.resize(width, height)
  tab.visit("/")
  tab.set_frame_rate(frame_rate)
  wait(2s)
  tab
}

pub fn figure(tab: BrowserTab, id: Str) -> Int {
  tab.texts(css("#{id} strong"))[0].replace(",", "").to_int() else panic("{id} isn't a number")
}

pub fn threshold(tab: BrowserTab) -> Text { tab.texts(css("#threshold"))[0] }

pub fn hint(tab: BrowserTab) -> Text { tab.texts(css(".hint"))[0] }

// The titles that are ticked off in the list of feats.
pub fn feats_done(tab: BrowserTab) -> List<Text> {
  tab.click(css("#feats"))
  titles = tab.texts(css(".done strong"))
  tab.click("Back to the tape")
  titles
}

pub fn hold_button(tab: BrowserTab, label: Str, time: Duration) {
  tab.hover(label)
  tab.pointer_down()
  wait(time)
  tab.pointer_up()
  wait(500ms)
}

// The header's Best standout, Best skate and Best round.
pub fn records(tab: BrowserTab) -> List<Text> { tab.texts(css("header > .records dd")) }

pub fn hold_key(tab: BrowserTab, key: Str, time: Duration) {
  tab.key_down(key)
  wait(time)
  tab.key_up(key)
}

// Holds D or A for as long as it takes to reach a mark, and returns while the blade is running on.
pub fn start_slide_to(tab: BrowserTab, mark: Int) {
  gap = mark - figure(tab, "outside")
  hold_key(tab, if gap > 0 { "d" } else { "a" }, 2ms * gap.abs())
}

// It gets there to within a frame, which has to be a twentieth of a second or less.
pub fn slide_to(tab: BrowserTab, mark: Int) {
  start_slide_to(tab, mark)
  wait(1.5s)
  expect (figure(tab, "outside") - mark).abs() < 30
}

pub fn turn_over(tab: BrowserTab) {
  tab.press("t")
  wait(1s)
}

// Hooks on and lets go, and returns once the case has passed the cups.
pub fn skate(tab: BrowserTab) {
  tab.click("Hook on")
  wait(2s)
  tab.click("Release")
  wait(3s)
}

pub fn hold_and_pause(tab: BrowserTab, key: Str, time: Duration) {
  hold_key(tab, key, time)
  wait(1s)
}
