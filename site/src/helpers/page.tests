// Helpers that open the page, work its controls and read what it says.
import test_tabs { BrowserTab, css, open_blank_tab, open_tab, wait }

// Opens the page, and waits for the first 60 cm to slide out. The mouth is then at (1.71, 1.08).
pub fn open_room() -> BrowserTab {
  tab = open_tab("/")
  tab.set_frame_rate(12)
  wait(2s)
  tab
}

// The same on a touch screen, at 20 frames a second.
pub fn open_phone(width: Int = 390, height: Int = 800, browser: Str = "phone") -> BrowserTab {
  tab = open_blank_tab(browser: browser)
  tab.add_touch_screen()
  tab.resize(width, height)
  tab.visit("/")
  tab.set_frame_rate(20)
  wait(2s)
  tab
}

// A touch screen has larger buttons, so a test of what fits has to try both.
pub type Screen = with_mouse | with_touch

// Tabs that this opens share what's saved.
pub fn Screen.open(self) -> BrowserTab {
  if self == :with_touch { open_phone(browser: "tab") } else { open_room() }
}

pub fn figure(tab: BrowserTab, id: Str) -> Int {
  tab.texts(css("#{id} strong"))[0].replace(",", "").to_int() else panic("{id} isn't a number")
}

pub fn threshold(tab: BrowserTab) -> Text { tab.texts(css("#threshold"))[0] }

// The titles that are ticked off in the list of feats.
pub fn feats_done(tab: BrowserTab) -> List<Text> {
  tab.click(css("#feats"))
  titles = tab.texts(css(".done strong"))
  tab.click("Back to the tape")
  titles
}

pub fn hold_button(tab: BrowserTab, label: Str, time: Duration) {
  tab.hover(label)
  tab.pointer_down()
  wait(time)
  tab.pointer_up()
  wait(500ms)
}

// The header's Best standout, Best skate and Best round.
pub fn records(tab: BrowserTab) -> List<Text> { tab.texts(css("header > .records dd")) }

pub fn hold_key(tab: BrowserTab, key: Str, time: Duration) {
  tab.key_down(key)
  wait(time)
  tab.key_up(key)
}

// Holds Feed out or Wind in for as long as it takes to reach a mark, to within a frame.
pub fn slide_to(tab: BrowserTab, mark: Int) {
  gap = mark - figure(tab, "outside")
  hold_button(tab, if gap > 0 { "Feed out" } else { "Wind in" }, 2ms * gap.abs())
  expect (figure(tab, "outside") - mark).abs() < 45
}
