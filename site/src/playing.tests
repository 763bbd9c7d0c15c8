// Helpers for tests that play with the page.
import test_tabs { BrowserTab, TestColor, css, open_blank_tab, open_tab, wait }
import ./camera { Camera }
import ./vector { Vector }

// Opens the page, and waits for the first 60 cm to slide out. The mouth is then at (1.71, 1.08).
pub fn open_room() -> BrowserTab {
  tab = open_tab("/")
  tab.set_frame_rate(12)
  wait(2s)
  tab
}

// The same on a touch screen, at 20 frames a second.
pub fn open_phone(width: Int = 390, height: Int = 800, browser: Str = "phone") -> BrowserTab {
  tab = open_blank_tab(browser: browser)
  tab.add_touch_screen()
  tab.resize(width, height)
  tab.visit("/")
  tab.set_frame_rate(20)
  wait(2s)
  tab
}

// A touch screen has larger buttons, so a test of what fits has to try both.
pub type Screen = with_mouse | with_touch

// Tabs that this opens share what's saved.
pub fn Screen.open(self) -> BrowserTab {
  if self == :with_touch { open_phone(browser: "tab") } else { open_room() }
}

// Where a point of the room is on the canvas, until the camera moves.
pub fn pixel_of(tab: BrowserTab, x: F64, y: F64) -> Vector {
  box = tab.bounding_box(css("canvas"))
  Camera(Vector(box.width, box.height), [Vector(1.695, 1.08)]).to_pixel(Vector(x, y))
}

pub fn color_of(tab: BrowserTab, x: F64, y: F64) -> TestColor {
  pixel = pixel_of(tab, x, y)
  tab.color_at(css("canvas"), pixel.x, pixel.y)
}

// It looks at a few pixels, since any one of them might be a tick or a digit.
pub fn is_yellow_at(tab: BrowserTab, x: F64, y: F64) -> Bool {
  [-0.006, 0.0, 0.006].any(offset => {
    color = color_of(tab, x, y + offset)
    color.r > 200 and color.g > 140 and color.b < 110
  })
}

pub fn figure(tab: BrowserTab, id: Str) -> Int {
  tab.texts(css("#{id} strong"))[0].replace(",", "").to_int() else panic("{id} isn't a number")
}

pub fn threshold(tab: BrowserTab) -> Text { tab.texts(css("#threshold"))[0] }

// The titles that are ticked off in the list of feats.
pub fn feats_done(tab: BrowserTab) -> List<Text> {
  tab.click(css("#feats"))
  titles = tab.texts(css(".done strong"))
  tab.click("Back to the tape")
  titles
}

pub fn hold_button(tab: BrowserTab, label: Str, time: Duration) {
  tab.hover(label)
  tab.pointer_down()
  wait(time)
  tab.pointer_up()
  wait(500ms)
}

// The header's Best standout, Best skate and Best round.
pub fn records(tab: BrowserTab) -> List<Text> { tab.texts(css("header > .records dd")) }

pub fn hold_key(tab: BrowserTab, key: Str, time: Duration) {
  tab.key_down(key)
  wait(time)
  tab.key_up(key)
}

// Holds Feed out or Wind in for as long as it takes to reach a mark, to within a frame.
pub fn slide_to(tab: BrowserTab, mark: Int) {
  gap = mark - figure(tab, "outside")
  hold_button(tab, if gap > 0 { "Feed out" } else { "Wind in" }, 2ms * gap.abs())
  expect (figure(tab, "outside") - mark).abs() < 45
}

pub fn point_at(tab: BrowserTab, x: F64, y: F64) {
  pixel = pixel_of(tab, x, y)
  tab.point_at(css("canvas"), pixel.x, pixel.y)
}

// Takes the hook from where it starts to a point, and keeps hold of it.
pub fn pull_hook_to(tab: BrowserTab, x: F64, y: F64) {
  point_at(tab, 2.31, 1.077)
  tab.pointer_down()
  point_at(tab, x, y)
  wait(1.5s)
}
