// Reads the print on a level blade back from the canvas's pixels, as a player would.
import test_tabs { BrowserTab, TestColor, css, wait }
import ../helpers/page { figure, open_page }
import ../helpers/picture { pixel_of }

with test_tabs

data Print { digits: Text, is_red: Bool }

// The digits from 0 to 9. They're coarse, so that any bold sans-serif font is nearest to its own.
const shapes: List<Text> = [
  "### ##. ### ### ..# ### ### ### ### ###",
  "#.# .#. ..# ..# .## #.. #.. ..# #.# #.#",
  "#.# .#. .#. .## #.# ### ### .#. ### ###",
  "#.# .#. #.. ..# ### ..# #.# .#. #.# ..#",
  "### ### ### ### ..# ### ### .#. ### ###",
]

// The pixel at the blade's top edge, `x` meters along the room. That has to be between two ticks,
// and the blade has to be about 1.08 m up.
fn top_edge(tab: BrowserTab, x: F64) -> Vector {
  var pixel = pixel_of(tab, x, 1.12)
  while tab.color_at(css("canvas"), pixel.x, pixel.y).r < 200 { pixel.y += 1.0 }
  pixel
}

fn in_pixels(tab: BrowserTab, meters: F64) -> Int {
  (pixel_of(tab, meters, 0.0).x - pixel_of(tab, 0.0, 0.0).x).round().to_int_clamped()
}

// The ticks on the 10 cm of blade from `x` on.
fn ticks_from(tab: BrowserTab, x: F64) -> Int {
  start = top_edge(tab, x) + Vector(0.0, F64(in_pixels(tab, 0.005)))
  var ticks = 0, was_dark = false
  for across in 0..in_pixels(tab, 0.1) {
    is_dark = tab.color_at(css("canvas"), start.x + F64(across), start.y).r < 170
    if is_dark and not was_dark { ticks += 1 }
    was_dark = is_dark
  }

  ticks
}

// The number that's centered `x` meters along the room.
fn print_at(tab: BrowserTab, x: F64) -> Print {
  // This window is below the ticks, and wide enough for three digits.
  corner = top_edge(tab, x - 0.035) + Vector(0.0, F64(in_pixels(tab, 0.013)))
  (columns, rows) = (in_pixels(tab, 0.07), in_pixels(tab, 0.026))
  var digits = "", glyph = List<List<Bool>>(), is_red = false
  for across in 0..columns {
    var column = List<TestColor>()
    for down in 0..rows {
      column.push(tab.color_at(css("canvas"), corner.x + F64(across), corner.y + F64(down)))
    }

    if column.any(color => color.r > 190 and color.g < 60) { is_red = true }
    if column.any(is_ink) {
      glyph.push(column.map(is_ink))
    } else if not glyph.is_empty() {
      digits.add("{nearest_digit(glyph)}")
      glyph.clear()
    }
  }

  Print { digits, is_red }
}

fn is_ink(color: TestColor) -> Bool { color.g < 110 }

// `glyph` has a list for each column of pixels.
fn nearest_digit(glyph: [List<Bool>]) -> Int {
  rows = List.filled_by(glyph[0].size, row => row).filter(row => glyph.any(column => column[row]))
  var mismatches = List.filled(10, 0)
  for digit in 0..10 {
    for across, column in glyph {
      for down, row in rows {
        cell = shapes[down * 5 / rows.size][digit * 4 + across * 3 / glyph.size]
        if column[row] != (cell == '#') { mismatches[digit] += 1 }
      }
    }
  }

  mismatches.find(mismatches.min() else 0) else panic("one digit is nearest")
}

test "each number on the blade is its distance from the hook in centimeters, in red at a meter" {
  set_time_limit(3m)
  tab = open_page(frame_rate: 12)
  for _ in 0..11 {
    tab.press("d")
    wait(500ms)
  }

  wait(3s)
  expect figure(tab, "outside") == 1150
  tab.resize(2400, 1600)
  wait(200ms)

  // The mouth is at 1.71 m, so the hook is at 2.86 m.
  var seen = List<Print>()
  for tens in 1..=11 { seen.push(print_at(tab, 2.86 - 0.1 * F64(tens))) }
  expect seen.map(print => print.digits).join(" ") == "10 20 30 40 50 60 70 80 90 100 110"
  expect seen.filter(print => print.is_red).map(print => print.digits) == ["100"]
  expect ticks_from(tab, 1.765) == 10
}
