// The room behind the tape, none of which the tape can touch.
import ../noises { Noise, wobble }
import ../physics/room
import ../vector { Vector }
import ./brush { Brush }

pub const shadow = "rgb(20 10 5 / 0.25)"

// The floor is seen from a little above, so it meets the back wall above the line that the tape is
// on.
const floor_back = 0.12

// Far enough to fill any canvas.
const far = 30.0

pub fn draw(brush: Brush, heard: [Noise]) {
  draw_wall(brush)
  draw_floor(brush)
  brush.placed(Vector(2.05, 0.86), 0.0, () => draw_window(brush, wobble(heard, :moon)))
  brush.placed(Vector(4.5, 1.2), 0.0, () => draw_painting(brush))
  brush.placed(Vector(0.5, 0.07), 0.0, () => draw_plant(brush))
  brush.placed(Vector(6.07, 0.09), 0.0, () => draw_plant(brush))
  brush.placed(Vector(3.92, 0.08), 0.0, () => draw_lamp(brush, wobble(heard, :lampshade)))
  brush.placed(Vector(3.25, 0.06), 0.0, () => draw_armchair(brush))
}

// Covers whatever reaches past the walls and the ceiling.
pub fn draw_surround(brush: Brush) {
  brush.box("#14181b", -far, -far, far, 2.0 * far)
  brush.box("#14181b", room.width, -far, far, 2.0 * far)
  brush.box("#14181b", -far, room.height, 2.0 * far, far)
  brush.box("#14181b", -far, -far, 2.0 * far, far - 0.33)
}

fn draw_wall(brush: Brush) {
  brush.box("#24474d", 0.0, 0.0, room.width, room.height)
  for stripe in 0..36 {
    brush.box("#274c52", F64(stripe) * 0.2, 0.7, 0.1, room.height - 0.7)
  }

  brush.box("#1c383e", 0.0, 0.0, room.width, 0.7)
  for panel in 0..12 {
    brush.box("#173036", F64(panel) * 0.6 + 0.05, 0.28, 0.5, 0.33, radius: 0.01)
    brush.box("#1e3c42", F64(panel) * 0.6 + 0.06, 0.28, 0.48, 0.315, radius: 0.01)
  }

  brush.box("#33595f", 0.0, 0.67, room.width, 0.035)
  brush.box("#2c5056", 0.0, floor_back, room.width, 0.09)
}

fn draw_floor(brush: Brush) {
  shades = ["#85583a", "#8e5f3e", "#7d5236"]
  brush.box("#573823", 0.0, -0.4, room.width, 0.4 + floor_back)
  var top = floor_back
  for row in 0..7 {
    depth = 0.035 + 0.01 * F64(row)
    top -= depth
    for board in 0..7 {
      left = F64(board) * 1.3 - F64(row * 5 % 13) * 0.1
      brush.box(shades[(board + row * 2) % 3], left, top, 1.294, depth - 0.004)
    }
  }
}

fn draw_window(brush: Brush, bounce: F64) {
  brush.box("#4c7176", 0.0, 0.0, 0.86, 1.2)
  brush.box("#121c38", 0.04, 0.04, 0.78, 1.12)
  moon = Vector(0.25, 0.58 + 0.12 * bounce)
  brush.glow("150 175 255", moon, 0.22, 0.5)
  brush.disc("#eeead2", moon.x, moon.y, 0.05)
  for star in 1..26 {
    (x, y) = (F64(star * star * 29 % 73), F64(star * 61 % 80))
    brush.disc("#aab6e0", 0.06 + x / 100.0, 0.34 + y / 100.0, 0.003)
  }

  for house in 0..6 {
    (left, height) = (0.04 + F64(house) * 0.13, 0.12 + F64(house * 7 % 5) * 0.04)
    brush.box("#0a1124", left, 0.04, 0.13, height)
    brush.box("#b98f4e", left + 0.03 + F64(house % 2) * 0.045, height - 0.02, 0.018, 0.026)
  }

  brush.box("#4c7176", 0.42, 0.0, 0.02, 1.2)
  brush.box("#4c7176", 0.0, 0.72, 0.86, 0.02)
  brush.box("#5d8388", -0.04, -0.02, 0.94, 0.04, radius: 0.01)
}

fn draw_painting(brush: Brush) {
  brush.box("#5a3b25", 0.0, 0.0, 0.62, 0.44)
  brush.box("#c9b99a", 0.025, 0.025, 0.57, 0.39)
  brush.disc("#c2643f", 0.43, 0.29, 0.055)
  brush.shape("#5f8583", [(0.06, 0.06), (0.22, 0.3), (0.4, 0.06)])
  brush.shape("#35595c", [(0.24, 0.06), (0.41, 0.21), (0.56, 0.06)])
}

fn draw_plant(brush: Brush) {
  brush.oval(shadow, 0.0, 0.0, 0.16, 0.02)
  for leaf in 0..7 {
    length = 0.3 - 0.04 * F64((leaf - 3).abs())
    color = if leaf % 2 == 0 { "#3f7d57" } else { "#56976a" }
    brush.placed(Vector(0.0, 0.22), F64(leaf - 3) * 0.24, () => {
      brush.oval(color, 0.0, length, 0.038, length)
    })
  }

  brush.shape("#a9593a", [(-0.09, 0.0), (0.09, 0.0), (0.125, 0.24), (-0.125, 0.24)])
  brush.box("#bd6a47", -0.14, 0.22, 0.28, 0.055, radius: 0.01)
}

fn draw_lamp(brush: Brush, swing: F64) {
  brush.glow("255 205 130", Vector(0.0, 1.3), 1.25, 0.36)
  brush.oval(shadow, 0.0, 0.0, 0.17, 0.02)
  brush.box("#15191b", -0.009, 0.0, 0.018, 1.25)
  brush.box("#15191b", -0.12, 0.0, 0.24, 0.025, radius: 0.012)
  brush.placed(Vector(0.0, 1.22), 0.45 * swing, () => {
    brush.shape("#fbe7bd", [(-0.18, 0.0), (0.18, 0.0), (0.11, 0.24), (-0.11, 0.24)])
    brush.box("#e5bf80", -0.183, -0.008, 0.366, 0.016, radius: 0.008)
  })
}

fn draw_armchair(brush: Brush) {
  brush.oval(shadow, 0.0, 0.01, 0.47, 0.035)
  brush.box("#823c36", -0.32, 0.2, 0.64, 0.62, radius: 0.13)
  for x in [-0.16, 0.0, 0.16] { brush.disc("#692e2b", x, 0.67, 0.011) }
  brush.box("#6f322e", -0.36, 0.1, 0.72, 0.17, radius: 0.03)
  brush.box("#a04f44", -0.29, 0.24, 0.58, 0.12, radius: 0.05)
  for side in [-1.0, 1.0] {
    brush.box("#3a2416", side * 0.32 - 0.02, 0.0, 0.04, 0.12, radius: 0.01)
    brush.box("#92463d", side * 0.35 - 0.07, 0.1, 0.14, 0.43, radius: 0.06)
  }
}
