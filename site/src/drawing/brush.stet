// Simple shapes on a canvas, in the room's meters, with y pointing up.
import browser
import math { tau }
import ../vector { Vector }

pub data Brush { pen: CanvasRenderingContext2D }

// Draws with the origin moved to `at`, and turned by `angle`.
pub fn Brush.placed(self, at: Vector, angle: F64, draw: fn()) {
  @pen.save()
  @pen.translate(at.x, at.y)
  @pen.rotate(angle)
  draw()
  @pen.restore()
}

// `x` and `y` are the bottom left corner.
pub fn Brush.box(self, color: Str, x: F64, y: F64, width: F64, height: F64, radius: F64 = 0.0) {
  @pen.begin_path()
  @pen.round_rect(x, y, width, height, [radius])
  @fill(color)
}

pub fn Brush.disc(self, color: Str, x: F64, y: F64, radius: F64) {
  @oval(color, x, y, radius, radius)
}

pub fn Brush.oval(self, color: Str, x: F64, y: F64, across: F64, up: F64, angle: F64 = 0.0) {
  @pen.begin_path()
  @pen.ellipse(x, y, across, up, angle, 0, tau)
  @fill(color)
}

pub fn Brush.ring(self, color: Str, at: Vector, radius: F64, width: F64) {
  @pen.begin_path()
  @pen.arc(at.x, at.y, radius, 0, tau)
  @stroke(color, width)
}

pub fn Brush.shape(self, color: Str, corners: [(F64, F64)]) {
  @pen.begin_path()
  for (x, y) in corners { @pen.line_to(x, y) }
  @fill(color)
}

pub fn Brush.line(self, color: Str, points: [Vector], width: F64) {
  @pen.begin_path()
  for point in points { @pen.line_to(point.x, point.y) }
  @stroke(color, width)
}

// A pool of light, whose color is given as "255 200 120".
pub fn Brush.glow(self, channels: Str, at: Vector, radius: F64, strength: F64) {
  light = @pen.create_radial_gradient(at.x, at.y, 0, at.x, at.y, radius)
  light.add_color_stop(0, "rgb({channels} / {strength})")
  light.add_color_stop(0.45, "rgb({channels} / {strength * 0.35})")
  light.add_color_stop(1, "rgb({channels} / 0)")
  @pen.fill_style = light
  @pen.fill_rect(at.x - radius, at.y - radius, 2.0 * radius, 2.0 * radius)
}

// Browsers won't set a font a fraction of a pixel high, so this scales down a large one.
pub fn Brush.write(self, color: Str, words: Str, at: Vector, height: F64) {
  @placed(at, 0.0, () => {
    @pen.scale(height / 20.0, -height / 20.0)
    @pen.fill_style = color
    @pen.fill_text(words, 0, 0)
  })
}

// Starts a picture, in which the room's origin is at a pixel and a meter is `scale` pixels long.
pub fn Brush.begin(self, origin: Vector, scale: F64) {
  @pen.set_transform(scale, 0, 0, -scale, origin.x, origin.y)
  @pen.line_cap = :round
  @pen.line_join = :round
  @pen.font = "700 20px Helvetica, Arial, sans-serif"
  @pen.text_align = :center
  @pen.text_baseline = :middle
}

pub fn Brush.fill(self, color: Str) {
  @pen.fill_style = color
  @pen.fill()
}

pub fn Brush.stroke(self, color: Str, width: F64) {
  @pen.stroke_style = color
  @pen.line_width = width
  @pen.stroke()
}
