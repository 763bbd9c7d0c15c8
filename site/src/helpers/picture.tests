// Helpers that look at the canvas, and point at places in the room.
import test_tabs { BrowserTab, TestColor, css, wait }
import ../camera { Camera }
import ../vector { Vector }

// Where a point of the room is on the canvas, until the camera moves.
pub fn pixel_of(tab: BrowserTab, x: F64, y: F64) -> Vector {
  box = tab.bounding_box(css("canvas"))
  Camera(Vector(box.width, box.height), [Vector(1.695, 1.08)]).to_pixel(Vector(x, y))
}

pub fn color_of(tab: BrowserTab, x: F64, y: F64) -> TestColor {
  pixel = pixel_of(tab, x, y)
  tab.color_at(css("canvas"), pixel.x, pixel.y)
}

// It looks at a few pixels, since any one of them might be a tick or a digit.
pub fn is_yellow_at(tab: BrowserTab, x: F64, y: F64) -> Bool {
  [-0.006, 0.0, 0.006].any(offset => {
    color = color_of(tab, x, y + offset)
    color.r > 200 and color.g > 140 and color.b < 110
  })
}

pub fn point_at(tab: BrowserTab, x: F64, y: F64) {
  pixel = pixel_of(tab, x, y)
  tab.point_at(css("canvas"), pixel.x, pixel.y)
}

// Takes the hook from where it starts to a point, and keeps hold of it.
pub fn pull_hook_to(tab: BrowserTab, x: F64, y: F64) {
  point_at(tab, 2.31, 1.077)
  tab.pointer_down()
  point_at(tab, x, y)
  wait(1.5s)
}
