// Which part of the room is on the canvas.
import ./physics/room
import ./vector { Vector }

// In meters: the floor that shows in front of the tape, and the least of the room that's in view.
const foreground = 0.17
const least_view = Vector(1.9, 1.85)

// A case reaches this far above its blade.
const case_top = 0.2

// `size` is the canvas in pixels, `scale` is pixels to a meter, and `left` is the room's x at the
// canvas's left edge. `cover` is the pixels along the top that something else hides.
pub data Camera { size: Vector, scale: F64, left: F64, cover: F64 = 0.0 }

// The closest view of some points, with room on their left.
pub fn Camera.new(size: Vector, subject: [Vector]) -> Camera {
  frame = Frame.around(subject, 0.45)
  var camera = Camera { size, scale: frame.scale_to_fit(size, 0.0), left: frame.left - 0.3 }
  camera.left = camera.left_to_show(frame)
  camera
}

// Moves as little as it can to keep the points in view. During a drag it never closes in, and only
// gives way at its very edges, so that the room stays put under the pointer.
pub fn Camera.follow(
  edit self,
  subject: [Vector],
  seconds: F64,
  is_dragging: Bool,
  cover: F64 = 0.0,
) {
  if cover > @cover or not is_dragging { @cover += (cover - @cover) * min(5.0 * seconds, 1.0) }
  frame = Frame.around(subject, if is_dragging { 0.3 } else { 0.45 })
  wanted = frame.scale_to_fit(@size, cover)
  rate = if wanted < @scale { 5.0 } else if is_dragging { 0.0 } else { 0.9 }
  @scale += (wanted - @scale) * min(rate * seconds, 1.0)
  @left += (@left_to_show(frame) - @left) * min(6.0 * seconds, 1.0)
}

// The pixel at which the room's origin is drawn.
pub fn Camera.origin(self) -> Vector {
  spare_height = max(@size.y - @cover - (room.height + foreground) * @scale, 0.0)
  Vector(-@left * @scale, @size.y - foreground * @scale - spare_height / 2.0)
}

pub fn Camera.to_room(self, pixel: Vector) -> Vector {
  offset = (pixel - @origin()) / @scale
  Vector(offset.x, -offset.y)
}

pub fn Camera.to_pixel(self, point: Vector) -> Vector {
  @origin() + Vector(point.x, -point.y) * @scale
}

fn Camera.left_to_show(self, frame: Frame) -> F64 {
  width = @size.x / @scale
  if width >= room.width { return (room.width - width) / 2.0 }
  @left.clamp(frame.right - width, frame.left).clamp(0.0, room.width - width)
}

// What has to be in view, from the floor up. `top` includes the margin, and `highest` doesn't.
data Frame { left: F64, right: F64, top: F64, highest: F64 }

fn Frame.around(subject: [Vector], margin: F64) -> Frame {
  var frame = Frame { left: room.width, right: 0.0, top: 0.0, highest: 0.0 }
  for point in subject {
    frame.left = min(frame.left, point.x - margin)
    frame.right = max(frame.right, point.x + margin)
    frame.top = max(frame.top, point.y + margin)
    frame.highest = max(frame.highest, point.y)
  }

  frame
}

// The margin may be covered, but not the subject.
fn Frame.scale_to_fit(self, size: Vector, cover: F64) -> F64 {
  across = size.x / max(@right - @left, least_view.x)
  up = size.y / max(@top + foreground, least_view.y)
  min(min(across, up), (size.y - cover) / (@highest + case_top + foreground))
}
