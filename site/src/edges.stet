// A drag into an edge of the picture goes on by itself. The bottom isn't an edge, since the floor
// is always in view. Pixels are counted from the top left corner.
import ./vector { Vector }

const edge_in_pixels = 30.0

// In meters a second. Any faster, and the camera would lose sight of what's held.
const top_speed = 1.8
const speed_per_pixel = 0.1

// How far a pointer has been dragged into the edges. One that only came down there hasn't been.
pub type Push { pixels: Vector = Vector(0.0, 0.0) }

pub fn Push.new() -> Push { Push {} }

// The pointer has moved by `travel`, and is now at `pointer` in a picture of this size.
pub fn Push.follow(edit self, travel: Vector, pointer: Vector, size: Vector) {
  claim if 30.0 <= pointer.x <= size.x - 30.0 and 30.0 <= pointer.y { not @is_pushing() }

  @pixels = Vector(
    within_edges(@pixels.x + travel.x, pointer.x, size.x - edge_in_pixels),
    within_edges(@pixels.y + travel.y, pointer.y, F64.infinity()),
  )
}

// Along one axis, a push is toward the edge that the pointer is in, and no deeper than it is.
fn within_edges(push: F64, pointer: F64, far_edge: F64) -> F64 {
  if pointer < edge_in_pixels { return push.clamp(pointer - edge_in_pixels, 0.0) }
  if pointer > far_edge { push.clamp(0.0, pointer - far_edge) } else { 0.0 }
}

pub fn Push.is_pushing(self) -> Bool { @pixels.x != 0.0 or @pixels.y != 0.0 }

// In the room, where y is up.
pub fn Push.velocity(self) -> Vector {
  (Vector(@pixels.x, -@pixels.y) * speed_per_pixel).limited_to(top_speed)
}
