// Which of a pointer's reported moves are the player's own. Everything here is in pixels.
import ./vector { Vector }

// A hand that trembles by a pixel, in any direction, is keeping still.
const tremble_in_pixels = 1.5

// When a phone turns, or its browser's bar slides in, a still finger is next reported at least this
// far away. One that really sets off is reported much sooner.
const leap_in_pixels = 40.0

// Where a pointer was in the window, and the window's size at the time.
pub data Sighting { in_window: Vector, window_size: (Int, Int) }

pub data Pointer { is_finger: Bool, ignores_tremble: Bool, last: Sighting }

// How far it has traveled, or none for a tremble or a leap. A tremble leaves `last` as it was, so a
// slow creep still adds up.
pub fn Pointer.travel_to(edit self, latest: Sighting) -> Vector? {
  travel = latest.in_window - @last.in_window
  if @ignores_tremble and travel.length() < tremble_in_pixels { return none }

  was_resized = latest.window_size != @last.window_size
  @last = latest
  if @is_finger and was_resized and travel.length() > leap_in_pixels { none } else { travel }
}
