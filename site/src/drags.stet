// The pointers that are down on the room, each of which has the case or the blade.
import browser
import ./camera { Camera }
import ./edges { Push }
import ./game { Part }
import ./physics/room
import ./vector { Vector }

const reach_in_pixels = 22.0

// A hand that trembles by a pixel, in any direction, is keeping the case still.
const tremble_in_pixels = 1.5

// When a phone turns, or its browser's bar slides in, a still finger is next reported at least this
// far away. One that really sets off is reported much sooner.
const leap_in_pixels = 40.0

// Where a pointer was in the window, and the window's size at the time.
type Sighting { in_window: Vector, window_size: (Int, Int) }

fn Sighting.new(event: PointerEvent) -> Sighting {
  Sighting { in_window: Vector(event.client_x, event.client_y), window_size: Window.size() }
}

// A pointer that's down, and the place in the room where it's holding a part. That's kept, and not
// worked out from the pointer, so it stays put however the room comes to be shown.
pub type Drag { id: Int, part: Part, place: Vector, last: Sighting, push: Push = Push() }

fn Drag.move_by(edit self, step: Vector) {
  // A key, Fetch it or Start over may have put the case somewhere else since.
  if @part == :case and not game.tape.is_held_at(@place) { @place = game.tape.hand.position }
  @place += step
  game.drag(@part, @place)
}

pub var all: List<Drag> = []
pub live is_dragging = not @all.is_empty()

// A press that misses the blade takes the case, which so needn't be hidden under a finger.
pub fn press(event: PointerEvent, camera: Camera) {
  point = camera.to_room(Vector(event.x, event.y))
  found = game.tape.joint_near(point, reach_in_pixels / camera.scale)
  part: Part = if found is none { :case } else { :blade }
  if @all.any(drag => drag.part == part) { return }

  game.pick_up()
  var held = game.tape.case_position()
  if found is some(joint) {
    game.pinch(joint)
    held = game.tape.pose.points[joint]
  }

  game.drag(part, held)
  @all.push(Drag { id: event.id, part, place: held, last: Sighting(event) })
}

pub fn move(event: PointerEvent, camera: Camera) {
  edit drag = @all[@all.find_where(other => other.id == event.id) else return]
  latest = Sighting(event)
  travel = latest.in_window - drag.last.in_window
  if drag.part == :case and travel.length() < tremble_in_pixels { return }

  is_leap =
    event.touch and latest.window_size != drag.last.window_size and travel.length() > leap_in_pixels
  drag.last = latest
  if is_leap { return }

  drag.push.follow(travel, Vector(event.x, event.y), camera.size)
  drag.move_by(Vector(travel.x, -travel.y) / camera.scale)
}

pub fn lift(event: PointerEvent) {
  for drag in @all {
    if drag.id == event.id { game.let_go(drag.part) }
  }

  @all.retain(drag => drag.id != event.id)
}

// A drag to the canvas's edge keeps going. It doesn't in a round, where that could cost a penalty,
// or during a feed, where it would cost the standout.
pub fn carry_on_at_edges(seconds: F64) {
  claim if (old @all).all(drag => not drag.push.is_pushing()) { game.drag never called }

  if game.job is not none or game.holds.has(:feed_out) { return }

  for edit drag in @all {
    if not drag.push.is_pushing() { continue }
    drag.move_by(drag.push.velocity() * seconds)
    drag.place = room.within_walls(drag.place, 0.0)
  }
}

// For when the edges have moved, so that a pointer that was at one may not be any more.
pub fn stop_pushing() {
  for edit drag in @all { drag.push = Push() }
}
