// The pointers that are down on the room, each of which has the case or the blade.
import browser
import ./camera { Camera }
import ./edges { Push }
import ./game { Part }
import ./physics/room
import ./physics/tape { within_reach }
import ./pointer { Pointer, Sighting }
import ./vector { Vector }

const reach_in_pixels = 22.0

// A drag moves its part on from wherever the tape has it, by as far as the pointer travels. So the
// part stays put however the room comes to be shown.
pub type Drag {
  id: Int,
  part: Part,
  pointer: Pointer,
  push: Push = Push(),
  // Where the drag has got to, if a wall, the floor or the ceiling stopped the part short of that.
  // It has to come back from there before the part does.
  overshoot: Vector? = none,
}

fn Drag.move_to(edit self, place: Vector) {
  game.drag(@part, place)
  @overshoot = if within_reach(place) == place { none } else { place }
}

fn Drag.move_by(edit self, step: Vector) {
  held = game.held_at(@part) else return

  // An overshoot doesn't count once a key, Fetch it or Start over has put the case somewhere else.
  start = if @overshoot is some(place) and within_reach(place) == held { place } else { held }
  @move_to(start + step)
}

pub var all: List<Drag> = []
pub live is_dragging = not @all.is_empty()

// A press that misses the blade takes the case, which so needn't be hidden under a finger.
pub fn press(event: PointerEvent, camera: Camera) {
  point = camera.to_room(Vector(event.x, event.y))
  found = game.tape.joint_near(point, reach_in_pixels / camera.scale)
  part: Part = if found is none { :case } else { :blade }
  if @all.any(drag => drag.part == part) { return }

  game.pick_up()
  var held = game.tape.case_position()
  if found is some(joint) {
    game.pinch(joint)
    held = game.tape.pose.points[joint]
  }

  // A standout needs a still case, so that mustn't feel a tremble.
  pointer = Pointer {
    is_finger: event.touch,
    ignores_tremble: part == :case,
    last: sighting(event),
  }

  var drag = Drag { id: event.id, part, pointer }
  drag.move_to(held)
  @all.push(drag)
}

pub fn move(event: PointerEvent, camera: Camera) {
  edit drag = @all[@all.find_where(other => other.id == event.id) else return]
  travel = drag.pointer.travel_to(sighting(event)) else return
  drag.push.follow(travel, Vector(event.x, event.y), camera.size)
  drag.move_by(Vector(travel.x, -travel.y) / camera.scale)
}

fn sighting(event: PointerEvent) -> Sighting {
  Sighting { in_window: Vector(event.client_x, event.client_y), window_size: Window.size() }
}

pub fn lift(event: PointerEvent) {
  for drag in @all {
    if drag.id == event.id { game.let_go(drag.part) }
  }

  @all.retain(drag => drag.id != event.id)
}

// A drag to the canvas's edge keeps going. It doesn't in a round, where that could cost a penalty,
// or during a feed, where it would cost the standout.
pub fn carry_on_at_edges(seconds: F64) {
  claim if (old @all).all(drag => not drag.push.is_pushing()) { game.drag never called }

  if game.job is not none or game.holds.has(:feed_out) { return }

  for edit drag in @all {
    if not drag.push.is_pushing() { continue }
    drag.move_by(drag.push.velocity() * seconds)

    // A resting pointer would overshoot without end, and have all that way to come back. This cuts
    // it off at the wall itself, which is just beyond the part's reach.
    drag.overshoot = drag.overshoot.map(place => room.within_walls(place, 0.0))
  }
}

// For when the edges have moved, so that a pointer that was at one may not be any more.
pub fn stop_pushing() {
  for edit drag in @all { drag.push = Push() }
}
