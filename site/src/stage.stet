// The canvas, and the loop that moves and draws the room.
import browser
import ./camera { Camera }
import ./drawing/brush { Brush }
import ./drawing/scene
import ./edges { Push }
import ./game { Part }
import ./physics/room
import ./physics/tape { Tape }
import ./saving
import ./vector { Vector }

// A hidden tab gets no frames, so a longer gap than this isn't made up.
const longest_frame_seconds = 0.1
const reach_in_pixels = 22.0

// A hand that trembles by a pixel, in any direction, is keeping the case still.
const tremble_in_pixels = 1.5

// When a phone turns, or its browser's bar slides in, a still finger is next reported at least this
// far away. One that really sets off is reported much sooner.
const leap_in_pixels = 40.0

var camera = Camera(Vector(1.0, 1.0), [game.starting_place])

// Where a pointer was in the window, and the window's size at the time.
data Sighting { in_window: Vector, window_size: (Int, Int) }

fn Sighting.new(event: PointerEvent) -> Sighting {
  Sighting { in_window: Vector(event.client_x, event.client_y), window_size: Window.size() }
}

// A pointer that's down, and the place in the room where it's holding a part. That's kept, and not
// worked out from the pointer, so it stays put however the room comes to be shown.
data Drag { id: Int, part: Part, place: Vector, last: Sighting, push: Push = Push() }

fn Drag.move_by(edit self, step: Vector) {
  // A key, Fetch it or Start over may have put the case somewhere else since.
  if @part == :case and not game.tape.is_held_at(@place) { @place = game.tape.hand.position }
  @place += step
  game.drag(@part, @place)
}

var drags: List<Drag> = []

pub view Stage() {
  // A drag or a frame never swaps in a fresh tape, which would be a way round the fold rules.
  claim before Tape.new(_) { false }

  <canvas
    role="img"
    aria-label="A tape measure in a sitting room"
    class.dragging={not @drags.is_empty()}
    on.mount={await animate(element)}
    on.pointerdown={if event.button == 0 { press(event) }}
    on.pointermove={move(event)}
    on.pointerup={lift(event)}
    on.pointercancel={lift(event)}
    on.wheel={tilt(event)}
  ></canvas>
}

// A press that misses the blade takes the case, which so needn't be hidden under a finger.
fn press(event: PointerEvent) {
  point = @camera.to_room(Vector(event.x, event.y))
  found = game.tape.joint_near(point, reach_in_pixels / @camera.scale)
  part: Part = if found is none { :case } else { :blade }
  if @drags.any(drag => drag.part == part) { return }

  game.pick_up()
  var held = game.tape.case_position()
  if found is some(joint) {
    game.pinch(joint)
    held = game.tape.pose.points[joint]
  }

  game.drag(part, held)
  @drags.push(Drag { id: event.id, part, place: held, last: Sighting(event) })
}

fn move(event: PointerEvent) {
  edit drag = @drags[@drags.find_where(other => other.id == event.id) else return]
  latest = Sighting(event)
  travel = latest.in_window - drag.last.in_window
  if drag.part == :case and travel.length() < tremble_in_pixels { return }

  is_leap =
    event.touch and latest.window_size != drag.last.window_size and travel.length() > leap_in_pixels
  drag.last = latest
  if is_leap { return }

  drag.push.follow(travel, Vector(event.x, event.y), @camera.size)
  drag.move_by(Vector(travel.x, -travel.y) / @camera.scale)
}

fn lift(event: PointerEvent) {
  for drag in @drags {
    if drag.id == event.id { game.let_go(drag.part) }
  }

  @drags.retain(drag => drag.id != event.id)
}

// A drag to the canvas's edge keeps going. It doesn't in a round, where that could cost a penalty,
// or during a feed, where it would cost the standout.
fn carry_on_at_edges(seconds: F64) {
  claim if (old @drags).all(drag => not drag.push.is_pushing()) { game.drag never called }

  if game.job is not none or game.holds.has(:feed_out) { return }

  for edit drag in @drags {
    if not drag.push.is_pushing() { continue }
    drag.move_by(drag.push.velocity() * seconds)
    drag.place = room.within_walls(drag.place, 0.0)
  }
}

// With Ctrl, the wheel is left to zoom the page.
fn tilt(event: PointerEvent) {
  if event.ctrl { return }
  event.prevent_default()
  game.tilt_to(game.tilt_degrees - event.dy / 20.0)
}

fn animate(canvas: HTMLCanvasElement) {
  // Between a pointer's own moves, only an edge can drag what it holds.
  claim never uses game.drag except [carry_on_at_edges]

  pen = canvas.get_context("2d") else return
  brush = Brush { pen }
  var last_frame = await Window.next_frame()
  loop {
    now = await Window.next_frame()
    seconds = min((now - last_frame) / 1000.0, longest_frame_seconds)
    last_frame = now
    sharpness = min(window.device_pixel_ratio, 2.0)
    fit(canvas, sharpness)
    carry_on_at_edges(seconds)
    game.advance(seconds, saving.best)
    move_camera(seconds, covered_pixels())
    brush.begin(@camera.origin() * sharpness, @camera.scale * sharpness)
    scene.draw(brush, game.tape, game.pyramid, game.round, game.ear.recent)
  }
}

fn move_camera(seconds: F64, cover: F64) {
  claim identical(@drags, old @drags) and identical(game.tape, old game.tape)

  @camera.follow(game.worth_seeing(), seconds, not @drags.is_empty(), cover: cover)
}

// In a round, the camera keeps clear of the bar and the hint, but it always has half the canvas.
fn covered_pixels() -> F64 {
  if game.round is none { return 0.0 }

  // Under a finish, a change of units can add a line to the hint. The camera waits for the drag to
  // end, so that the room stays put under the pointer.
  if game.job is none and not @drags.is_empty() { return @camera.cover }
  min(F64(document.element("div#overlay").client_height), @camera.size.y / 2.0)
}

// Matches the canvas's pixels, and the camera, to the size that the page has given it.
fn fit(canvas: HTMLCanvasElement, sharpness: F64) {
  size = Vector(F64(max(canvas.client_width, 1)), F64(max(canvas.client_height, 1)))
  if size != @camera.size {
    @camera = Camera(size, game.worth_seeing())

    // The edges have moved, so a pointer that was at one may not be any more.
    for edit drag in @drags { drag.push = Push() }
  }

  (width, height) = ((size.x * sharpness).to_int_clamped(), (size.y * sharpness).to_int_clamped())
  if canvas.width != width or canvas.height != height {
    canvas.width = width
    canvas.height = height
  }
}
