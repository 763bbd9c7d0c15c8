// The canvas, and the loop that moves and draws the room. Only this file knows of both the drags
// and the camera's steering.
import browser
import ./camera { Camera }
import ./drags
import ./drawing/brush { Brush }
import ./drawing/scene
import ./framing
import ./game
import ./physics/tape { Tape }
import ./saving
import ./vector { Vector }

// A hidden tab gets no frames, so a longer gap than this isn't made up.
const longest_frame_seconds = 0.1

pub view Stage() {
  // A drag or a frame never swaps in a fresh tape, which would be a way round the fold rules.
  claim before Tape.new(_) { false }

  <canvas
    role="img"
    aria-label="A tape measure in a sitting room"
    class.dragging={drags.is_dragging}
    on.mount={await animate(element)}
    on.pointerdown={if event.button == 0 { drags.press(event, framing.camera) }}
    on.pointermove={drags.move(event, framing.camera)}
    on.pointerup={drags.lift(event)}
    on.pointercancel={drags.lift(event)}
    on.wheel={tilt(event)}
  ></canvas>
}

// With Ctrl, the wheel is left to zoom the page.
fn tilt(event: PointerEvent) {
  if event.ctrl { return }
  event.prevent_default()
  game.tilt_to(game.tilt_degrees - event.dy / 20.0)
}

fn animate(canvas: HTMLCanvasElement) {
  // Between a pointer's own moves, only an edge can drag what it holds.
  claim never uses game.drag except [drags.carry_on_at_edges]

  pen = canvas.get_context("2d") else return
  brush = Brush { pen }
  var last_frame = await Window.next_frame()
  loop {
    now = await Window.next_frame()
    seconds = min((now - last_frame) / 1000.0, longest_frame_seconds)
    last_frame = now

    size = Vector(F64(max(canvas.client_width, 1)), F64(max(canvas.client_height, 1)))
    if size != framing.camera.size {
      framing.resize(size)
      drags.stop_pushing()
    }

    drags.carry_on_at_edges(seconds)
    game.advance(seconds, saving.best)
    move_camera(seconds, covered_pixels())
    draw(canvas, brush, framing.camera)
  }
}

fn move_camera(seconds: F64, covered: F64) {
  claim identical(drags.all, old drags.all) and identical(game.tape, old game.tape)

  framing.follow(seconds, covered, drags.is_dragging)
}

// What the round's bar and the hint hide. Outside a round, the hint may lie over anything.
fn covered_pixels() -> F64 {
  if game.round is none { 0.0 } else { F64(document.element("div#overlay").client_height) }
}

fn draw(canvas: HTMLCanvasElement, brush: Brush, camera: Camera) {
  sharpness = min(window.device_pixel_ratio, 2.0)
  pixels = camera.size * sharpness
  (width, height) = (pixels.x.to_int_clamped(), pixels.y.to_int_clamped())
  if canvas.width != width or canvas.height != height {
    canvas.width = width
    canvas.height = height
  }

  brush.begin(camera.origin() * sharpness, camera.scale * sharpness)
  scene.draw(brush, game.tape, game.pyramid, game.round, game.ear.recent)
}
