// The canvas, and the loop that moves and draws the room.
import browser
import ./camera { Camera }
import ./drawing/brush { Brush }
import ./drawing/scene
import ./game
import ./vector { Vector }

// A hidden tab gets no frames, so a longer gap than this isn't made up.
const longest_frame_seconds = 0.1

var camera = Camera(Vector(1.0, 1.0), [game.starting_place])

pub view Stage() {
  <canvas
    role="img"
    aria-label="A tape measure in a sitting room"
    on.mount={await animate(element)}
  ></canvas>
}

fn animate(canvas: HTMLCanvasElement) {
  pen = canvas.get_context("2d") else return
  brush = Brush { pen }
  var last_frame = await Window.next_frame()
  loop {
    now = await Window.next_frame()
    seconds = min((now - last_frame) / 1000.0, longest_frame_seconds)
    last_frame = now
    sharpness = min(window.device_pixel_ratio, 2.0)
    fit(canvas, sharpness)
    game.advance(seconds)
    @camera.follow(game.tape.pose.points, seconds, false)
    brush.begin(@camera.origin() * sharpness, @camera.scale * sharpness)
    scene.draw(brush, game.tape)
  }
}

// Matches the canvas's pixels, and the camera, to the size that the page has given it.
fn fit(canvas: HTMLCanvasElement, sharpness: F64) {
  size = Vector(F64(max(canvas.client_width, 1)), F64(max(canvas.client_height, 1)))
  if size != @camera.size { @camera = Camera(size, game.tape.pose.points) }
  (width, height) = ((size.x * sharpness).to_int_clamped(), (size.y * sharpness).to_int_clamped())
  if canvas.width != width or canvas.height != height {
    canvas.width = width
    canvas.height = height
  }
}
