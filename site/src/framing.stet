// Steers the page's camera, to keep the tape and whatever it's aimed at in view.
import ./camera { Camera }
import ./game
import ./physics/cups
import ./vector { Vector }

pub var camera = Camera(Vector(1.0, 1.0), [game.starting_place])

// Takes a fresh view, for a picture that has a new size in pixels.
pub fn resize(size: Vector) { @camera = Camera(size, worth_seeing()) }

// The camera keeps clear of the `covered` pixels along the top, but it always has half the canvas.
pub fn follow(seconds: F64, covered: F64, is_dragging: Bool) {
  // Under a finish, a change of units can add a line to the hint. The camera only makes room for
  // that once a drag has ended, so that the room stays put under the pointer.
  is_finished = game.round is not none and game.job is none
  cover = if is_finished and is_dragging {
    @camera.cover
  } else {
    min(covered, @camera.size.y / 2.0)
  }

  @camera.follow(worth_seeing(), seconds, is_dragging, cover: cover)
}

// The points for the camera to keep in view. Once the case is loose, that includes where it's
// going, and during a round, the job's line and target.
fn worth_seeing() -> List<Vector> {
  var points = copy game.tape.pose.points
  if not game.tape.is_held {
    points.extend([cups.place - Vector(0.5, 0.0), cups.place + Vector(0.7, 0.0)])
  }

  if game.job is some(job) { points.extend([job.target(), Vector(job.line, job.y)]) }
  points
}
