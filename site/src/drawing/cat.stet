// The cat in the armchair, who watches the hook and jumps at a loud noise or a boop.
import math { pi }
import ../noises { Noise, lifetime_seconds }
import ../vector { Vector }
import ./brush { Brush }

const seat = Vector(3.25, 0.41)
const fur = "#1b1d22"

pub fn draw(brush: Brush, hook: Vector, heard: [Noise]) {
  age = heard.last_where(noise => noise.kind is :snap | :clack | :won(:cat))?.age
    else lifetime_seconds
  fright = 1.0 - age / lifetime_seconds
  leap = Vector(0.0, 0.14 * (pi * min(age / 0.4, 1.0)).sin())
  gaze = (hook - seat - Vector(0.0, 0.24)).limited_to(0.3) / 0.3
  brush.placed(seat + leap, 0.0, () => {
    draw_body(brush, fright, gaze)
    brush.placed(
      Vector(0.0, 0.24) + gaze * 0.014,
      -gaze.x * 0.18,
      () => draw_head(brush, fright, gaze),
    )
  })
}

fn draw_body(brush: Brush, fright: F64, gaze: Vector) {
  var tail: List<Vector> = [Vector(0.07, 0.025)]
  for bone in 0..8 {
    angle = fright + F64(bone) * (0.27 + 0.07 * gaze.x) * (1.0 - 0.8 * fright)
    tail.push(tail[bone] + Vector.at_angle(angle) * 0.026)
  }

  brush.line(fur, tail, 0.026 + 0.02 * fright)
  brush.oval(fur, 0.0, 0.075, 0.1, 0.078)
  brush.oval(fur, 0.0, 0.13, 0.066, 0.1)
  brush.oval("#e6e2d8", 0.0, 0.14, 0.028, 0.05)
  for x in [-0.03, 0.03] { brush.oval("#e6e2d8", x, 0.01, 0.023, 0.015) }
}

fn draw_head(brush: Brush, fright: F64, gaze: Vector) {
  brush.oval(fur, 0.0, 0.0, 0.072, 0.058)
  for side in [-1.0, 1.0] {
    ear_tip = (side * (0.062 + 0.04 * fright), 0.1 - 0.03 * fright)
    brush.shape(fur, [(side * 0.068, 0.015), ear_tip, (side * 0.012, 0.05)])
    eye = Vector(side * 0.029, 0.006)
    pupil = eye + gaze * 0.007
    brush.oval("#c8e66b", eye.x, eye.y, 0.017 + 0.005 * fright, 0.014 + 0.009 * fright)
    brush.oval(fur, pupil.x, pupil.y, 0.006, 0.01)
  }

  brush.shape("#d98c8c", [(-0.008, -0.016), (0.008, -0.016), (0.0, -0.026)])
}
