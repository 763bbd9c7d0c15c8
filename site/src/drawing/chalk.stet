// The current job's chalk line, and the ring round its target.
import browser
import math { pi, tau }
import ../jobs { ring_radius }
import ../physics/pose { ticks_a_second }
import ../physics/room
import ../round { Round }
import ../vector { Vector }
import ./brush { Brush }

const pink = "#ff5fc8"
const outline = "rgb(20 24 27 / 0.75)"

// This one only points the cups out, and is wide enough to take them all in.
const cups_ring_radius = 0.28

pub fn draw(brush: Brush, round: Round) {
  job = round.job() else return
  brush.placed(Vector(job.line, 0.0), 0.0, () => draw_line(brush))
  radius = if job == :cups { cups_ring_radius } else { ring_radius }
  share = F64(round.poke.ticks) / F64(ticks_a_second)
  brush.placed(job.target(), 0.0, () => draw_ring(brush, radius, share))
}

// A small window shows the room from far off, so no stroke gets thinner than so many pixels.
fn thickness(brush: Brush, meters: F64, least_pixels: F64) -> F64 {
  max(meters, least_pixels * min(window.device_pixel_ratio, 2.0) / brush.pen.get_transform().a)
}

fn draw_line(brush: Brush) {
  brush.pen.set_line_dash([0.15, 0.05])
  brush.pen.line_cap = :butt
  brush.line("#f1efe6", [Vector(0.0, 0.0), Vector(0.0, room.height)], thickness(brush, 0.014, 3.0))
}

// Unlike a catch's ring, it's thick and pink, and has a gunsight's four marks. It fills clockwise
// from the top.
fn draw_ring(brush: Brush, radius: F64, share: F64) {
  middle = Vector(0.0, 0.0)
  brush.pen.begin_path()
  brush.pen.move_to(0, 0)
  brush.pen.arc(0, 0, radius, pi / 2.0 - share * tau, pi / 2.0)
  brush.fill("rgb(255 95 200 / 0.8)")

  width = thickness(brush, 0.016, 3.0)
  for (color, stroke) in [(outline, 1.6 * width), (pink, width)] {
    brush.ring(color, middle, radius, stroke)
    for quarter in 0..4 {
      ray = Vector.at_angle(F64(quarter) * tau / 4.0)
      brush.line(color, [ray * (radius + 0.5 * width), ray * (radius + 2.0 * width)], stroke)
    }
  }
}
