// The case, with a window onto its coil, and the glove that holds it.
import browser
import math { tau }
import ../physics/case { height, width }
import ../physics/tape { Tape }
import ../rules/reel { Reel, full_tape }
import ../vector { Vector }
import ./brush { Brush }

const hub_radius = 0.022
const full_coil_radius = 0.066
const leather = "#e9dcc3"
const dark_leather = "#c4b394"
const middle = Vector(0.0, 0.0)

pub fn draw(brush: Brush, tape: Tape) {
  brush.placed(tape.case_middle(), tape.pose.angle, () => {
    if tape.is_held { draw_arm(brush) }

    // Seen edge on, the case is still as tall as it is thick.
    brush.pen.scale(1.0, max(tape.uprightness.abs(), 0.35).copysign(tape.uprightness))
    if tape.is_held { draw_fingers(brush) }
    draw_lock(brush, tape.drive == :released)
    draw_shell(brush)
    draw_coil(brush, tape.reel)
    if tape.is_held { draw_thumb(brush, tape.drive != :locked) }
  })
}

fn draw_lock(brush: Brush, is_pressed: Bool) {
  base = if is_pressed { 0.085 } else { 0.097 }
  brush.placed(middle, -0.72, () => brush.box("#ffc914", -0.026, base, 0.052, 0.04, radius: 0.01))
}

fn draw_shell(brush: Brush) {
  for (color, inset) in [("#101214", 0.0), ("#d8392a", 0.012)] {
    brush.pen.begin_path()
    (across, up) = (width - 2.0 * inset, height - 2.0 * inset)
    radii = [0.045 - inset, 0.02 - inset, 0.085 - inset, 0.085 - inset]
    brush.pen.round_rect(-across / 2.0, -up / 2.0, across, up, radii)
    brush.fill(color)
  }

  brush.disc("#7d1c14", 0.08, -0.07, 0.006)
}

// The coil's area is in proportion to the marks that are wound on it.
fn draw_coil(brush: Brush, reel: Reel) {
  share = F64(reel.wound) / F64(full_tape)
  radius = (hub_radius.powi(2) * (1.0 - share) + full_coil_radius.powi(2) * share).sqrt()
  brush.disc("#101214", 0.0, 0.0, full_coil_radius + 0.007)
  brush.disc("#ffc914", 0.0, 0.0, radius)
  var layer = radius - 0.007
  while layer > hub_radius {
    brush.ring("#d99a00", middle, layer, 0.002)
    layer -= 0.007
  }

  brush.disc("#cfd6d9", 0.0, 0.0, hub_radius)
  for spoke in 0..3 {
    // Each turn of the reel takes one layer off the coil, so its angle follows its radius.
    angle = F64(spoke) * tau / 3.0 - radius * 2500.0
    brush.line("#566066", [middle, Vector.at_angle(angle) * 0.016], 0.006)
  }
}

// The sleeve fades away, since nobody is drawn on the other end of it.
fn draw_arm(brush: Brush) {
  sleeve = brush.pen.create_linear_gradient(-0.28, 0, -0.6, 0)
  sleeve.add_color_stop(0, "rgb(86 125 168)")
  sleeve.add_color_stop(1, "rgb(86 125 168 / 0)")
  brush.pen.fill_style = sleeve
  brush.pen.fill_rect(-0.6, -0.06, 0.38, 0.12)
  brush.oval(leather, -0.11, 0.0, 0.1, 0.088)
  brush.box(dark_leather, -0.235, -0.068, 0.05, 0.136, radius: 0.018)
}

fn draw_fingers(brush: Brush) {
  for finger in 0..4 {
    x = 0.025 - F64(finger) * 0.04
    bone = [Vector(x - 0.03, -0.05), Vector(x, -0.105)]
    brush.line(dark_leather, bone, 0.044)
    brush.line(leather, bone, 0.036)
  }
}

fn draw_thumb(brush: Brush, is_working: Bool) {
  tip = if is_working { Vector(0.065, 0.114) } else { Vector(0.015, 0.116) }
  bones = [Vector(-0.14, 0.04), Vector(-0.075, 0.102), tip]
  brush.line(leather, bones, 0.046)
}

// The other glove, with its finger and thumb closed on a point.
pub fn draw_pinch(brush: Brush, point: Vector) {
  brush.placed(point, 0.7, () => {
    for side in [-1.0, 1.0] {
      bones = [Vector(0.01, side * 0.016), Vector(0.06, side * 0.045), Vector(0.13, side * 0.035)]
      brush.line(leather, bones, 0.034)
    }

    brush.oval(leather, 0.145, 0.0, 0.06, 0.058)
    brush.box(dark_leather, 0.19, -0.052, 0.04, 0.104, radius: 0.015)
  })
}
