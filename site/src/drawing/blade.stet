// The blade, drawn as if tipped toward the viewer so that its marks show.
import browser
import math { pi }
import ../physics/pose { link_length, marks_per_link }
import ../physics/tape { Tape }
import ../rules/section
import ../vector { Vector }
import ./brush { Brush }

const width = 0.042
const ink = "#1c1a14"
const red_ink = "#cf2a1b"

pub fn draw(brush: Brush, tape: Tape) {
  for fold in tape.folds.all { brush.glow("120 225 255", tape.position_of(fold), 0.12, 0.8) }
  brush.placed(Vector(0.0, 0.0), 0.0, () => {
    brush.pen.line_cap = :butt
    draw_steel(brush, tape.pose.points, tape.uprightness)
    draw_strain(brush, tape)
    draw_flats(brush, tape)
    for joint in 0..tape.pose.last_joint() { draw_marks(brush, tape, joint) }
  })

  draw_hook(brush, tape)
}

// The blade is edge on halfway through turning over.
fn seen_width(uprightness: F64) -> F64 { width * max(uprightness.abs(), 0.15) }

// Its face is yellow, and its back is white. A bright middle between darker edges shows the curve.
fn draw_steel(brush: Brush, points: [Vector], uprightness: F64) {
  shades = if uprightness >= 0.0 {
    ["#d99a00", "#ffc914", "#ffdc55"]
  } else {
    ["#9aa3a6", "#d9dedd", "#f4f5f0"]
  }

  for i, share in [1.0, 0.8, 0.4] {
    brush.line(shades[i], points, seen_width(uprightness) * share)
  }
}

// The blade blushes where it's near its limit.
fn draw_strain(brush: Brush, tape: Tape) {
  for joint in 1..tape.loads.size {
    heat = (section.strain(tape.loads[joint], tape.way_up) - 0.55) * 1.8
    if heat > 0.0 {
      link = tape.pose.points[joint - 1..joint + 1]
      brush.line("rgb(255 60 30 / {min(heat, 0.8)})", link, seen_width(tape.uprightness))
    }
  }
}

// A section that has snapped flat is wider than a curved one, and catches the light.
fn draw_flats(brush: Brush, tape: Tape) {
  points = tape.pose.points
  for fold in tape.folds.all {
    (outer, inner) = (points[fold.joint], points[fold.joint + 1])
    before = outer.toward(points.get(fold.joint - 1) else outer, 0.3)
    after = inner.toward(points.get(fold.joint + 2) else inner, 0.3)
    brush.line("#c9f3ff", [before, outer, inner, after], seen_width(tape.uprightness) * 1.15)
  }
}

// One link has a tick at each centimeter. Every other link has a number, which is red at a meter.
fn draw_marks(brush: Brush, tape: Tape, joint: Int) {
  // A number is its joint's distance from the hook in centimeters, and the joints are 5 cm apart.
  claim before Brush.write(_, _, words, _, _) { words == "{5 * joint}" }

  link = tape.pose.points[joint] - tape.pose.points[joint + 1]
  mark = joint * marks_per_link
  brush.placed(tape.pose.points[joint], link.angle(), () => {
    edge = tape.uprightness * width / 2.0
    brush.pen.begin_path()
    for centimeter in 0..5 {
      x = -F64(centimeter) * link_length / 5.0
      if -x > link.length() { break }
      brush.pen.move_to(x, edge)
      brush.pen.line_to(x, edge * (if centimeter == 0 and joint % 2 == 1 { 0.0 } else { 0.55 }))
    }

    brush.stroke(ink, 0.002)
    if joint % 2 == 0 and joint > 0 and tape.uprightness.abs() > 0.7 {
      color = if mark % 1000 == 0 { red_ink } else { ink }
      brush.placed(Vector(0.0, -0.3 * edge), if link.x < 0.0 { pi } else { 0.0 }, () => {
        brush.write(color, "{mark / 10}", Vector(0.0, 0.0), 0.03)
      })
    }
  })
}

fn draw_hook(brush: Brush, tape: Tape) {
  brush.placed(tape.pose.tip(), (tape.pose.tip() - tape.pose.points[1]).angle(), () => {
    brush.pen.scale(1.0, tape.uprightness)
    brush.box("#aeb7bb", -0.036, -0.012, 0.04, 0.024, radius: 0.005)
    for x in [-0.026, -0.012] { brush.disc("#566066", x, 0.0, 0.0035) }
    brush.box("#e3e9eb", 0.0, -0.046, 0.011, 0.068, radius: 0.004)
  })
}
