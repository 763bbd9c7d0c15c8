// One whole picture, from the back to the front.
import ../noises { Noise }
import ../physics/cups { Cups }
import ../physics/grip { Grip }
import ../physics/room { Catch }
import ../physics/tape { Tape }
import ../round { Round }
import ../vector { Vector }
import ./blade
import ./brush { Brush }
import ./bursts
import ./case
import ./cat
import ./chalk
import ./furniture
import ./scenery

pub fn draw(brush: Brush, tape: Tape, pyramid: Cups, round: Round?, heard: [Noise]) {
  scenery.draw(brush, heard)
  cat.draw(brush, tape.pose.tip(), heard)
  draw_shadow(brush, tape)
  furniture.draw(brush, heard)
  for cup in pyramid.all { furniture.draw_cup(brush, cup) }
  draw_catches(brush, tape.grip)
  if round is some(current) { chalk.draw(brush, current) }
  blade.draw(brush, tape)
  case.draw(brush, tape)
  if tape.grip is :pinched(fingers) | :carried(fingers, _, _) {
    // The joint may have just been wound into the case.
    if tape.pose.points.get(fingers.joint) is some(point) { case.draw_pinch(brush, point) }
  }

  scenery.draw_surround(brush)
  for noise in heard { bursts.draw(brush, noise) }
}

fn draw_shadow(brush: Brush, tape: Tape) {
  brush.line(scenery.shadow, tape.pose.points.map(point => Vector(point.x, -0.012)), 0.016)
  middle = tape.case_middle()
  brush.oval("rgb(20 10 5 / {0.45 / (1.0 + middle.y)})", middle.x, -0.008, 0.14, 0.02)
}

// The rings stand out while the hook is in hand, and the one that it would drop onto lights up.
fn draw_catches(brush: Brush, grip: Grip) {
  (radius, chosen): (F64, Catch?) = match grip {
    :pinched(fingers) if fingers.joint == 0 => (0.075, room.catch_near(fingers.wanted))
    :carried(_, place, _) | :hooked(place) => (0.035, place)
    else => (0.035, none)
  }

  for place in Catch.all {
    if chosen == place { brush.glow("150 255 170", place.position(), 0.2, 0.9) }
    brush.ring("rgb(190 255 200 / 0.75)", place.position(), radius, 0.007)
  }
}
