// One whole picture, from the back to the front.
import ../physics/tape { Tape }
import ../vector { Vector }
import ./blade
import ./brush { Brush }
import ./case
import ./furniture
import ./scenery

pub fn draw(brush: Brush, tape: Tape) {
  scenery.draw(brush)
  draw_shadow(brush, tape)
  furniture.draw(brush)
  blade.draw(brush, tape)
  case.draw(brush, tape)
  scenery.draw_surround(brush)
}

fn draw_shadow(brush: Brush, tape: Tape) {
  brush.line(scenery.shadow, tape.pose.points.map(point => Vector(point.x, -0.012)), 0.016)
  middle = tape.case_middle()
  brush.oval("rgb(20 10 5 / {0.45 / (1.0 + middle.y)})", middle.x, -0.008, 0.14, 0.02)
}
