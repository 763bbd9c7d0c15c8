// The forces between the tape and the room.
import ./pose { link_length, tick }
import ./room { Block, Clearance }
import ./step { Spot, Step }

// Friction fades out below this speed, since it has no direction at rest.
const creeping_speed = 0.005

// Once a pad has given all that it can, it's the room that resists, and stops even a swinging arm.
const room_stiffness = 300_000.0

// A round pad on some spot of the tape, which is what meets the room.
pub data Pad { radius: F64, give: F64, stiffness: F64, friction: F64 }

// The force with which a pad pushes back at some depth, and how fast that's growing.
fn Pad.resistance(self, depth: F64) -> (F64, F64) {
  if depth <= @give { return (depth * @stiffness, @stiffness) }
  (depth * @stiffness + (depth - @give) * room_stiffness, @stiffness + room_stiffness)
}

pub fn add_forces(edit step: Step, spot: Spot, pad: Pad) {
  (start, point) = (spot.position(step.start), spot.position(step.guess))
  press(edit step, spot, pad, room.floor_or_ceiling(point))
  press(edit step, spot, pad, room.nearer_wall(point))
  for block in room.furniture {
    if block.crossed_by(start, point) is some(clearance) {
      press(edit step, spot, pad, clearance)
    } else if block.is_near(point, pad.radius) {
      press(edit step, spot, pad, block.clearance(point))
    }
  }
}

// A corner could slip between two joints and snag there, so it also pushes on the link between
// them.
pub fn add_corner_forces(edit step: Step, joint: Int, pad: Pad) {
  for block in room.furniture {
    if block.is_near(step.guess.points[joint], link_length) {
      press_link(edit step, joint, pad, block)
    }
  }
}

fn press(edit step: Step, spot: Spot, pad: Pad, clearance: Clearance) {
  depth = pad.radius - clearance.distance
  if depth <= 0.0 { return }

  (force, stiffness) = pad.resistance(depth)
  step.push(spot, clearance.outward, force, stiffness)

  along = clearance.outward.turned_left()
  slip = (spot.position(step.guess) - spot.position(step.start)).dot(along)
  grip = pad.friction * force / max(slip.abs(), creeping_speed * tick)
  step.push(spot, along, -grip * slip, grip)
}

fn press_link(edit step: Step, joint: Int, pad: Pad, block: Block) {
  start = step.guess.points[joint]
  link = step.guess.points[joint + 1] - start
  corner = block.nearest_corner(start)
  share = (corner - start).dot(link) / link.dot(link)
  away = start + link * share - corner

  // A link that has been yanked past the corner's center is pushed back, and not on into the board.
  is_past = (start.y < corner.y) != (start.y + link.y < corner.y)
    and away.x * ((block.left + block.right) / 2.0 - corner.x) > 0.0
    and away.length() < link_length
  side = if is_past { -1.0 } else { 1.0 }
  depth = pad.radius + room.rounding - side * away.length()
  if depth > 0.0 and 0.0 < share < 1.0 {
    outward = away.unit() * side
    (near, far) = (outward * (1.0 - share), outward * share)
    slopes = [near.x, near.y, far.x, far.y]
    (force, stiffness) = pad.resistance(depth)
    step.springs.add(2 * joint, slopes, force, stiffness)
  }
}
