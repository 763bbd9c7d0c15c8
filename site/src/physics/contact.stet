// The forces between the tape and the room.
import ./pose { link_length, tick }
import ./room { Block, Clearance }
import ./step { Spot, Step }

// Friction fades out below this speed, since it has no direction at rest.
const creeping_speed = 0.005

// A round pad on some spot of the tape, which is what meets the room.
pub data Pad { radius: F64, stiffness: F64, friction: F64 }

pub fn add_forces(edit step: Step, spot: Spot, pad: Pad) {
  point = spot.position(step.guess)
  press(edit step, spot, pad, room.floor_or_ceiling(point))
  press(edit step, spot, pad, room.nearer_wall(point))
  for block in room.furniture {
    if block.is_near(point, pad.radius) { press(edit step, spot, pad, block.clearance(point)) }
  }
}

// A corner could slip between two joints and snag there, so it also pushes on the link between
// them.
pub fn add_corner_forces(edit step: Step, joint: Int, pad: Pad) {
  for block in room.furniture {
    if block.is_near(step.guess.points[joint], link_length) {
      press_link(edit step, joint, pad, block)
    }
  }
}

fn press(edit step: Step, spot: Spot, pad: Pad, clearance: Clearance) {
  depth = pad.radius - clearance.distance
  if depth <= 0.0 { return }

  force = depth * pad.stiffness
  step.push(spot, clearance.outward, force, pad.stiffness)

  along = clearance.outward.turned_left()
  slip = (spot.position(step.guess) - spot.position(step.start)).dot(along)
  grip = pad.friction * force / max(slip.abs(), creeping_speed * tick)
  step.push(spot, along, -grip * slip, grip)
}

fn press_link(edit step: Step, joint: Int, pad: Pad, block: Block) {
  start = step.guess.points[joint]
  link = step.guess.points[joint + 1] - start
  corner = block.nearest_corner(start)
  share = (corner - start).dot(link) / link.dot(link)
  away = start + link * share - corner
  depth = pad.radius + room.rounding - away.length()
  if depth > 0.0 and 0.0 < share < 1.0 {
    (near, far) = (away.unit() * (1.0 - share), away.unit() * share)
    slopes = [near.x, near.y, far.x, far.y]
    step.springs.add(2 * joint, slopes, depth * pad.stiffness, pad.stiffness)
  }
}
