// The forces within the blade, with about the figures of a real one that's 25 mm wide.
import ../rules/folds { Folds, Load }
import ../rules/section { WayUp }
import ../vector { Vector }
import ./contact { Pad }
import ./pose { Pose, gravity, link_length, tick }
import ./room
import ./step { Step }

const kilograms_per_meter = 0.024
const hook_mass = 0.002
const air_drag_per_meter = 0.022
const stretch_stiffness = 200_000.0
const steel = Pad { radius: 0.012, give: 0.012, stiffness: 2000.0, friction: 0.2 }

// In newton square meters.
const bending_stiffness = 2.4

// No joint pushes back harder than this in the tick before it folds, or a crash would catapult it.
const crushing_moment = 1.0

// Even a flattened joint fights back past this angle, so a fold can make a U-turn but not a crease.
const sharpest_bend = 1.6
const crease_stiffness = 0.3

pub fn add_forces(edit step: Step, folds: Folds, way_up: WayUp) {
  for joint in 0..step.guess.last_joint() {
    step.add_mass(:joint(joint), mass_at(joint), gravity)
    add_air(edit step, joint)
    add_stretch(edit step, joint)
    add_bending(edit step, joint + 1, folds, way_up)
    contact.add_forces(edit step, :joint(joint), steel)
    contact.add_corner_forces(edit step, joint, steel)
  }

  // The case shields the throat, except when a crash dents it.
  contact.add_forces(edit step, :joint(step.guess.last_joint()), steel)
}

// The bending at each joint, in the units of the fold rules. The hook is free to swivel.
pub fn loads(pose: Pose, folds: Folds, way_up: WayUp) -> List<Load> {
  var found: List<Load> = [0]
  for joint in 1..pose.points.size {
    moment = Corner(pose, joint).resistance(folds, way_up).moment
    found.push((moment * 1000.0).round().to_int_clamped(low: -1_000_000, high: 1_000_000))
  }

  found
}

// The bending that the blade's weight alone puts on the mouth, in the same units.
pub fn weight_load(pose: Pose) -> Int {
  var moment = 0.0
  for joint, point in pose.points {
    moment += mass_at(joint) * gravity * (point.x - pose.throat().x)
  }

  (moment * 1000.0).round().to_int_clamped()
}

pub fn is_touching_room(pose: Pose) -> Bool {
  margin = steel.radius + 0.002
  for joint in 0..pose.last_joint() {
    if room.is_solid_along(pose.points[joint], pose.points[joint + 1], margin) { return true }
  }

  false
}

fn mass_at(joint: Int) -> F64 {
  if joint == 0 { hook_mass } else { kilograms_per_meter * link_length }
}

// The air resists a blade far more when it's swung fast and broadside on.
fn add_air(edit step: Step, joint: Int) {
  along = (step.start.points[joint] - step.start.points[joint + 1]).unit()
  broadside_speed = along.cross(step.coasting.points[joint] - step.start.points[joint]).abs() / tick
  step.add_drag(:joint(joint), air_drag_per_meter * link_length * (1.0 + broadside_speed))
}

fn add_stretch(edit step: Step, joint: Int) {
  link = step.guess.points[joint] - step.guess.points[joint + 1]
  length = link.length()
  Vector { x, y } = link / length
  tension = stretch_stiffness * (length - step.guess.rest_length(joint))
  if joint + 1 < step.guess.last_joint() {
    step.springs.add(2 * joint, [x, y, -x, -y], -tension, stretch_stiffness)
  } else {
    // Paying out slackens the last link, which is how the reel and the blade pull on each other.
    step.springs.add(2 * joint, [x, y, -x, -y, 0.0, -1.0], -tension, stretch_stiffness)
  }

  // A taut link also resists swinging, and the solver overshoots unless it's told so.
  if tension > 0.0 {
    step.springs.add(2 * joint, [-y, x, y, -x], 0.0, tension / length)
  }
}

fn add_bending(edit step: Step, joint: Int, folds: Folds, way_up: WayUp) {
  corner = Corner(step.guess, joint)
  Resistance { moment, stiffness } = corner.resistance(folds, way_up)
  outer = corner.outer.turned_left() / corner.outer.dot(corner.outer)
  first = 2 * (joint - 1)
  if joint == step.guess.last_joint() {
    step.springs.add(first, [-outer.x, -outer.y, outer.x, outer.y, 1.0], -moment, stiffness)
  } else {
    inner = corner.inner.turned_left() / corner.inner.dot(corner.inner)
    both = outer + inner
    slopes = [-outer.x, -outer.y, both.x, both.y, -inner.x, -inner.y]
    step.springs.add(first, slopes, -moment, stiffness)
  }
}

// The two links that meet at a joint, both pointing toward the hook. `span` is the length of blade
// whose bending the joint stands for.
data Corner { joint: Int, outer: Vector, inner: Vector, span: F64 }
data Resistance { moment: F64, stiffness: F64 }

fn Corner.new(pose: Pose, joint: Int) -> Corner {
  outer = pose.points[joint - 1] - pose.points[joint]
  half_outer = pose.rest_length(joint - 1) / 2.0
  if joint == pose.last_joint() {
    return Corner { joint, outer, inner: Vector.at_angle(pose.angle), span: half_outer }
  }

  inner = pose.points[joint] - pose.points[joint + 1]
  Corner { joint, outer, inner, span: half_outer + pose.rest_length(joint) / 2.0 }
}

// A curved section bends like a stiff spring. A flattened one gives way at its hinge load.
fn Corner.resistance(self, folds: Folds, way_up: WayUp) -> Resistance {
  droop = @outer.cross(@inner).atan2(@outer.dot(@inner))
  var stiffness = min(bending_stiffness / @span, crushing_moment / droop.abs())
  for fold in folds.all {
    if fold.covers(@joint) and (fold.bend == :down) == (droop > 0.0) {
      hinge = F64(fold.hinge_at(@joint - fold.joint, way_up, folds.waggle)) / 1000.0
      crease = max(droop.abs() - sharpest_bend, 0.0) * crease_stiffness
      stiffness = min(stiffness, (hinge + crease) / droop.abs())
    }
  }

  Resistance { moment: stiffness * droop, stiffness }
}
