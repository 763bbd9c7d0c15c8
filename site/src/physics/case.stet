// The case, and the hand that holds it. It's larger than life, so that it can be seen across a
// room.
import math { pi, tau }
import ../vector { Vector }
import ./contact { Pad }
import ./hand { Hand }
import ./pose { Pose, gravity, tick }
import ./step { Step }

pub const width = 0.22
pub const height = 0.2

// The middle of the case is this far from the line of the blade.
const middle_height = 0.075

const case_mass = 0.22
const case_inertia = 0.0016

// A corner gives no more than the 9 mm that it stands out from the throat.
const corner = Pad { radius: 0.045, give: 0.009, stiffness: 30_000.0, friction: 0.22 }

// This keeps a board's edge from sliding in between two corners. It just clears a flat floor.
const body = Pad { ..corner, radius: 0.097 }

// The case is held, and balances, on the line of the blade. So turning it over doesn't move the
// blade.
pub const balance_point = Vector(-0.095, 0.0)

// An arm is heavy, and its muscles are critically damped, so it never moves with a jerk.
const arm_mass = 3.0
const arm_rate = 13.0
const wrist_inertia = 2.0
const wrist_rate = 6.0

// A hand that's further than this from where it's wanted pulls no harder.
const longest_pull = 0.6

pub fn add_held_forces(edit step: Step, hand: Hand) {
  stiffness = arm_mass * arm_rate * arm_rate
  gap = hand.shaken_position() - step.guess.on_case(balance_point)
  add_arm_mass(edit step)
  step.add_drag(:on_case(balance_point), 2.0 * arm_mass * arm_rate)
  step.pull(:on_case(balance_point), gap.limited_to(longest_pull) * stiffness, stiffness)
}

pub fn add_loose_forces(edit step: Step) {
  step.add_mass(:on_case(balance_point), case_mass, gravity)
  add_spin(edit step, case_inertia, 0.003)
}

// A limp wrist lets the case swing to point along the blade.
pub fn add_limp_wrist(edit step: Step) { add_spin(edit step, case_inertia, 0.02) }

pub fn add_firm_wrist(edit step: Step, hand: Hand) {
  // The wrist takes the short way round, however often the case has tumbled.
  turn = (hand.aim - step.start.angle + pi).floor_mod(tau) - pi
  add_spin(edit step, wrist_inertia, 2.0 * wrist_inertia * wrist_rate)
  step.turn_case(step.start.angle + turn, wrist_inertia * wrist_rate * wrist_rate)
}

// `uprightness` runs from 1 the right way up to -1 upside down.
pub fn middle(uprightness: F64) -> Vector {
  balance_point + Vector(0.0, middle_height * uprightness)
}

pub fn add_contact_forces(edit step: Step, uprightness: F64) {
  for place in corners(uprightness) { contact.add_forces(edit step, :on_case(place), corner) }
  contact.add_forces(edit step, :on_case(middle(uprightness)), body)
}

pub fn is_on_floor(pose: Pose, uprightness: F64) -> Bool {
  corners(uprightness).any(place => pose.on_case(place).y < corner.radius)
}

// The centers of the four rounded corners.
fn corners(uprightness: F64) -> [Vector; 4] {
  (x, y) = (width / 2.0 - corner.radius, height / 2.0 - corner.radius)
  at = middle(uprightness)
  [at + Vector(-x, -y), at + Vector(x, -y), at + Vector(-x, y), at + Vector(x, y)]
}

// An arm coasts straight on. `Step.add_mass` would swing it round with a spinning case, which
// flings anything so heavy.
fn add_arm_mass(edit step: Step) {
  coasted = step.start.on_case(balance_point) * 2.0 - step.earlier.on_case(balance_point)
  inertia = arm_mass / (tick * tick)
  step.pull(
    :on_case(balance_point),
    (coasted - step.guess.on_case(balance_point)) * inertia,
    inertia,
  )
}

fn add_spin(edit step: Step, inertia: F64, drag: F64) {
  step.turn_case(step.coasting.angle, inertia / (tick * tick))
  step.turn_case(step.start.angle, drag / tick)
}
