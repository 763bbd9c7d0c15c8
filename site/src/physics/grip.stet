// What holds the blade, other than the case.
import ../vector { Vector }
import ./pose { Pose, tick }
import ./room { Catch }
import ./step { Step }

const stiffness = 2000.0
const finger_strength = 14.0
const finger_rate = 12.0
const finger_speed = 5.0

// The hook takes hold within this distance of a catch, and comes off if it's pulled twice as far.
const seated = 0.012

// Fingers carry the hook to a catch at this speed, and give up if they can't get it there.
const carrying_speed = 2.5
const patience_seconds = 4.0

// The fingers of the other hand, which hold one joint and ease toward where they're `wanted`.
pub data Fingers { joint: Int, wanted: Vector, position: Vector, velocity: Vector }

pub fn Fingers.new(joint: Int, position: Vector) -> Fingers {
  Fingers { joint, wanted: position, position, velocity: Vector(0.0, 0.0) }
}

fn Fingers.advanced(self) -> Fingers {
  acceleration = ((@wanted - @position) * finger_rate - @velocity * 2.0) * finger_rate
  velocity = (@velocity + acceleration * tick).limited_to(finger_speed)
  Fingers { ..self, velocity, position: @position + velocity * tick }
}

fn Fingers.steered(self, goal: Vector) -> Fingers {
  Fingers { ..self, wanted: @wanted + (goal - @wanted).limited_to(carrying_speed * tick) }
}

pub type Grip =
  | free
  | pinched(Fingers)
  | carried(fingers: Fingers, to: Catch, seconds: F64)
  | hooked(Catch)

pub fn Grip.advance(edit self, pose: Pose) {
  self = match self {
    :pinched(fingers) if fingers.joint < pose.last_joint() => :pinched(fingers.advanced())
    :carried(_, place, _) if pose.tip().distance_to(place.position()) < seated => :hooked(place)
    :carried(fingers, place, seconds) if seconds < patience_seconds =>
      :carried(fingers.steered(place.position()).advanced(), place, seconds + tick)
    :hooked(place) if pose.tip().distance_to(place.position()) < 2.0 * seated => :hooked(place)
    else => :free
  }
}

// Whether the hook is on a catch, or on its way to one.
pub fn Grip.is_hooking(self) -> Bool { self is :carried(_, _, _) | :hooked(_) }

pub fn Grip.add_forces(self, edit step: Step) {
  match self {
    :free => return
    :pinched(fingers) | :carried(fingers, _, _) =>
      pull(edit step, fingers.joint, fingers.position, finger_strength)
    :hooked(place) => pull(edit step, 0, place.position(), F64.infinity())
  }
}

fn pull(edit step: Step, joint: Int, place: Vector, strength: F64) {
  gap = place - step.guess.points[joint]
  softened = min(stiffness, strength / gap.length())
  step.pull(:joint(joint), gap * softened, softened)
}
