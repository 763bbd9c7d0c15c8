// What holds the blade, other than the case.
import ../vector { Vector }
import ./pose { tick }
import ./step { Step }

const stiffness = 2000.0
const finger_strength = 14.0
const finger_rate = 12.0

// The fingers of the other hand, which hold one joint and ease toward where they're `wanted`.
pub data Fingers { joint: Int, wanted: Vector, position: Vector, velocity: Vector }

pub fn Fingers.new(joint: Int, position: Vector) -> Fingers {
  Fingers { joint, wanted: position, position, velocity: Vector(0.0, 0.0) }
}

pub fn Fingers.advance(edit self) {
  @velocity += ((@wanted - @position) * finger_rate - @velocity * 2.0) * (finger_rate * tick)
  @position += @velocity * tick
}

pub type Grip = free | pinched(Fingers)

pub fn Grip.add_forces(self, edit step: Step) {
  match self {
    :free => return
    :pinched(fingers) => pull(edit step, fingers.joint, fingers.position, finger_strength)
  }
}

fn pull(edit step: Step, joint: Int, place: Vector, strength: F64) {
  gap = place - step.guess.points[joint]
  softened = min(stiffness, strength / gap.length())
  step.pull(:joint(joint), gap * softened, softened)
}
