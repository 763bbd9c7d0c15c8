// One step of time, by the implicit Euler method. It starts from a guess at the next pose. Each
// part of the tape adds the forces that it would feel there, and `settle` moves the guess to
// balance them.
import ../vector { Vector }
import ./pose { Pose, tick }
import ./springs { Springs }

// A guess has settled once nothing moves further than this.
const tolerance = 2e-6

// Somewhere that a force can act.
pub type Spot = joint(Int) | on_case(Vector)

pub type Step {
  pub readonly earlier: Pose,
  pub readonly start: Pose,
  pub readonly coasting: Pose,
  pub readonly guess: Pose,
  pub springs: Springs,
}

pub fn Step.new(earlier: Pose, start: Pose) -> Step {
  coasting = start.coasting(earlier)
  Step { earlier, start, coasting, guess: coasting, springs: Springs(start.paid_out_index() + 1) }
}

// Returns true if the guess is good enough. If it isn't, the forces have to be added again.
pub fn Step.settle(edit self) -> Bool {
  moves = replace(edit @springs, Springs(@start.paid_out_index() + 1)).balance()
  @guess.shift(moves)
  moves.all(move => move.abs() < tolerance)
}

pub fn Spot.position(self, pose: Pose) -> Vector {
  match self {
    :joint(joint) => pose.points[joint]
    :on_case(place) => pose.on_case(place)
  }
}

// Pushes a spot in one direction, with a force that falls by `stiffness` for each meter it gives.
pub fn Step.push(edit self, spot: Spot, along: Vector, force: F64, stiffness: F64) {
  match spot {
    :joint(joint) => @springs.add(2 * joint, [along.x, along.y], force, stiffness)
    :on_case(place) => {
      leverage = place.rotated(@guess.angle).cross(along)
      @springs.add(2 * @guess.last_joint(), [along.x, along.y, leverage], force, stiffness)
    }
  }
}

// The same, for a spring that's equally stiff in every direction.
pub fn Step.pull(edit self, spot: Spot, force: Vector, stiffness: F64) {
  @push(spot, Vector(1.0, 0.0), force.x, stiffness)
  @push(spot, Vector(0.0, 1.0), force.y, stiffness)
}

// Over one step, a mass acts as a spring toward the place that it would have coasted to.
pub fn Step.add_mass(edit self, spot: Spot, mass: F64, gravity: F64) {
  stiffness = mass / (tick * tick)
  lag = spot.position(@coasting) - spot.position(@guess)
  @pull(spot, lag * stiffness + Vector(0.0, -mass * gravity), stiffness)
}

// `drag` is in newtons for each meter a second.
pub fn Step.add_drag(edit self, spot: Spot, drag: F64) {
  @pull(spot, (spot.position(@start) - spot.position(@guess)) * (drag / tick), drag / tick)
}

// A spring that turns the case toward an angle.
pub fn Step.turn_case(edit self, angle: F64, stiffness: F64) {
  @springs.add(@guess.angle_index(), [1.0], (angle - @guess.angle) * stiffness, stiffness)
}

// A force that pays the blade out, or winds it in if it's negative.
pub fn Step.turn_reel(edit self, force: F64, stiffness: F64) {
  @springs.add(@guess.paid_out_index(), [1.0], force, stiffness)
}
