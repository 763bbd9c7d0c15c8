// Where the blade and the case are at one instant.
import ../vector { Vector }

pub const ticks_a_second = 360

// The time from one pose to the next, in seconds.
pub const tick = 1.0 / F64(ticks_a_second)
pub const gravity = 9.81

// The blade has a joint at every 50th mark.
pub const marks_per_link = 50
pub const link_length = 0.05

// The case grips the blade at its throat, this far inside the mouth. So even with no marks out, the
// last link has a length and a direction.
pub const throat_depth = 0.015

// `points` runs from the hook to the throat. `angle` is the way the case points, and `paid_out` is
// the meters of blade outside it.
pub data Pose { points: List<Vector>, angle: F64 = 0.0, paid_out: F64 = 0.0 }

pub fn Pose.closed(throat: Vector, angle: F64) -> Pose {
  Pose { points: [throat + Vector.at_angle(angle) * throat_depth, throat], angle }
}

pub fn Pose.last_joint(self) -> Int { @points.size - 1 }
pub fn Pose.tip(self) -> Vector { @points[0] }
pub fn Pose.throat(self) -> Vector { @points[@last_joint()] }

// Where a point of the case is, given its place relative to the throat of a level case.
pub fn Pose.on_case(self, place: Vector) -> Vector { @throat() + place.rotated(@angle) }

// The solver's unknowns are each point's x and y, then the angle, and then the length paid out.
pub fn Pose.angle_index(self) -> Int { 2 * @points.size }
pub fn Pose.paid_out_index(self) -> Int { @angle_index() + 1 }

// How long the link from `joint` toward the case should be. The last one takes up the odd marks.
pub fn Pose.rest_length(self, joint: Int) -> F64 {
  if joint + 1 < @last_joint() { return link_length }
  @paid_out + throat_depth - F64(joint) * link_length
}

// The next pose, if everything kept the speed that it has had since `earlier`.
pub fn Pose.coasting(self, earlier: Pose) -> Pose {
  Pose {
    points: List.filled_by(@points.size, i => @points[i] * 2.0 - earlier.points[i]),
    angle: 2.0 * @angle - earlier.angle,
    paid_out: 2.0 * @paid_out - earlier.paid_out,
  }
}

pub fn Pose.shift(edit self, moves: [F64]) {
  for i in 0..@points.size { @points[i] += Vector(moves[2 * i], moves[2 * i + 1]) }
  @angle += moves[@angle_index()]
  @paid_out += moves[@paid_out_index()]
}

// Adds the joints that have come out of the case, or drops those that have gone in. Returns the
// length that was lost by cutting their corners.
pub fn Pose.set_last_joint(edit self, joint: Int) -> F64 {
  var lost = 0.0
  while @last_joint() > joint {
    gone = @points.remove(@last_joint() - 1)
    next = @points[@last_joint() - 1]
    lost += next.distance_to(gone) + gone.distance_to(@throat()) - next.distance_to(@throat())
  }

  while @last_joint() < joint {
    newest = @last_joint() - 1
    point = @points[newest].toward(@throat(), link_length / @rest_length(newest))
    @points.insert(newest + 1, point)
  }

  lost
}
