// What turns the reel, or stops it from turning.
import ../rules/reel { full_tape }
import ./grip { Grip }
import ./pose { tick }
import ./step { Step }

const lock_stiffness = 1e7

// A thumb feeds the blade at up to this speed, and eases into and out of it.
const feed_speed = 0.5
const feed_acceleration = 2.5

// The return spring pulls evenly, and the reel's inertia counts as so much more blade.
const spring_force = 3.0
const reel_mass = 0.12
const reel_drag = 0.5

// A deliberate pull drags the blade out through the lock. While the case is held, a hooked blade
// also slides back in, or walking toward the hook would crumple it.
const slipping_force = 3.5
const slack_force = 2.0

// A blade that's rammed into something is pushed back into its case.
const ramming_force = 10.0

// A thumb that's feeding keeps trying until it gets to its mark. One that's only running on, with
// no button down, gives up as soon as the blade slips under it.
pub type Drive = locked | feeding(to_mark: Int) | running_on(to_mark: Int) | released

// Whether the blade is being forced past the lock or the thumb, and which way.
pub type Slip = holding | outward | inward

// What the drive becomes at the end of a tick.
pub fn Drive.after(self, marks_out: Int, slip: Slip) -> Drive {
  match self {
    :feeding(mark) if mark == marks_out => :locked
    :running_on(mark) if mark == marks_out or slip != :holding => :locked
    else => self
  }
}

// Whether the thumb is taking the blade in, as opposed to the spring or a push.
pub fn Drive.winds_in(self, marks_out: Int) -> Bool {
  match self {
    :feeding(mark) | :running_on(mark) => mark < marks_out
    :locked | :released => false
  }
}

// `last` is the answer from the step's round before this one. A slip that has overshot is held for
// a round, or the rounds would swing from one slip to the other and never settle.
pub fn add_forces(
  edit step: Step,
  drive: Drive,
  marks_out: Int,
  grip: Grip,
  is_held: Bool,
  last: Slip,
) -> Slip {
  add_reel(edit step)
  wanted = match drive {
    :locked => F64(marks_out) / 1000.0
    :feeding(mark) | :running_on(mark) => step.start.paid_out + thumb_speed(step, mark) * tick
    :released => {
      step.turn_reel(-spring_force, 0.0)
      return :holding
    }
  }

  pull = (step.guess.paid_out - wanted) * lock_stiffness
  least_pull = if is_held and grip.is_hooking() { slack_force } else { -ramming_force }
  if pull > slipping_force and grip is not :free and marks_out < full_tape and last != :inward {
    step.turn_reel(-slipping_force, 0.0)
    :outward
  } else if pull < least_pull and marks_out > 0 and last != :outward {
    step.turn_reel(-least_pull, 0.0)
    :inward
  } else {
    step.turn_reel(-pull, lock_stiffness)
    :holding
  }
}

fn add_reel(edit step: Step) {
  (inertia, drag) = (reel_mass / (tick * tick), reel_drag / tick)
  step.turn_reel((step.coasting.paid_out - step.guess.paid_out) * inertia, inertia)
  step.turn_reel((step.start.paid_out - step.guess.paid_out) * drag, drag)
}

fn thumb_speed(step: Step, mark: Int) -> F64 {
  remaining = F64(mark) / 1000.0 - step.start.paid_out
  wanted = remaining.sign() * min(feed_speed, (feed_acceleration * remaining.abs()).sqrt())
  speed = ((step.coasting.paid_out - step.start.paid_out) / tick).clamp(-feed_speed, feed_speed)
  wanted.clamp(speed - feed_acceleration * tick, speed + feed_acceleration * tick)
}
