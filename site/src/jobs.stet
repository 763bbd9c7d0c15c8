// The odd jobs, and what it takes for a poke to count.
import ./physics/blade
import ./physics/cups
import ./physics/tape { Tape }
import ./vector { Vector }

// The hook has to be within this many meters of a target.
pub const ring_radius = 0.1

// These are in a round's order. `line` is how far the chalk line is from the left wall.
pub table Job | title: Str                   | x: F64       | y: F64            | line: F64 {
  cat         | "Boop the cat"               | 3.25         | 0.63              | 1.8
  moon        | "Poke the moon, upside down" | 2.3          | 1.44              | 1.4
  lampshade   | "Tap the lampshade"          | 3.92         | 1.34              | 2.0
  teapot      | "Rattle the teapot"          | 4.9          | 0.88              | 2.9
  books       | "Nudge the books"            | 6.65         | 1.85              | 4.6
  cups        | "Topple the cups"            | cups.place.x | 1.6 * cups.height | 3.0
}

pub fn Job.target(self) -> Vector { Vector(@x, @y) }
pub fn Job.is_behind_line(self, mouth: Vector) -> Bool { mouth.x <= @line }

// Why a poke doesn't count.
pub type Lapse = out_of_ring | over_line | pinched | hooked | folded | touching | right_way_up

// The first thing that's wrong with a poke at one of the first five jobs, or none if it counts.
pub fn Job.lapse(self, tape: Tape) -> Lapse? {
  claim (result is none) == is_fair_poke(self, tape)

  if not (tape.pose.tip().distance_to(@target()) <= ring_radius) { return :out_of_ring }
  if not @is_behind_line(tape.mouth()) { return :over_line }
  if tape.grip is :pinched(_) { return :pinched }
  if tape.grip.is_hooking() { return :hooked }
  if tape.is_folded() { return :folded }
  if blade.is_touching_room(tape.pose) { return :touching }
  if self == :moon and tape.way_up == :right_way_up { return :right_way_up }
  none
}

pub spec fn is_fair_poke(job: Job, tape: Tape) -> Bool {
  tape.pose.tip().distance_to(Vector(job.x, job.y)) <= 0.1
    and tape.mouth().x <= job.line
    and tape.folds.all.is_empty()
    and tape.grip == :free
    and not blade.is_touching_room(tape.pose)
    and (if job == :moon { tape.way_up == :upside_down })
}
