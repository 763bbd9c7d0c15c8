// The sudden things that a tape does, picked out so that they can be shown and heard.
import math { tau }
import ./jobs { Job }
import ./physics/pose { tick }
import ./physics/tape { Tape }
import ./vector { Vector }

pub const lifetime_seconds = 0.9

pub type Kind = snap | pop | clack | click | won(Job)
pub data Noise { kind: Kind, at: Vector, age: F64 = 0.0 }

pub type Ear {
  pub readonly recent: List<Noise> = [],
  // How the tape was a tick ago.
  fold_at: Vector? = none,
  was_flying: Bool = false,
  was_hooked: Bool = false,
}

pub fn Ear.new() -> Ear { Ear {} }

// Call this after each tick. A noise that's still in the air isn't made again.
pub fn Ear.listen(edit self, tape: Tape) -> Kind? {
  for edit noise in @recent { noise.age += tick }
  @recent.retain(noise => noise.age < lifetime_seconds)

  fold_at = tape.folds.all.first().map(fold => tape.position_of(fold))
  heard = @change_in(tape, fold_at)
  @fold_at = fold_at
  @was_flying = tape.drive == :released and tape.reel.outside > 0
  @was_hooked = tape.grip is :hooked(_)

  noise = try heard
  if @recent.any(other => other.kind == noise.kind) { return none }
  @recent.push(noise)
  noise.kind
}

pub fn Ear.hear_win(edit self, job: Job) {
  @recent.push(Noise { kind: :won(job), at: job.target() })
}

// How far a job's target has rocked, from -1 to 1. It dies away with the noise of winning it.
pub fn wobble(heard: [Noise], job: Job) -> F64 {
  noise = heard.last_where(noise => noise.kind == :won(job)) else return 0.0
  (3.0 * tau * noise.age / lifetime_seconds).sin() * (1.0 - noise.age / lifetime_seconds)
}

fn Ear.change_in(self, tape: Tape, fold_at: Vector?) -> Noise? {
  if @was_flying and tape.reel.outside == 0 { return Noise { kind: :clack, at: tape.pose.tip() } }
  if tape.grip is :hooked(_) and not @was_hooked {
    return Noise { kind: :click, at: tape.pose.tip() }
  }

  // A flying blade's folds come and go too fast to tell apart.
  if @was_flying { return none }
  match (@fold_at, fold_at) {
    (none, some(at)) => Noise { kind: :snap, at }
    (some(at), none) => Noise { kind: :pop, at }
    else => none
  }
}
