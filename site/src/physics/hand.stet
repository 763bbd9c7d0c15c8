// What the player's hand is trying to do with the case.
import math { pi, tau }
import ../vector { Vector }
import ./pose { tick }

pub const steepest_tilt = 1.4

// In radians a second. Much faster, and tilting would fold a long blade.
const tilt_speed = 1.0

// Each lasts a whole number of swings, so that it starts and ends where the hand is.
pub table Shake | across: F64 | up: F64 | hertz: F64 | seconds: F64 {
  bounce        | 0.0         | 0.08    | 1.6        | 1.25
  waggle        | 0.045       | 0.0     | 5.0        | 2.0
}

// `position` is for the case's balance point. `tilt` is how far up the player wants the case to
// point, and `aim` is how far the wrist has got.
pub data Hand {
  position: Vector,
  tilt: F64 = 0.0,
  aim: F64 = 0.0,
  shake: Shake = :bounce,
  shake_seconds_left: F64 = 0.0,
}

pub fn Hand.advance(edit self) {
  @aim += (@tilt - @aim).clamp(-tilt_speed * tick, tilt_speed * tick)
  @shake_seconds_left = max(@shake_seconds_left - tick, 0.0)
}

// A limp wrist goes where the case takes it, and eases back from there once it firms up.
pub fn Hand.give_way(edit self, angle: F64) { @aim = (angle + pi).floor_mod(tau) - pi }

// Asking for more of a shake that's under way keeps its rhythm.
pub fn Hand.start(edit self, shake: Shake) {
  rest_of_swing = if shake == @shake {
    @shake_seconds_left.floor_mod(1.0 / shake.hertz)
  } else {
    0.0
  }

  @shake = shake
  @shake_seconds_left = shake.seconds + rest_of_swing
}

pub fn Hand.shaken_position(self) -> Vector {
  @position - Vector(@shake.across, @shake.up) * (tau * @shake.hertz * @shake_seconds_left).sin()
}
