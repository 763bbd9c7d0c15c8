// Helpers for tests that handle a tape.
import ../physics/pose { tick }
import ../physics/tape { Tape }
import ../vector { Vector }

// The whole ticks that fit in a time.
pub fn ticks_in(seconds: F64) -> Int { (seconds / tick).to_int_clamped() }

pub fn run(edit tape: Tape, seconds: F64) { _ = run_until(edit tape, seconds, _ => false) }

// Returns false if the time ran out first.
pub fn run_until(edit tape: Tape, seconds: F64, is_done: fn(Tape) -> Bool) -> Bool {
  for _ in 0..ticks_in(seconds) {
    tape.advance()
    if is_done(tape) { return true }
  }

  false
}

// A tape that has been fed out to a mark, and has had a moment to settle.
pub fn fed_to(mark: Int, at: Vector = Vector(1.5, 1.3)) -> Tape {
  var tape = Tape(at)
  tape.feed_to(mark)
  run(edit tape, F64(mark) / 500.0 + 1.0)
  tape
}

// A generated input that has few enough values for the ends to be tried.
pub type Tenths = Int where 0 <= it <= 10
