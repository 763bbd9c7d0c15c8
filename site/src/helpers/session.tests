// A tape and everything that watches it, moved on tick by tick without a page.
import ../physics/cups { Cups }
import ../physics/tape { Tape }
import ../referee { Referee }
import ../round { Round }
import ../rules/section { Bend }
import ../vector { Vector }
import ./tapes { ticks_in }

pub data Session {
  tape: Tape = Tape(Vector(1.6, 1.08)),
  pyramid: Cups = Cups(),
  referee: Referee = Referee(),
  round: Round = Round(),
}

pub fn Session.run_one_tick(edit self) {
  @tape.advance()
  @pyramid.advance(@tape.case_middle(), @tape.case_velocity())
  @referee.watch(@tape)
  _ = @round.watch(@tape, @pyramid)
}

pub fn Session.run(edit self, seconds: F64) {
  for _ in 0..ticks_in(seconds) { @run_one_tick() }
}

// Returns the ticks that it took.
pub fn Session.run_until(edit self, is_done: fn(Session) -> Bool) -> Int {
  for ticks in 0..ticks_in(10.0) {
    if is_done(self) { return ticks }
    @run_one_tick()
  }

  panic("that didn't happen within ten seconds")
}

// Returns the way that the blade folded, if it did.
pub fn Session.run_until_fold(edit self, seconds: F64) -> Bend? {
  for _ in 0..ticks_in(seconds) {
    @run_one_tick()
    if @tape.folds.all.first() is some(fold) { return fold.bend }
  }

  none
}

// This leaves a blade of up to 3 m at least two seconds to settle.
pub fn Session.feed_to(edit self, mark: Int) {
  @tape.feed_to(mark)
  @run(8.0)
  expect @tape.reel.outside == mark
}
