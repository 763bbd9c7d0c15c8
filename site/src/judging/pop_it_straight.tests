// What does and doesn't earn Pop it straight.
import ../helpers/session { Session }
import ../helpers/tapes { Tenths }
import ../physics/tape { Tape }
import ../vector { Vector }

test "a folded blade that's whipped home hasn't popped straight" {
  var session = Session {}
  session.feed_to(2400)
  session.tape.release()
  session.run(4.0)
  expect session.referee.score.done == [:fold, :whip]
}

// A jerk folds a short blade for a moment, and a snatch is a release that's locked again at once.
type Handling = jerk | wind_in | tap_in | feed_out | tap_out | snatch | hook | unhook

fn Session.handle(edit self, handling: Handling) {
  match handling {
    :jerk => @tape.hold_at(Vector(1.6, if @tape.hand.position.y > 1.5 { 1.0 } else { 2.0 }))
    :wind_in => @tape.feed_to(0)
    :tap_in => @tape.run_on_to(@tape.reel.outside - 50)
    :feed_out => @tape.feed_to(5000)
    :tap_out => @tape.run_on_to(@tape.reel.outside + 50)
    :snatch => @tape.release()
    :hook => @tape.hook_on(:table_edge)
    :unhook => @tape.unhook()
  }
}

// What has become of the blade's folds since it was last home. Only `popped` earns the feat.
type Mending = unfolded | folded | wound | sprang_back | popped

// Follows README's rule for Pop it straight, going by which button the player pressed last.
data PopWitness { mending: Mending = :unfolded, is_winding: Bool = false, standing_ticks: Int = 0 }

fn PopWitness.watch(edit self, marks_before: Int, tape: Tape) {
  is_folded = not tape.folds.all.is_empty()
  @standing_ticks = if not is_folded and tape.is_in_midair() { @standing_ticks + 1 } else { 0 }
  @mending = match @mending {
    :popped => :popped
    _ if tape.reel.outside < 100 => :unfolded
    _ if is_folded and @is_winding and tape.reel.outside < marks_before => :wound
    :unfolded | :sprang_back if is_folded => :folded
    :folded if @standing_ticks > 360 => :sprang_back
    :wound if @standing_ticks > 360 => :popped
    else => @mending
  }

  if tape.drive == :locked { @is_winding = false }
}

// Each move is followed by a pause, in twentieths of a second, and then the blade is left to
// settle.
fn mending_after(moves: [(Handling, Int)]) -> Mending {
  var session = Session { tape: Tape(Vector(1.6, 2.0)) }, witness = PopWitness {}
  session.tape.feed_to(600)
  session.run(2.0)
  for (handling, pause) in moves + [(Handling.unhook, 0), (Handling.tap_out, 60)] {
    session.handle(handling)
    if handling is not :jerk | :hook | :unhook {
      witness.is_winding = handling is :wind_in | :tap_in
    }

    for _ in 0..pause * 18 {
      marks = session.tape.reel.outside
      session.run_one_tick()
      witness.watch(marks, session.tape)
      expect session.referee.score.done.has(:pop) == (witness.mending == :popped)
    }

    if handling == :snatch { session.tape.lock() }
  }

  witness.mending
}

test "however a blade is handled, it only pops straight if Wind in shortened it while folded" (
  moves: [(Handling, Tenths); 6],
) {
  set_time_limit(5m)
  _ = mending_after([(Handling.jerk, 2)] + moves.map(((move, pause)) => (move, Int(pause))))
}

test "a hold or a tap of Wind in pops a fold, but no other way of moving the blade does" {
  expect mending_after([(:jerk, 2), (:wind_in, 4)]) == :popped
  expect mending_after([(:jerk, 2), (:tap_in, 6)]) == :popped
  expect mending_after([(:jerk, 2), (:snatch, 2)]) == :sprang_back
  expect mending_after([(:tap_in, 8), (:tap_in, 8), (:jerk, 2), (:tap_out, 4)]) == :sprang_back
}

test "winding in before the fold, or winding an earlier fold home, doesn't pop it" {
  expect mending_after([(:tap_in, 8), (:jerk, 40)]) == :sprang_back
  expect mending_after([(:jerk, 2), (:wind_in, 30), (:jerk, 30), (:feed_out, 20), (:jerk, 2)])
    == :sprang_back
}

test "a tap of Wind in counts even in the tick that it ends" {
  expect mending_after([(:jerk, 2), (:jerk, 0), (:jerk, 0), (:jerk, 0), (:snatch, 1), (:tap_in, 1)])
    == :popped
}
