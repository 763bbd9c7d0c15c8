// What does and doesn't set Best skate, and earn Go skating.
import ../helpers/session { Session }
import ../helpers/tapes { Tenths }
import ../physics/room { Catch }
import ../physics/tape { Tape }
import ../vector { Vector }

test "a skate earns its feat as it reaches a meter" {
  var session = Session {}
  session.tape.hook_on(:table_leg)
  session.run(2.0)
  session.tape.release()
  for _ in 0..200 {
    session.run(0.01)
    expect session.referee.score.done.has(:skate) == (session.referee.score.skate >= 1000)
  }

  expect session.referee.score.done == [:skate]
}

test "a skate is as long as the floor that the case covers" {
  var session = Session { tape: Tape(Vector(3.7, 0.03)) }
  session.tape.hook_on(:table_leg)
  session.run(2.0)
  session.tape.release()
  session.run(4.0)
  expect F64(session.referee.score.skate)
    .is_near((session.tape.case_position().x - 3.7) * 1000.0, 20.0)
  expect session.referee.score.done == [:skate]
}

// The case is 22 cm by 20, and its corners are rounded by 4.5.
fn floor_clearance(tape: Tape) -> F64 {
  angle = tape.pose.angle
  tape.case_middle().y - 0.065 * angle.sin().abs() - 0.055 * angle.cos().abs() - 0.045
}

// A run that's locked early leaves the case to swing, to graze the floor or to slide to a stop.
test "however a case is let go, its skate is the ground that it covers while it touches the floor" (
  ring: Catch,
  distance: Tenths,
  height: Tenths,
  lock_after: Tenths?,
  is_turned: Bool,
) {
  set_time_limit(5m)
  start = Vector(3.6 - 0.2 * F64(distance), 0.15 + 0.1 * F64(height))
  var session = Session { tape: Tape(start) }, covered = 0.0
  if is_turned { session.tape.turn_over() }
  session.tape.hook_on(ring)
  session.run(2.5)
  session.tape.release()
  for ticks in 0..1800 {
    if lock_after is some(tenths) and ticks == 36 * tenths { session.tape.lock() }
    before = session.tape.case_position().x
    session.run_one_tick()
    if not session.tape.is_held and floor_clearance(session.tape) < 0.0 {
      covered += (session.tape.case_position().x - before).abs()
    }
  }

  score = session.referee.score
  expect F64(score.skate).is_near(1000.0 * covered, 1.001)
  expect score.done.has(:skate) == (score.skate >= 1000)
}
