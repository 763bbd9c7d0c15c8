// What does and doesn't earn Walk the kink.
import ../feats { Feat }
import ../helpers/session { Session }
import ../physics/tape { Tape }
import ../vector { Vector }

test "a kink that rolls as the case is lowered, lifted or carried hasn't been walked" {
  var session = Session {}
  session.feed_to(2300)
  session.tape.hold_at(
    each(Vector(1.6, 0.02), Vector(1.6, 2.0), Vector(0.5, 1.08), Vector(2.6, 1.08))
  )
  session.run(5.0)
  expect session.referee.score.done == [:fold]
}

test "at any length, Waggle walks a kink and Bounce doesn't" {
  set_time_limit(2m)
  var session = Session {}
  session.tape.feed_to(each(2200, 3000, 5000))
  session.run(12.0)
  session.tape.shake(:bounce)
  session.run(5.0)
  expect session.referee.score.done == [:fold]
  session.tape.shake(:waggle)
  session.run(3.0)
  expect session.referee.score.done == [:fold, :waggle]
}

test "shaking the case by hand walks a kink, but only from side to side" {
  (stroke, expected): (Vector, List<Feat>) =
    each((Vector(0.15, 0.02), [:fold, :waggle]), (Vector(0.04, 0.15), [:fold]))
  seconds = each(0.1, 0.2)
  var session = Session {}
  session.feed_to(2400)
  for i in 1..=16 {
    session.tape.hold_at(Vector(1.6, 1.08) + stroke * F64(i % 2))
    session.run(seconds)
  }

  expect session.referee.score.done == expected
}

test "a kink has been walked once it's 30 cm from where it was, and no sooner" {
  var session = Session { tape: Tape(Vector(1.6, 1.6)) }
  session.tape.turn_over()
  session.feed_to(1300)
  expect session.tape.folds.all.size == 1
  start = session.tape.folds.all[0].joint
  session.tape.shake(:waggle)
  for _ in 0..720 {
    session.run_one_tick()
    if session.referee.score.done.has(:waggle) { break }
  }

  // This overlong blade can fold again behind the kink.
  expect session.tape.folds.all.map(fold => (start - fold.joint) * 5).max() == 30
}
