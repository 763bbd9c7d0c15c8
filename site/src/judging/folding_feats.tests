// Which fold earns Find the limit, Bounce it off or The weak way.
import ../feats { Feat }
import ../helpers/session { Session }
import ../helpers/tapes { Tenths }
import ../physics/room { Catch }
import ../physics/tape { Tape }
import ../vector { Vector }

test "bouncing a blade that's just short of its limit doesn't find the limit" {
  var session = Session {}
  session.feed_to(2050)
  session.tape.shake(:bounce)
  session.run(3.0)
  expect session.referee.score.done == [:bounce]
}

test "an upside-down blade that's jerked into folding the strong way hasn't folded the weak way" {
  var session = Session {}
  session.tape.turn_over()
  session.feed_to(900)
  session.tape.hold_at(Vector(1.6, 0.3))
  while not session.tape.is_folded() { session.run_one_tick() }
  expect session.tape.folds.all.map(fold => fold.bend) == [:up]
  expect session.referee.score.done == []
}

type Jolt = bounce | drop | lift | tilt

fn tilted_by(angle: F64) -> Session {
  var session = Session {}
  session.tape.tilt_to(angle)
  session.run(2.0)
  session
}

test "a jolt that folds a standing blade earns the feat for just that" (
  jolt: Jolt,
  shortness: Tenths,
  steepness: Tenths,
  is_turned: Bool,
) {
  set_time_limit(2m)
  var session = tilted_by(0.06 * F64(steepness))
  if is_turned { session.tape.turn_over() }
  session.feed_to((if is_turned { 1100 } else { 2060 }) - 30 * shortness)
  expect not session.tape.is_folded()
  match jolt {
    :bounce => session.tape.shake(:bounce)
    :drop => session.tape.hold_at(Vector(1.6, 0.6))
    :lift => session.tape.hold_at(Vector(1.6, 1.4))
    :tilt => session.tape.tilt_to(0.7)
  }

  expected: List<Feat> = match (is_turned, session.run_until_fold(2.0)) {
    (false, some(_)) => [:bounce]
    (true, some(:down)) => [:upside_down]
    else => []
  }

  expect session.referee.score.done == expected
}

test "whatever the jolt, Bounce it off takes 1.5 m" {
  set_time_limit(2m)
  (mark, is_enough) = each((600, false), (1200, false), (1499, false), (1500, true), (1700, true))
  var session = Session { tape: Tape(Vector(1.6, 1.6)) }
  session.feed_to(mark)
  session.tape.hold_at(Vector(1.6, each(0.6, 2.7)))
  expect session.run_until_fold(2.0) is not none
  expect session.referee.score.done.has(:bounce) == is_enough
}

test "feeding finds the limit, in any rhythm and at any slope" (pause: Tenths, steepness: Tenths) {
  set_time_limit(2m)
  var session = tilted_by(0.05 * F64(steepness))
  session.feed_to(1900)
  while not session.tape.is_folded() {
    session.tape.run_on_to(session.tape.reel.outside + 50)
    _ = session.run_until_fold(0.02 + 0.1 * F64(pause))
  }

  expect session.referee.score.done == [:fold]
}

test "feeding finds the limit while the case is being carried" {
  var session = Session {}
  session.tape.feed_to(5000)
  while session.run_until_fold(0.02) is none {
    session.tape.hold_at(session.tape.hand.position - Vector(0.004, 0.0))
  }

  expect session.referee.score.done == [:fold]
}

test "a blade that's drawn out past its limit and dropped never stood, and earns nothing" {
  var session = Session {}
  session.feed_to(600)
  session.tape.pinch(0)
  session.tape.move_fingers(Vector(each(4.0, 4.5, 5.5), each(1.0, 1.4)))
  session.run(3.0)
  session.tape.unhook()
  expect session.run_until_fold(1.0) is not none
  expect session.referee.score.done == []
}

test "however a blade was held up, folding as it's let go earns nothing" (
  place: Catch?,
  across: Tenths,
  is_turned: Bool,
) {
  set_time_limit(2m)
  var session = Session {}
  if is_turned { session.tape.turn_over() }
  session.feed_to(300)
  if place is some(ring) {
    session.tape.hook_on(ring)
  } else {
    session.tape.pinch(0)
    session.tape.move_fingers(Vector(3.0 + 0.3 * F64(across), 1.3))
  }

  session.run(3.0)
  session.tape.unhook()
  _ = session.run_until_fold(0.9)
  expect session.referee.score.done == []
}

test "a blade that points down sets no record, but can still earn the feats for folding" {
  set_time_limit(2m)
  feat: Feat = each(:fold, :bounce, :upside_down, :pop)
  var session = Session { tape: Tape(Vector(1.6, 2.4)) }
  session.tape.tilt_to(-0.35)
  if feat == :upside_down { session.tape.turn_over() }
  session.feed_to(if feat == :bounce { 1900 } else { 2400 })
  if feat == :bounce { session.tape.shake(:bounce) }
  if feat == :pop { session.tape.feed_to(300) }
  session.run(8.0)
  expect session.referee.score.done.has(feat) and session.referee.score.standout == 0
}
