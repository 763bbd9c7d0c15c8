// What does and doesn't set Best standout, and earn Beat the limit.
import ../feats { Score }
import ../helpers/session { Session }
import ../helpers/tapes { Tenths }
import ../physics/pose { tick }
import ../physics/tape { Tape }
import ../referee { Referee }
import ../vector { Vector }

test "a blade has to stand for a second to count" {
  // The case is still throughout, and the blade rests on the table until it's wound clear.
  var session = Session { tape: Tape(Vector(2.7, 0.85)) }
  session.feed_to(1800)
  session.referee = Referee()
  session.run(3.0)
  session.tape.feed_to(1200)
  while not session.tape.is_in_midair() { session.run_one_tick() }
  session.run(0.95)
  expect session.referee.score.standout == 0
  session.run(0.1)
  expect 1150 < session.referee.score.standout == session.tape.reel.outside
}

test "a long shot has to be 2.5 m" {
  var session = Session { tape: Tape(Vector(1.6, 0.4)) }
  session.tape.tilt_to(1.0)
  session.tape.feed_to(2499)
  session.run(9.0)
  expect session.referee.score == Score { standout: 2499 }
}

test "a blade that rests on the table isn't standing out" {
  var session = Session { tape: Tape(Vector(2.7, 0.85)) }
  session.feed_to(2700)
  expect not session.tape.is_folded()
  expect session.referee.score.done == [] and session.referee.score.standout < 1700
}

test "a blade that leans on the table's corner isn't standing out" {
  var session = Session { tape: Tape(Vector(2.61, 0.5)) }
  session.tape.tilt_to(0.22)
  session.run(1.5)
  session.feed_to(2600)
  expect not session.tape.is_folded()
  expect session.referee.score.done == [] and session.referee.score.standout < 2200
}

test "a steady blade sets the record from 1 m, wherever Tilt reads -5° or higher" {
  set_time_limit(2m)
  (degrees, is_level) = each(
    (-80.0, false),
    (-30.0, false),
    (-10.0, false),
    (-5.6, false),
    (-5.4, true),
    (-5.0, true),
    (0.0, true),
    (80.0, true),
  )
  var session = Session { tape: Tape(Vector(1.6, if degrees < 0.0 { 2.5 } else { 0.4 })) }
  session.tape.tilt_to(degrees.to_radians())
  session.run(2.0)
  for (mark, record) in [(999, 0), (1000, 1000), (2050, 2050)] {
    session.tape.feed_to(mark)
    session.run(3.0)
    expect session.referee.score == Score { standout: if is_level { record } else { 0 } }
  }
}

test "each dip of the tilt or of the case starts the case's two seconds again" {
  var session = Session {}
  session.tape.feed_to(1200)
  (angle, height) = each((-0.2, 1.08), (0.0, 1.078))
  for _ in 0..5 {
    session.tape.tilt_to(angle)
    session.tape.hold_at(Vector(1.6, height))
    session.run(0.01)
    session.tape.tilt_to(0.0)
    session.tape.hold_at(Vector(1.6, 1.08))
    session.run(1.98)
  }

  expect session.referee.score.standout == 0
  session.run(0.04)
  expect session.referee.score.standout == 1200
}

// A swing pulls the hook down under the case and lets go, which leaves Tilt as it was.
type Aiming = tilt(Tenths) | level | feed(Tenths) | swing

fn Session.aim(edit self, aiming: Aiming) {
  match aiming {
    :tilt(angle) => @tape.tilt_to(0.17 * F64(angle) - 1.4)
    :level => @tape.tilt_to(0.0)
    :feed(length) => @tape.feed_to(2600 - 170 * length)
    :swing => {
      @tape.pinch(0)
      @tape.move_fingers(Vector(2.2, 0.9))
      @run(1.5)
      @tape.unhook()
    }
  }
}

// This goes by where the hook is. A level blade at its limit sags by under 12°.
fn is_hanging(tape: Tape) -> Bool {
  (tape.pose.tip() - tape.pose.throat()).unit().y < (-20.0).to_radians().sin()
}

test "however it's aimed, a blade that has hung in the last second sets no record" (
  moves: [(Aiming, Tenths); 4],
  length: Tenths,
) {
  set_time_limit(5m)
  var session = Session { tape: Tape(Vector(1.6, 2.7)) }, upheld_ticks = 0
  opening: List<(Aiming, Tenths)> = [(:tilt(0), 4), (:feed(length), 10)]
  for (aiming, pause) in opening + moves {
    session.aim(aiming)
    if aiming == :swing { upheld_ticks = 0 }
    for _ in 0..pause * 200 {
      before = copy session.referee.score
      session.run_one_tick()
      upheld_ticks = if is_hanging(session.tape) { 0 } else { upheld_ticks + 1 }
      if upheld_ticks < 360 {
        expect session.referee.score.standout == before.standout
        expect session.referee.score.done.has(:long_shot) == before.done.has(:long_shot)
      }
    }
  }
}

// With the case still, a fed blade snaps at about `snap`. It gets furthest after a rest at `pause`.
table Stance | degrees: F64 | height: F64 | snap: Int | pause: Int {
  level      | 0.0          | 2.4         | 2187      | 2120
  steep      | 54.0         | 0.6         | 2664      | 2540
  turned     | 0.0          | 2.4         | 1170      | 1150
}

type Motion = sink | rise | back_away | tip_down | bounce | waggle

fn Stance.ready(self) -> Session {
  var session = Session { tape: Tape(Vector(1.6, @height)) }
  if self == :turned { session.tape.turn_over() }
  session.tape.tilt_to(@degrees.to_radians())
  session.run(2.0)
  session
}

// Moves the case for one tick, at a speed in meters or radians a second.
fn Session.move(edit self, motion: Motion, speed: F64) {
  (place, stride) = (@tape.hand.position, speed * tick)
  match motion {
    :sink => @tape.hold_at(place - Vector(0.0, stride))
    :rise => @tape.hold_at(place + Vector(0.0, stride))
    :back_away => @tape.hold_at(place - Vector(stride, 0.0))
    :tip_down => @tape.tilt_to(@tape.hand.tilt - stride)
    :bounce => @tape.shake(:bounce)
    :waggle => @tape.shake(:waggle)
  }

  @run_one_tick()
}

fn Session.feed_until_fold(edit self) -> Score {
  @tape.feed_to(5000)
  _ = @run_until_fold(6.0)
  @referee.score
}

// A move begins `lead` before the snap, and a light one goes a few millimeters.
test "however the case is moved during a feed, it earns no longer a standout than a still one" (
  stance: Stance,
  motion: Motion,
  lead: Tenths,
  lightness: Tenths,
  brevity: Tenths,
) {
  set_time_limit(5m)
  var moved = stance.ready()
  moved.tape.feed_to(5000)
  start = stance.snap - 100 - 14 * lead * lead
  while moved.tape.reel.outside < start { moved.run_one_tick() }

  // An early move leaves the blade swaying, but then so does a pause in the feed.
  var still = copy moved
  if lead > 7 {
    for gap in [150, 60, 20, 0] { still.feed_to(stance.pause - gap) }
  }

  for _ in 0..20 + 30 * (10 - brevity) { moved.move(motion, 0.9 / F64(1 + lightness)) }
  (earned, fair) = (moved.feed_until_fold(), still.feed_until_fold())
  expect earned.standout <= fair.standout and fair.standout >= stance.snap - 5
  expect fair.done.has(:long_shot) or not earned.done.has(:long_shot)
}
