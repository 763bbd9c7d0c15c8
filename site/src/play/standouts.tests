// What does and doesn't set Best standout, and earn Beat the limit.
import test_tabs { BrowserTab, becomes_true, css, wait }
import ../feats { Score }
import ../helpers/page {
  feats_done, figure, hold_and_pause, hold_key, open_page, records, slide_to, threshold,
}
import ../helpers/session { Session }
import ../helpers/tapes { Tenths }
import ../physics/pose { tick }
import ../physics/tape { Tape }
import ../referee { Referee }
import ../vector { Vector }

test "a blade has to stand for a second to count" {
  // The case is still throughout, and the blade rests on the table until it's wound clear.
  var session = Session { tape: Tape(Vector(2.7, 0.85)) }
  session.feed_to(1800)
  session.referee = Referee()
  session.run(3.0)
  session.tape.feed_to(1200)
  while not session.tape.is_in_midair() { session.run_one_tick() }
  session.run(0.95)
  expect session.referee.score.standout == 0
  session.run(0.1)
  expect 1150 < session.referee.score.standout == session.tape.reel.outside
}

test "a long shot has to be 2.5 m" {
  var session = Session { tape: Tape(Vector(1.6, 0.4)) }
  session.tape.tilt_to(1.0)
  session.tape.feed_to(2499)
  session.run(9.0)
  expect session.referee.score == Score { standout: 2499 }
}

test "a blade that rests on the table isn't standing out" {
  var session = Session { tape: Tape(Vector(2.7, 0.85)) }
  session.feed_to(2700)
  expect not session.tape.is_folded()
  expect session.referee.score.done == [] and session.referee.score.standout < 1700
}

test "a blade that leans on the table's corner isn't standing out" {
  var session = Session { tape: Tape(Vector(2.61, 0.5)) }
  session.tape.tilt_to(0.22)
  session.run(1.5)
  session.feed_to(2600)
  expect not session.tape.is_folded()
  expect session.referee.score.done == [] and session.referee.score.standout < 2200
}

test "a steady blade sets the record from 1 m, wherever Tilt reads -5° or higher" {
  set_time_limit(2m)
  (degrees, is_level) = each(
    (-80.0, false),
    (-30.0, false),
    (-10.0, false),
    (-5.6, false),
    (-5.4, true),
    (-5.0, true),
    (0.0, true),
    (80.0, true),
  )
  var session = Session { tape: Tape(Vector(1.6, if degrees < 0.0 { 2.5 } else { 0.4 })) }
  session.tape.tilt_to(degrees.to_radians())
  session.run(2.0)
  for (mark, record) in [(999, 0), (1000, 1000), (2050, 2050)] {
    session.tape.feed_to(mark)
    session.run(3.0)
    expect session.referee.score == Score { standout: if is_level { record } else { 0 } }
  }
}

test "each dip of the tilt or of the case starts the case's two seconds again" {
  var session = Session {}
  session.tape.feed_to(1200)
  (angle, height) = each((-0.2, 1.08), (0.0, 1.078))
  for _ in 0..5 {
    session.tape.tilt_to(angle)
    session.tape.hold_at(Vector(1.6, height))
    session.run(0.01)
    session.tape.tilt_to(0.0)
    session.tape.hold_at(Vector(1.6, 1.08))
    session.run(1.98)
  }

  expect session.referee.score.standout == 0
  session.run(0.04)
  expect session.referee.score.standout == 1200
}

// A swing pulls the hook down under the case and lets go, which leaves Tilt as it was.
type Aiming = tilt(Tenths) | level | feed(Tenths) | swing

fn Session.aim(edit self, aiming: Aiming) {
  match aiming {
    :tilt(angle) => @tape.tilt_to(0.17 * F64(angle) - 1.4)
    :level => @tape.tilt_to(0.0)
    :feed(length) => @tape.feed_to(2600 - 170 * length)
    :swing => {
      @tape.pinch(0)
      @tape.move_fingers(Vector(2.2, 0.9))
      @run(1.5)
      @tape.unhook()
    }
  }
}

// This goes by where the hook is. A level blade at its limit sags by under 12°.
fn is_hanging(tape: Tape) -> Bool {
  (tape.pose.tip() - tape.pose.throat()).unit().y < (-20.0).to_radians().sin()
}

test "however it's aimed, a blade that has hung in the last second sets no record" (
  moves: [(Aiming, Tenths); 4],
  length: Tenths,
) {
  set_time_limit(5m)
  var session = Session { tape: Tape(Vector(1.6, 2.7)) }, upheld_ticks = 0
  opening: List<(Aiming, Tenths)> = [(:tilt(0), 4), (:feed(length), 10)]
  for (aiming, pause) in opening + moves {
    session.aim(aiming)
    if aiming == :swing { upheld_ticks = 0 }
    for _ in 0..pause * 200 {
      before = copy session.referee.score
      session.run_one_tick()
      upheld_ticks = if is_hanging(session.tape) { 0 } else { upheld_ticks + 1 }
      if upheld_ticks < 360 {
        expect session.referee.score.standout == before.standout
        expect session.referee.score.done.has(:long_shot) == before.done.has(:long_shot)
      }
    }
  }
}

// With the case still, a fed blade snaps at about `snap`. It gets furthest after a rest at `pause`.
table Stance | degrees: F64 | height: F64 | snap: Int | pause: Int {
  level      | 0.0          | 2.4         | 2187      | 2120
  steep      | 54.0         | 0.6         | 2664      | 2540
  turned     | 0.0          | 2.4         | 1170      | 1150
}

type Motion = sink | rise | back_away | tip_down | bounce | waggle

fn Stance.ready(self) -> Session {
  var session = Session { tape: Tape(Vector(1.6, @height)) }
  if self == :turned { session.tape.turn_over() }
  session.tape.tilt_to(@degrees.to_radians())
  session.run(2.0)
  session
}

// Moves the case for one tick, at a speed in meters or radians a second.
fn Session.move(edit self, motion: Motion, speed: F64) {
  (place, stride) = (@tape.hand.position, speed * tick)
  match motion {
    :sink => @tape.hold_at(place - Vector(0.0, stride))
    :rise => @tape.hold_at(place + Vector(0.0, stride))
    :back_away => @tape.hold_at(place - Vector(stride, 0.0))
    :tip_down => @tape.tilt_to(@tape.hand.tilt - stride)
    :bounce => @tape.shake(:bounce)
    :waggle => @tape.shake(:waggle)
  }

  @run_one_tick()
}

fn Session.feed_until_fold(edit self) -> Score {
  @tape.feed_to(5000)
  _ = @run_until_fold(6.0)
  @referee.score
}

// A move begins `lead` before the snap, and a light one goes a few millimeters.
test "however the case is moved during a feed, it earns no longer a standout than a still one" (
  stance: Stance,
  motion: Motion,
  lead: Tenths,
  lightness: Tenths,
  brevity: Tenths,
) {
  set_time_limit(5m)
  var moved = stance.ready()
  moved.tape.feed_to(5000)
  start = stance.snap - 100 - 14 * lead * lead
  while moved.tape.reel.outside < start { moved.run_one_tick() }

  // An early move leaves the blade swaying, but then so does a pause in the feed.
  var still = copy moved
  if lead > 7 {
    for gap in [150, 60, 20, 0] { still.feed_to(stance.pause - gap) }
  }

  for _ in 0..20 + 30 * (10 - brevity) { moved.move(motion, 0.9 / F64(1 + lightness)) }
  (earned, fair) = (moved.feed_until_fold(), still.feed_until_fold())
  expect earned.standout <= fair.standout and fair.standout >= stance.snap - 5
  expect fair.done.has(:long_shot) or not earned.done.has(:long_shot)
}

test "there's no standout until the player feeds one, and then it's as far as the blade stood"
    with test_tabs {
  set_time_limit(2m)
  tab = open_page(frame_rate: 12)
  wait(3s)
  expect records(tab) == ["0.00 m", "0.00 m", "None"]
  tab.key_down("d")
  expect becomes_true(6s, () => threshold(tab).starts_with("Straightens"))
  expect "2.17 m" <= records(tab)[0] <= "2.19 m"
  expect feats_done(tab) == ["Find the limit"]
}

test "a blade that hangs from the ceiling isn't standing out, even as it's swung up"
    with test_tabs {
  set_time_limit(2m)
  tab = open_page(frame_rate: 20)
  hold_key(tab, "up", 2s)
  tab.type("Tilt", "-80")
  wait(2s)
  slide_to(tab, 2560)
  wait(2s)
  expect threshold(tab).starts_with("Folds") and feats_done(tab) == []
  tab.type("Tilt", "0")
  wait(2s)
  expect records(tab)[0] == "0.00 m" and not feats_done(tab).has("Beat the limit")
}

test "starting low and tilting up beats the limit" with test_tabs {
  set_time_limit(2m)
  tab = open_page(frame_rate: 20)
  hold_key(tab, "down", 1s)
  tab.type("Tilt", "60")
  wait(2s)
  slide_to(tab, 2600)
  expect feats_done(tab) == ["Beat the limit"]
  expect "2.59 m" <= records(tab)[0] <= "2.61 m"
}

fn wait_for_mark(tab: BrowserTab, mark: Int) {
  expect becomes_true(5s, () => figure(tab, "outside") >= mark)
}

test "a blade that's fed out as it falls stands no further than a still one" with test_tabs {
  set_time_limit(2m)
  tab = open_page(frame_rate: 20)
  hold_key(tab, "up", 1.7s)
  wait(2s)
  tab.key_down("d")
  if each(true, false) {
    wait_for_mark(tab, 1800)
    tab.point_at(css("canvas"), 100.0, 130.0)
    tab.pointer_down()
    wait_for_mark(tab, 2000)
    for frame in 1..=24 {
      tab.point_at(css("canvas"), 100.0, 130.0 + 450.0 * F64(frame * frame) / 576.0)
      wait(50ms)
    }

    tab.pointer_up()
  } else {
    wait_for_mark(tab, 2050)
    hold_key(tab, "down", 2s)
  }

  wait(1s)
  expect "2.00 m" <= records(tab)[0] <= "2.18 m" and not feats_done(tab).has("Beat the limit")
}

test "a level blade counts up to where it snaps, even in a hand that trembles" with test_tabs {
  set_time_limit(5m)
  tab = open_page(frame_rate: 20)

  // On a phone, the camera has to pull back as the blade comes out.
  (is_trembling, width) = each((false, 1280), (true, 1280), (true, 390))
  tab.resize(width, 800)
  wait(1s)
  tab.point_at(css("canvas"), 100.0, 130.0)
  if is_trembling { tab.pointer_down() }
  tab.key_down("d")
  for frame in 1..=100 {
    tab.point_at(css("canvas"), 100.0, 130.0 + F64(frame % 2))
    wait(50ms)
  }

  expect records(tab)[0] == "2.18 m"
}

test "a blade that's tilted up counts up to where it snaps" with test_tabs {
  set_time_limit(2m)
  tab = open_page(frame_rate: 20)
  hold_and_pause(tab, "down", 1s)
  hold_key(tab, "w", 1.35s)
  wait(2s)
  hold_key(tab, "d", 5s)
  expect tab.is_visible("Tilt 54°") and records(tab)[0] == "2.66 m"
  expect feats_done(tab).has("Beat the limit")
}
