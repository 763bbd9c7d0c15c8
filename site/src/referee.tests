import ./feats { asked_length }
import ./helpers/session { Session }
import ./helpers/tapes { Tenths, is_folded, run }
import ./physics/room { Catch }
import ./rules/reel { Reel }
import ./units { Units, goal_in_inches }
import ./vector { Vector }

// Does what a feat's hint says, with a fresh tape and referee. `marks` replaces the hint's length.
fn after_hint(feat: Feat, marks: Int? = none) -> Score {
  var session = Session {}
  session.feed_to(600)
  match feat {
    :fold => session.feed_to(2400)
    :waggle => {
      session.feed_to(2400)
      session.tape.shake(:waggle)
    }
    :pop => {
      session.feed_to(2400)
      session.feed_to(300)
    }
    :whip => {
      session.feed_to(marks else 1100)
      session.tape.release()
    }
    :skate => {
      session.tape.hook_on(:table_leg)
      session.run(2.0)
      session.tape.release()
    }
    :upside_down => {
      session.tape.turn_over()
      session.feed_to(1300)
    }
    :bounce => {
      session.feed_to(marks else 1800)
      session.tape.shake(:bounce)
    }
    :long_shot => {
      // This is about as fast as the arrow keys. One sudden drop would bounce the blade into a
      // fold.
      for centimeters in reverse 40..108 {
        session.tape.hold_at(Vector(1.6, F64(centimeters) / 100.0))
        session.run(0.012)
      }

      session.tape.tilt_to(1.0)
      session.run(2.0)
      session.feed_to(marks else 2500)
    }
    :steady_hand => panic("a round earns this one, and not the referee")
  }

  session.run(5.0)
  session.referee.score
}

test "each hint earns its own feat, and no other but the fold that it may need first" {
  feat = each(Feat.all.filter(other => other != :steady_hand))
  expected: List<Feat> = if feat is :waggle | :pop { [:fold, feat] } else { [feat] }
  expect after_hint(feat).done == expected
}

test "a hint in feet and inches is enough, from the first mark at which the gauge meets it" {
  feat = each(Feat.whip, Feat.bounce, Feat.long_shot)
  (_, millimeters) = asked_length(feat) else panic("its hint has a length")
  var reel = Reel()
  while Units.imperial.readings(reel).0 != goal_in_inches(millimeters) { reel.turn(1) }
  expect after_hint(feat, marks: reel.outside).done == [feat]
}

test "the long shot sets a record of its own length" {
  expect after_hint(:long_shot).standout == 2500
}

test "a kink that rolls as the case is lowered, lifted or carried hasn't been walked" {
  var session = Session {}
  session.feed_to(2300)
  session.tape.hold_at(
    each(Vector(1.6, 0.02), Vector(1.6, 2.0), Vector(0.5, 1.08), Vector(2.6, 1.08))
  )
  session.run(5.0)
  expect session.referee.score.done == [:fold]
}

test "at any length, Waggle walks a kink and Bounce doesn't" {
  set_time_limit(2m)
  var session = Session {}
  session.tape.feed_to(each(2200, 3000, 5000))
  session.run(12.0)
  session.tape.shake(:bounce)
  session.run(5.0)
  expect session.referee.score.done == [:fold]
  session.tape.shake(:waggle)
  session.run(3.0)
  expect session.referee.score.done == [:fold, :waggle]
}

test "shaking the case by hand walks a kink, but only from side to side" {
  (stroke, expected): (Vector, List<Feat>) =
    each((Vector(0.15, 0.02), [:fold, :waggle]), (Vector(0.04, 0.15), [:fold]))
  seconds = each(0.1, 0.2)
  var session = Session {}
  session.feed_to(2400)
  for i in 1..=16 {
    session.tape.hold_at(Vector(1.6, 1.08) + stroke * F64(i % 2))
    session.run(seconds)
  }

  expect session.referee.score.done == expected
}

test "a kink has been walked once it's 30 cm from where it was, and no sooner" {
  var session = Session { tape: Tape(Vector(1.6, 1.6)) }
  session.tape.turn_over()
  session.feed_to(1300)
  expect session.tape.folds.all.size == 1
  start = session.tape.folds.all[0].joint
  session.tape.shake(:waggle)
  for _ in 0..720 {
    session.run_one_tick()
    if session.referee.score.done.has(:waggle) { break }
  }

  // This overlong blade can fold again behind the kink.
  expect session.tape.folds.all.map(fold => (start - fold.joint) * 5).max() == 30
}

test "a blade has to stand for a second to count" {
  // The case is still throughout, and the blade rests on the table until it's wound clear.
  var session = Session { tape: Tape(Vector(2.7, 0.85)) }
  session.feed_to(1800)
  session.referee = Referee()
  session.run(3.0)
  session.tape.feed_to(1200)
  while not session.tape.is_in_midair() { session.run_one_tick() }
  session.run(0.95)
  expect session.referee.score.standout == 0
  session.run(0.1)
  expect 1150 < session.referee.score.standout == session.tape.reel.outside
}

test "a long shot has to be 2.5 m" {
  var session = Session { tape: Tape(Vector(1.6, 0.4)) }
  session.tape.tilt_to(1.0)
  session.tape.feed_to(2499)
  session.run(9.0)
  expect session.referee.score == Score { standout: 2499 }
}

test "a folded blade that's whipped home hasn't popped straight" {
  var session = Session {}
  session.feed_to(2400)
  session.tape.release()
  session.run(4.0)
  expect session.referee.score.done == [:fold, :whip]
}

test "a skate earns its feat as it reaches a meter" {
  var session = Session {}
  session.tape.hook_on(:table_leg)
  session.run(2.0)
  session.tape.release()
  for _ in 0..200 {
    session.run(0.01)
    expect session.referee.score.done.has(:skate) == (session.referee.score.skate >= 1000)
  }

  expect session.referee.score.done == [:skate]
}

test "a short whip earns nothing" {
  var session = Session {}
  session.feed_to(900)
  session.tape.release()
  session.run(3.0)
  expect session.referee.score == Score {}
}

test "a blade that rests on the table isn't standing out" {
  var session = Session { tape: Tape(Vector(2.7, 0.85)) }
  session.feed_to(2700)
  expect session.tape.folds.all.is_empty()
  expect session.referee.score.done == [] and session.referee.score.standout < 1700
}

test "a skate is as long as the floor that the case covers" {
  var session = Session { tape: Tape(Vector(3.7, 0.03)) }
  session.tape.hook_on(:table_leg)
  session.run(2.0)
  session.tape.release()
  session.run(4.0)
  expect F64(session.referee.score.skate)
    .is_near((session.tape.case_position().x - 3.7) * 1000.0, 20.0)
  expect session.referee.score.done == [:skate]
}

// The case is 22 cm by 20, and its corners are rounded by 4.5.
fn floor_clearance(tape: Tape) -> F64 {
  angle = tape.pose.angle
  tape.case_middle().y - 0.065 * angle.sin().abs() - 0.055 * angle.cos().abs() - 0.045
}

// A run that's locked early leaves the case to swing, to graze the floor or to slide to a stop.
test "however a case is let go, its skate is the ground that it covers while it touches the floor" (
  ring: Catch,
  distance: Tenths,
  height: Tenths,
  lock_after: Tenths?,
  is_turned: Bool,
) {
  set_time_limit(5m)
  start = Vector(3.6 - 0.2 * F64(distance), 0.15 + 0.1 * F64(height))
  var session = Session { tape: Tape(start) }, covered = 0.0
  if is_turned { session.tape.turn_over() }
  session.tape.hook_on(ring)
  session.run(2.5)
  session.tape.release()
  for ticks in 0..1800 {
    if lock_after is some(tenths) and ticks == 36 * tenths { session.tape.lock() }
    before = session.tape.case_position().x
    session.run_one_tick()
    if not session.tape.is_held and floor_clearance(session.tape) < 0.0 {
      covered += (session.tape.case_position().x - before).abs()
    }
  }

  score = session.referee.score
  expect F64(score.skate).is_near(1000.0 * covered, 1.001)
  expect score.done.has(:skate) == (score.skate >= 1000)
}

test "a blade that leans on the table's corner isn't standing out" {
  var session = Session { tape: Tape(Vector(2.61, 0.5)) }
  session.tape.tilt_to(0.22)
  session.run(1.5)
  session.feed_to(2600)
  expect session.tape.folds.all.is_empty()
  expect session.referee.score.done == [] and session.referee.score.standout < 2200
}

test "bouncing a blade that's just short of its limit doesn't find the limit" {
  var session = Session {}
  session.feed_to(2050)
  session.tape.shake(:bounce)
  session.run(3.0)
  expect session.referee.score.done == [:bounce]
}

test "an upside-down blade that's jerked into folding the strong way hasn't folded the weak way" {
  var session = Session {}
  session.tape.turn_over()
  session.feed_to(900)
  session.tape.hold_at(Vector(1.6, 0.3))
  while session.tape.folds.all.is_empty() { session.run_one_tick() }
  expect session.tape.folds.all.map(fold => fold.bend) == [:up]
  expect session.referee.score.done == []
}

type Jolt = bounce | drop | lift | tilt

fn tilted_by(angle: F64) -> Session {
  var session = Session {}
  session.tape.tilt_to(angle)
  session.run(2.0)
  session
}

test "a jolt that folds a standing blade earns the feat for just that" (
  jolt: Jolt,
  shortness: Tenths,
  steepness: Tenths,
  is_turned: Bool,
) {
  set_time_limit(2m)
  var session = tilted_by(0.06 * F64(steepness))
  if is_turned { session.tape.turn_over() }
  session.feed_to((if is_turned { 1100 } else { 2060 }) - 30 * shortness)
  expect session.tape.folds.all.is_empty()
  match jolt {
    :bounce => session.tape.shake(:bounce)
    :drop => session.tape.hold_at(Vector(1.6, 0.6))
    :lift => session.tape.hold_at(Vector(1.6, 1.4))
    :tilt => session.tape.tilt_to(0.7)
  }

  expected: List<Feat> = match (is_turned, session.run_until_fold(2.0)) {
    (false, some(_)) => [:bounce]
    (true, some(:down)) => [:upside_down]
    else => []
  }

  expect session.referee.score.done == expected
}

test "feeding finds the limit, in any rhythm and at any slope" (pause: Tenths, steepness: Tenths) {
  set_time_limit(2m)
  var session = tilted_by(0.05 * F64(steepness))
  session.feed_to(1900)
  while session.tape.folds.all.is_empty() {
    session.tape.run_on_to(session.tape.reel.outside + 50)
    _ = session.run_until_fold(0.02 + 0.1 * F64(pause))
  }

  expect session.referee.score.done == [:fold]
}

test "feeding finds the limit while the case is being carried" {
  var session = Session {}
  session.tape.feed_to(5000)
  while session.run_until_fold(0.02) is none {
    session.tape.hold_at(session.tape.hand.position - Vector(0.004, 0.0))
  }

  expect session.referee.score.done == [:fold]
}

test "a blade that's drawn out past its limit and dropped never stood, and earns nothing" {
  var session = Session {}
  session.feed_to(600)
  session.tape.pinch(0)
  session.tape.move_fingers(Vector(each(4.0, 4.5, 5.5), each(1.0, 1.4)))
  session.run(3.0)
  session.tape.unhook()
  expect session.run_until_fold(1.0) is not none
  expect session.referee.score.done == []
}

test "however a blade was held up, folding as it's let go earns nothing" (
  place: Catch?,
  across: Tenths,
  is_turned: Bool,
) {
  set_time_limit(2m)
  var session = Session {}
  if is_turned { session.tape.turn_over() }
  session.feed_to(300)
  if place is some(ring) {
    session.tape.hook_on(ring)
  } else {
    session.tape.pinch(0)
    session.tape.move_fingers(Vector(3.0 + 0.3 * F64(across), 1.3))
  }

  session.run(3.0)
  session.tape.unhook()
  _ = session.run_until_fold(0.9)
  expect session.referee.score.done == []
}

test "a steady blade sets the record from 1 m, wherever Tilt reads -5° or higher" {
  set_time_limit(2m)
  (degrees, is_level) = each(
    (-80.0, false),
    (-30.0, false),
    (-10.0, false),
    (-5.6, false),
    (-5.4, true),
    (-5.0, true),
    (0.0, true),
    (80.0, true),
  )
  var session = Session { tape: Tape(Vector(1.6, if degrees < 0.0 { 2.5 } else { 0.4 })) }
  session.tape.tilt_to(degrees.to_radians())
  session.run(2.0)
  for (mark, record) in [(999, 0), (1000, 1000), (2050, 2050)] {
    session.tape.feed_to(mark)
    session.run(3.0)
    expect session.referee.score == Score { standout: if is_level { record } else { 0 } }
  }
}

test "a blade that points down sets no record, but can still earn the feats for folding" {
  set_time_limit(2m)
  feat: Feat = each(:fold, :bounce, :upside_down, :pop)
  var session = Session { tape: Tape(Vector(1.6, 2.4)) }
  session.tape.tilt_to(-0.35)
  if feat == :upside_down { session.tape.turn_over() }
  session.feed_to(if feat == :bounce { 1900 } else { 2400 })
  if feat == :bounce { session.tape.shake(:bounce) }
  if feat == :pop { session.tape.feed_to(300) }
  session.run(8.0)
  expect session.referee.score.done.has(feat) and session.referee.score.standout == 0
}

test "each dip of the tilt or of the case starts the case's two seconds again" {
  var session = Session {}
  session.tape.feed_to(1200)
  (angle, height) = each((-0.2, 1.08), (0.0, 1.078))
  for _ in 0..5 {
    session.tape.tilt_to(angle)
    session.tape.hold_at(Vector(1.6, height))
    session.run(0.01)
    session.tape.tilt_to(0.0)
    session.tape.hold_at(Vector(1.6, 1.08))
    session.run(1.98)
  }

  expect session.referee.score.standout == 0
  session.run(0.04)
  expect session.referee.score.standout == 1200
}

// A swing pulls the hook down under the case and lets go, which leaves Tilt as it was.
type Aiming = tilt(Tenths) | level | feed(Tenths) | swing

fn Session.aim(edit self, aiming: Aiming) {
  match aiming {
    :tilt(angle) => @tape.tilt_to(0.17 * F64(angle) - 1.4)
    :level => @tape.tilt_to(0.0)
    :feed(length) => @tape.feed_to(2600 - 170 * length)
    :swing => {
      @tape.pinch(0)
      @tape.move_fingers(Vector(2.2, 0.9))
      @run(1.5)
      @tape.unhook()
    }
  }
}

// This goes by where the hook is. A level blade at its limit sags by under 12°.
fn is_hanging(tape: Tape) -> Bool {
  (tape.pose.tip() - tape.pose.throat()).unit().y < (-20.0).to_radians().sin()
}

test "however it's aimed, a blade that has hung in the last second sets no record" (
  moves: [(Aiming, Tenths); 4],
  length: Tenths,
) {
  set_time_limit(5m)
  var session = Session { tape: Tape(Vector(1.6, 2.7)) }, upheld_ticks = 0
  opening: List<(Aiming, Tenths)> = [(:tilt(0), 4), (:feed(length), 10)]
  for (aiming, pause) in opening + moves {
    session.aim(aiming)
    if aiming == :swing { upheld_ticks = 0 }
    for _ in 0..pause * 200 {
      before = copy session.referee.score
      session.run_one_tick()
      upheld_ticks = if is_hanging(session.tape) { 0 } else { upheld_ticks + 1 }
      if upheld_ticks < 360 {
        expect session.referee.score.standout == before.standout
        expect session.referee.score.done.has(:long_shot) == before.done.has(:long_shot)
      }
    }
  }
}

// With the case still, a fed blade snaps at about `snap`. It gets furthest after a rest at `pause`.
table Stance | degrees: F64 | height: F64 | snap: Int | pause: Int {
  level      | 0.0          | 2.4         | 2187      | 2120
  steep      | 54.0         | 0.6         | 2664      | 2540
  turned     | 0.0          | 2.4         | 1170      | 1150
}

type Motion = sink | rise | back_away | tip_down | bounce | waggle

fn Stance.ready(self) -> Session {
  var session = Session { tape: Tape(Vector(1.6, @height)) }
  if self == :turned { session.tape.turn_over() }
  session.tape.tilt_to(@degrees.to_radians())
  session.run(2.0)
  session
}

// Moves the case for one tick, at a speed in meters or radians a second.
fn Session.move(edit self, motion: Motion, speed: F64) {
  (place, stride) = (@tape.hand.position, speed * tick)
  match motion {
    :sink => @tape.hold_at(place - Vector(0.0, stride))
    :rise => @tape.hold_at(place + Vector(0.0, stride))
    :back_away => @tape.hold_at(place - Vector(stride, 0.0))
    :tip_down => @tape.tilt_to(@tape.hand.tilt - stride)
    :bounce => @tape.shake(:bounce)
    :waggle => @tape.shake(:waggle)
  }

  @run_one_tick()
}

fn Session.feed_until_fold(edit self) -> Score {
  @tape.feed_to(5000)
  _ = @run_until_fold(6.0)
  @referee.score
}

// A move begins `lead` before the snap, and a light one goes a few millimeters.
test "however the case is moved during a feed, it earns no longer a standout than a still one" (
  stance: Stance,
  motion: Motion,
  lead: Tenths,
  lightness: Tenths,
  brevity: Tenths,
) {
  set_time_limit(5m)
  var moved = stance.ready()
  moved.tape.feed_to(5000)
  start = stance.snap - 100 - 14 * lead * lead
  while moved.tape.reel.outside < start { moved.run_one_tick() }

  // An early move leaves the blade swaying, but then so does a pause in the feed.
  var still = copy moved
  if lead > 7 {
    for gap in [150, 60, 20, 0] { still.feed_to(stance.pause - gap) }
  }

  for _ in 0..20 + 30 * (10 - brevity) { moved.move(motion, 0.9 / F64(1 + lightness)) }
  (earned, fair) = (moved.feed_until_fold(), still.feed_until_fold())
  expect earned.standout <= fair.standout and fair.standout >= stance.snap - 5
  expect fair.done.has(:long_shot) or not earned.done.has(:long_shot)
}

test "whatever the jolt, Bounce it off takes 1.5 m" {
  set_time_limit(2m)
  (mark, is_enough) = each((600, false), (1200, false), (1499, false), (1500, true), (1700, true))
  var session = Session { tape: Tape(Vector(1.6, 1.6)) }
  session.feed_to(mark)
  session.tape.hold_at(Vector(1.6, each(0.6, 2.7)))
  expect session.run_until_fold(2.0) is not none
  expect session.referee.score.done.has(:bounce) == is_enough
}

// A jerk folds a short blade for a moment, and a snatch is a release that's locked again at once.
type Handling = jerk | wind_in | tap_in | feed_out | tap_out | snatch | hook | unhook

fn Session.handle(edit self, handling: Handling) {
  match handling {
    :jerk => @tape.hold_at(Vector(1.6, if @tape.hand.position.y > 1.5 { 1.0 } else { 2.0 }))
    :wind_in => @tape.feed_to(0)
    :tap_in => @tape.run_on_to(@tape.reel.outside - 50)
    :feed_out => @tape.feed_to(5000)
    :tap_out => @tape.run_on_to(@tape.reel.outside + 50)
    :snatch => @tape.release()
    :hook => @tape.hook_on(:table_edge)
    :unhook => @tape.unhook()
  }
}

// What has become of the blade's folds since it was last home. Only `popped` earns the feat.
type Mending = unfolded | folded | wound | sprang_back | popped

// Follows README's rule for Pop it straight, going by which button the player pressed last.
data PopWitness { mending: Mending = :unfolded, is_winding: Bool = false, standing_ticks: Int = 0 }

fn PopWitness.watch(edit self, marks_before: Int, tape: Tape) {
  is_folded = not tape.folds.all.is_empty()
  @standing_ticks = if not is_folded and tape.is_in_midair() { @standing_ticks + 1 } else { 0 }
  @mending = match @mending {
    :popped => :popped
    _ if tape.reel.outside < 100 => :unfolded
    _ if is_folded and @is_winding and tape.reel.outside < marks_before => :wound
    :unfolded | :sprang_back if is_folded => :folded
    :folded if @standing_ticks > 360 => :sprang_back
    :wound if @standing_ticks > 360 => :popped
    else => @mending
  }

  if tape.drive == :locked { @is_winding = false }
}

// Each move is followed by a pause, in twentieths of a second, and then the blade is left to
// settle.
fn mending_after(moves: [(Handling, Int)]) -> Mending {
  var session = Session { tape: Tape(Vector(1.6, 2.0)) }, witness = PopWitness {}
  session.tape.feed_to(600)
  session.run(2.0)
  for (handling, pause) in moves + [(Handling.unhook, 0), (Handling.tap_out, 60)] {
    session.handle(handling)
    if handling is not :jerk | :hook | :unhook {
      witness.is_winding = handling is :wind_in | :tap_in
    }

    for _ in 0..pause * 18 {
      marks = session.tape.reel.outside
      session.run_one_tick()
      witness.watch(marks, session.tape)
      expect session.referee.score.done.has(:pop) == (witness.mending == :popped)
    }

    if handling == :snatch { session.tape.lock() }
  }

  witness.mending
}

test "however a blade is handled, it only pops straight if Wind in shortened it while folded" (
  moves: [(Handling, Tenths); 6],
) {
  set_time_limit(5m)
  _ = mending_after([(Handling.jerk, 2)] + moves.map(((move, pause)) => (move, Int(pause))))
}

test "a hold or a tap of Wind in pops a fold, but no other way of moving the blade does" {
  expect mending_after([(:jerk, 2), (:wind_in, 4)]) == :popped
  expect mending_after([(:jerk, 2), (:tap_in, 6)]) == :popped
  expect mending_after([(:jerk, 2), (:snatch, 2)]) == :sprang_back
  expect mending_after([(:tap_in, 8), (:tap_in, 8), (:jerk, 2), (:tap_out, 4)]) == :sprang_back
}

test "winding in before the fold, or winding an earlier fold home, doesn't pop it" {
  expect mending_after([(:tap_in, 8), (:jerk, 40)]) == :sprang_back
  expect mending_after([(:jerk, 2), (:wind_in, 30), (:jerk, 30), (:feed_out, 20), (:jerk, 2)])
    == :sprang_back
}

test "a tap of Wind in counts even in the tick that it ends" {
  expect mending_after([(:jerk, 2), (:jerk, 0), (:jerk, 0), (:jerk, 0), (:snatch, 1), (:tap_in, 1)])
    == :popped
}
