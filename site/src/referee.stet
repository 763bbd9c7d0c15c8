// Watches a tape tick by tick, and keeps the score.
import ./feats { Feat, Score }
import ./kink_walk { KinkWalk }
import ./physics/pose { tick }
import ./physics/tape { Tape }
import ./streak { Streak }
import ./vector { Vector }

// A hand is still while it stays within this many meters of where it stopped.
const stillness = 0.001

// A case that drops takes weight off the blade, and any move leaves it swaying. After this long,
// the sway is about as much help as a pause in the feed is.
const settling_seconds = 2

// These are lengths of blade, in millimeters. One that's shorter than the first is home.
const least_out = 100
const least_standout = 1000
const least_to_bounce = 1500
const long_shot_length = 2500

// Whip it home takes more than this.
const whip_length = 1000

// The thumb's own stops and starts fold a blade a little before its weight would, but never one
// that's shorter than this.
const least_near_limit = 2000

// Six joints are 30 cm.
const least_walked_joints = 6
const least_skated_meters = 1.0

pub type Referee {
  pub readonly score: Score = Score {},
  // Where the hand stopped and how it was aimed, and how long it has stayed so.
  hand: (Vector, F64)? = none,
  still: Streak = Streak(),
  standing: Streak = Streak(),
  // The last part of that time, in which the case hasn't pointed down.
  level: Streak = Streak(),
  // Whether Wind in has shortened a folded blade, since it last stood or went home.
  has_wound_a_fold: Bool = false,
  walk: KinkWalk = KinkWalk(),
  released_marks: Int = 0,
  skated_meters: F64 = 0.0,
}
  // No feat is ever taken back, and no record gets worse.
  claim every method {
    (every feat in old @score.done { @score.done.has(feat) })
      and @score.standout >= old @score.standout
      and @score.skate >= old @score.skate
  }

pub fn Referee.new() -> Referee { Referee {} }

spec fn Referee.has_earned(self, earlier: Referee, feat: Feat) -> Bool {
  @score.done.has(feat) and not earlier.score.done.has(feat)
}

// The blade is straight and in midair, Tilt reads -5° or higher, and the case really does point no
// more than 7° down, which has a sine of -0.122.
spec fn stands_out(tape: Tape) -> Bool {
  tape.folds.all.is_empty()
    and tape.is_in_midair()
    and tape.hand.tilt.to_degrees() > -5.5
    and tape.pose.angle.sin() > -0.122
}

pub fn Referee.watch(edit self, tape: Tape) {
  // A blade that hangs never raises the record, or beats the limit.
  claim if @score.standout != old @score.standout {
    stands_out(tape) and 1000 <= @score.standout == tape.reel.outside
  }

  claim if @has_earned(old self, :long_shot) { stands_out(tape) and tape.reel.outside >= 2500 }

  // Nor does one whose case is on the move, or has only just stopped.
  claim if @score.standout != old @score.standout or @has_earned(old self, :long_shot) {
    @still.ticks > 720
  }

  // That time only runs while the hand is within a millimeter of one place, and doesn't turn.
  claim @still.ticks == 0
    or (@still.ticks == old @still.ticks + 1
      and identical(@hand, old @hand)
      and @hand is some((place, aim))
      and tape.hand.shaken_position().distance_to(place) <= 0.001
      and tape.hand.aim == aim)

  // A short blade can't be bounced off.
  claim if @has_earned(old self, :bounce) {
    not tape.folds.all.is_empty() and tape.reel.outside >= 1500
  }

  // A case that's held, or is in the air, adds nothing to a skate, its record or its feat.
  claim if tape.is_held or not tape.is_case_on_floor() {
    @score.skate == old @score.skate
      and not @has_earned(old self, :skate)
      and identical(@skated_meters, if tape.is_held { 0.0 } else { old @skated_meters })
  }

  @watch_hand(tape)
  @watch_folds(tape)
  @watch_walk(tape)
  @watch_standing(tape)
  @watch_standout(tape)
  @watch_pop(tape)
  @watch_whip(tape)
  @watch_skate(tape)
}

fn Referee.watch_hand(edit self, tape: Tape) {
  (position, aim) = (tape.hand.shaken_position(), tape.hand.aim)
  is_still =
    @hand is some((place, angle)) and position.distance_to(place) <= stillness and aim == angle
  @still.count(is_still)
  if not is_still { @hand = (position, aim) }
}

fn Referee.watch_folds(edit self, tape: Tape) {
  if not tape.is_folded() or not @has_stood() or tape.drive == :released { return }

  is_at_limit =
    tape.is_too_heavy() or (@still.has_passed(seconds: 1) and tape.reel.outside >= least_near_limit)
  if tape.way_up == :upside_down {
    if tape.folds.all.any(fold => fold.bend == :down) { @award(:upside_down) }
  } else if is_at_limit {
    @award(:fold)
  } else if tape.is_in_midair() and tape.reel.outside >= least_to_bounce {
    @award(:bounce)
  }
}

// The waggle has to be hard enough for the folds to feel it.
fn Referee.watch_walk(edit self, tape: Tape) {
  @walk.watch(tape.hand.shaken_position(), tape.folds.all)
  if tape.folds.waggle > 0 and @walk.joints() >= least_walked_joints { @award(:waggle) }
}

// A blade only counts once it has stood by itself for a second, so one that's falling doesn't.
fn Referee.has_stood(self) -> Bool { @standing.has_passed(seconds: 1) }

fn Referee.watch_standing(edit self, tape: Tape) {
  is_standing = tape.is_standing()
  @standing.count(is_standing)
  @level.count(is_standing and tape.is_level_or_higher())
}

fn Referee.watch_pop(edit self, tape: Tape) {
  if tape.was_wound_in and tape.is_folded() { @has_wound_a_fold = true }
  if tape.reel.outside < least_out { @has_wound_a_fold = false }
  if not @has_stood() { return }

  if @has_wound_a_fold { @award(:pop) }
  @has_wound_a_fold = false
}

fn Referee.watch_standout(edit self, tape: Tape) {
  is_steady = @level.has_passed(seconds: 1) and @still.has_passed(settling_seconds)
  if is_steady and tape.reel.outside >= least_standout {
    @score.standout = max(@score.standout, tape.reel.outside)
    if tape.reel.outside >= long_shot_length { @award(:long_shot) }
  }
}

fn Referee.watch_whip(edit self, tape: Tape) {
  if tape.reel.outside == 0 and @released_marks > whip_length and tape.is_held { @award(:whip) }
  @released_marks = if tape.drive == :released {
    max(@released_marks, tape.reel.outside)
  } else {
    0
  }
}

// Only the ground that's covered on the floor counts, and not a flight, a hop or a swing.
fn Referee.watch_skate(edit self, tape: Tape) {
  if tape.is_held {
    @skated_meters = 0.0
  } else if tape.is_case_on_floor() {
    @skated_meters += tape.case_velocity().x.abs() * tick
    @score.skate = max(@score.skate, (@skated_meters * 1000.0).to_int_clamped())
    if @skated_meters >= least_skated_meters { @award(:skate) }
  }
}

fn Referee.award(edit self, feat: Feat) {
  if not @score.done.has(feat) { @score.done.push(feat) }
}
