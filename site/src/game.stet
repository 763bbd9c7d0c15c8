// The page's state, and everything that the player can do to it.
import ./feats { Score }
import ./holds { Hold, Holder, Holds }
import ./noises { Ear }
import ./physics/cups { Cups }
import ./physics/hand { Shake }
import ./physics/pose { tick }
import ./physics/tape { Tape }
import ./referee { Referee }
import ./round { Round }
import ./rules/weak_spot { WeakSpot }
import ./sound
import ./vector { Vector }

pub const starting_place = Vector(1.6, 1.08)
const starting_marks = 600

// What a pointer can drag.
pub type Part = case | blade

pub var tape = opening_tape()
pub live weakest = WeakSpot(@tape.folds.all, @tape.loads, @tape.way_up)
pub live tilt_degrees = @tape.hand.tilt.to_degrees()
pub var is_slow = false
pub var ear = Ear()
pub var pyramid = Cups()
pub var holds = Holds()

var judge = Referee()
pub live score = @judge.score

// A finished round stays here until it's dismissed. `job` is none unless one is under way.
pub var round: Round? = none
pub live job = @round?.job()

// The best that this page's rounds have earned, and whether the latest to finish set the record.
pub var round_score = Score {}
pub var is_new_best = false

// Time that has passed, but is too short to make up a tick.
var spare_seconds = 0.0

// The claim in app.stet lets this off, so it's only for the page's first tape.
fn opening_tape() -> Tape { fresh_tape() }

fn fresh_tape() -> Tape {
  var fresh = Tape(starting_place)
  fresh.run_on_to(starting_marks)
  fresh
}

// `best` is what's saved, for a round that finishes to be compared with.
pub fn advance(real_seconds: F64, best: Score) {
  seconds = if @is_slow { real_seconds / 5.0 } else { real_seconds }
  @holds.steer(edit @tape, seconds)
  joints = @tape.pose.points.size
  @spare_seconds += seconds
  while @spare_seconds >= tick {
    @spare_seconds -= tick
    @tape.advance()
    move_cups()
    @judge.watch(@tape)
    watch_round(best)
    if @ear.listen(@tape) is some(noise) { sound.play(noise) }
  }

  if @tape.pose.points.size != joints { sound.rattle(@tape.reel_speed().abs()) }
}

// The cups are stacked again for each new run, once the case is clear of them.
fn move_cups() {
  is_lined_up =
    @tape.is_held and @tape.grip.is_hooking() and @tape.case_middle().distance_to(cups.place) > 1.0
  if is_lined_up and @pyramid.is_toppled { @pyramid = Cups() }
  @pyramid.advance(@tape.case_middle(), @tape.case_velocity())
}

fn watch_round(best: Score) {
  edit current = @round else return
  won = current.watch(@tape, @pyramid) else return
  @ear.hear_win(won)
  sound.play(:won(won))
  if won == :cups {
    @is_new_best = current.score().beats_round_of(best)
    _ = @round_score.absorb(current.score())
  }
}

pub fn begin(hold: Hold, holder: Holder) { @holds.begin(edit @tape, hold, holder) }
pub fn end(hold: Hold, holder: Holder) { @holds.end(edit @tape, hold, holder) }
pub fn end_all(has_let_go: fn(Holder) -> Bool) { @holds.end_all(edit @tape, has_let_go) }

// A key that's let go in another window is never reported.
task end_holds_on_leaving {
  loop {
    await Window.wait_for(["blur", "visibilitychange"])
    end_all(_ => true)
  }
}

pub fn turn_over() {
  @tape.pick_up()
  @tape.turn_over()
}

pub fn shake(kind: Shake) {
  @tape.pick_up()
  @tape.shake(kind)
}

pub fn tilt_to(degrees: F64) { @tape.tilt_to(degrees.to_radians()) }

pub fn toggle_lock() {
  @holds.give_up_reel()
  if @tape.drive == :released { @tape.lock() } else { @tape.release() }
}

pub fn hook_or_fetch() {
  if not @tape.is_held {
    @tape.pick_up()
    @tape.hold_at(starting_place)
  } else if @tape.grip.is_hooking() {
    @tape.unhook()
  } else {
    @tape.hook_on(@tape.handiest_catch())
  }
}

pub fn pick_up() { @tape.pick_up() }
pub fn pinch(joint: Int) { @tape.pinch(joint) }

// There's none for a blade that the fingers have lost.
pub fn held_at(part: Part) -> Vector? {
  if part == :case { return @tape.hand.position }
  if @tape.grip is :pinched(fingers) { fingers.wanted } else { none }
}

pub fn drag(part: Part, position: Vector) {
  match part {
    :case => @tape.hold_at(position)
    :blade => @tape.move_fingers(position)
  }
}

pub fn let_go(part: Part) {
  if part == :blade { @tape.open_fingers() }
}

pub fn toggle_slow_motion() { @is_slow = not @is_slow }

pub fn begin_or_quit_round() {
  claim identical(@tape, old @tape)

  @round = if @job is none { Round() } else { none }
}

pub fn dismiss_finish() { @round = none }

// The records are saved apart from the referee, so they stay.
pub fn start_over() {
  @tape = fresh_tape()
  @judge = Referee()
  @ear = Ear()
  @pyramid = Cups()
  if @job is not none { @round = none }
}
