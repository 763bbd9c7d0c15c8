// The whole tape measure. The physics proposes lengths and loads, and the rules decide what becomes
// of the marks and the folds.
import ../rules/folds { Fold, Folds, Load }
import ../rules/reel { Reel, full_tape }
import ../rules/section { WayUp }
import ../vector { Vector }
import ./blade
import ./case
import ./drive { Drive, Slip }
import ./grip { Fingers, Grip }
import ./hand { Hand, Shake, steepest_tilt }
import ./pose { Pose, marks_per_link, throat_depth, tick }
import ./room { Catch }
import ./step { Step }

// A step nearly always settles in two or three rounds. This bounds the work of a crash.
const most_rounds = 8

const seconds_to_turn_over = 0.2

// A waggle counts from the first of these accelerations, and is in full swing at the second.
const least_shaking = 1.5
const full_shaking = 4.0
const shaking_memory_seconds = 0.5

pub type Tape {
  pub readonly reel: Reel = Reel(),
  pub readonly folds: Folds = Folds(),
  pub readonly loads: List<Load> = [0, 0],
  // The loads that the folds last answered, before any joint passed the mouth.
  pub readonly answered_loads: List<Load> = [0, 0],
  pub readonly way_up: WayUp = :right_way_up,
  // This follows `way_up` as the case rolls over, from 1 the right way up to -1 upside down.
  pub readonly uprightness: F64 = 1.0,
  pub readonly drive: Drive = :locked,
  // Whether Wind in shortened the blade in the last tick. The drive may have locked since.
  pub readonly was_wound_in: Bool = false,
  pub readonly is_held: Bool = true,
  // Where the mouth was, if the case went loose in the last tick. `is_held` can't say, since the
  // case can be picked up and let go again between two ticks.
  pub readonly went_loose_at: Vector? = none,
  pub readonly hand: Hand,
  pub readonly grip: Grip = :free,
  pub readonly pose: Pose,
  // The pose one tick ago, from which everything's speed follows.
  earlier: Pose,
  // The case's acceleration, averaged over the last moments.
  shaking: F64 = 0.0,
}
  // Only a tick changes the folds or the marks. No control does, including one that's added later.
  claim every method except [advance, match_joints] {
    @folds.all == old @folds.all and @reel == old @reel
  }

// A closed tape, held level at a position.
pub fn Tape.new(position: Vector) -> Tape {
  claim result.folds.all.is_empty() and result.reel.outside == 0

  closed = Pose.closed(position - case.balance_point, 0.0)
  Tape { hand: Hand { position }, pose: closed, earlier: closed }
}

pub fn Tape.case_position(self) -> Vector { @pose.on_case(case.balance_point) }
pub fn Tape.mouth(self) -> Vector { @pose.on_case(Vector(throat_depth, 0.0)) }
pub fn Tape.case_middle(self) -> Vector { @pose.on_case(case.middle(@uprightness)) }

// The joint that fingers at a point would take hold of. They favor the hook, and leave the case
// alone.
pub fn Tape.joint_near(self, point: Vector, reach: F64) -> Int? {
  if point.distance_to(@case_middle()) < case.width / 2.0 { return none }
  if point.distance_to(@pose.tip()) < 1.5 * reach { return 0 }
  distances = @pose.points[..@pose.last_joint()].map(joint => joint.distance_to(point))
  nearest = try distances.min()
  if nearest < reach { distances.find(nearest) } else { none }
}

// The catch that the hook is beside, or else a low one that gives the case a good run.
pub fn Tape.handiest_catch(self) -> Catch {
  is_by_table = (@case_position().x - Catch.table_leg.x).abs() < 1.0
  room.catch_near(@pose.tip()) else if is_by_table { Catch.sideboard_foot } else { Catch.table_leg }
}

// In meters a second, and negative while the blade winds in.
pub fn Tape.reel_speed(self) -> F64 { (@pose.paid_out - @earlier.paid_out) / tick }

pub fn Tape.case_velocity(self) -> Vector {
  (@case_position() - @earlier.on_case(case.balance_point)) / tick
}

// Whether nothing but the hand on the case is holding the blade up.
pub fn Tape.is_in_midair(self) -> Bool {
  @is_held and @grip == :free and not blade.is_touching_room(@pose)
}

pub fn Tape.is_folded(self) -> Bool { not @folds.all.is_empty() }
pub fn Tape.is_standing(self) -> Bool { not @is_folded() and @is_in_midair() }

pub fn Tape.is_case_on_floor(self) -> Bool { case.is_on_floor(@pose, @uprightness) }

// Whether Tilt reads -5° or higher, once it's rounded, and the case has got there. The wrist lags
// far behind a sudden tilt, and also gives a little under the blade, so the case may point 7°
// down, which has a sine of -0.122.
pub fn Tape.is_level_or_higher(self) -> Bool {
  @hand.tilt.to_degrees() > -5.5 and @pose.angle.sin() > -0.122
}

// Whether the blade's weight would fold it even if it were held quite still.
pub fn Tape.is_too_heavy(self) -> Bool { section.strain(blade.weight_load(@pose), @way_up) > 1.0 }

pub fn Tape.position_of(self, fold: Fold) -> Vector {
  @pose.points[fold.joint].toward(@pose.points[fold.joint + 1], 0.5)
}

// Slides the blade out or in to a mark, and locks it there.
pub fn Tape.feed_to(edit self, mark: Int) { @drive = :feeding(mark.clamp(0, full_tape)) }

// The same, but it's locked where it is if anything holds it back or drags it on.
pub fn Tape.run_on_to(edit self, mark: Int) { @drive = :running_on(mark.clamp(0, full_tape)) }

pub fn Tape.release(edit self) { @drive = :released }
pub fn Tape.lock(edit self) { @drive = :locked }

pub fn Tape.hold_at(edit self, position: Vector) { @hand.position = within_reach(position) }

// The nearest place that a hand can get to, which is 2 cm short of each side of the room.
pub fn within_reach(position: Vector) -> Vector { room.within_walls(position, 0.02) }

pub fn Tape.tilt_to(edit self, angle: F64) {
  @hand.tilt = angle.clamp(-steepest_tilt, steepest_tilt)
}

pub fn Tape.shake(edit self, shake: Shake) { @hand.start(shake) }

pub fn Tape.turn_over(edit self) {
  @way_up = if @way_up == :right_way_up { :upside_down } else { :right_way_up }
}

pub fn Tape.pinch(edit self, joint: Int) { @grip = :pinched(Fingers(joint, @pose.points[joint])) }

pub fn Tape.move_fingers(edit self, position: Vector) {
  if edit @grip is :pinched(fingers) { fingers.wanted = within_reach(position) }
}

// A hook that's let go by a catch is put on it.
pub fn Tape.open_fingers(edit self) {
  :pinched(fingers) = @grip else return
  found = if fingers.joint == 0 { room.catch_near(fingers.wanted) } else { none }
  @grip = if found is some(place) { :carried(fingers, place, 0.0) } else { :free }
}

pub fn Tape.hook_on(edit self, place: Catch) {
  @grip = :carried(Fingers(0, @pose.tip()), place, 0.0)
}

pub fn Tape.unhook(edit self) { @grip = :free }

// Picking the case up locks it, or the spring would snatch it away again.
pub fn Tape.pick_up(edit self) {
  if @is_held { return }
  @is_held = true
  @drive = :locked
  @hand = Hand { position: @case_position(), tilt: @hand.tilt }
  @hand.give_way(@pose.angle)

  // The hand is far heavier than the case, and mustn't inherit its speed.
  @earlier = @pose
}

// The folds went from `before` to `answer` by the rules, and then kept their places as tape passed
// the mouth.
spec fn Tape.has_answered(self, before: [Fold], answer: [Fold]) -> Bool {
  (was, mouth) = (@answered_loads.size - 1, @loads.size - 1)
  folds.start_over_limit(before, answer, @answered_loads, @way_up)
    and folds.end_under_release(before, answer, @answered_loads, @way_up)
    and folds.count_suits_load(before.size, answer, @answered_loads, @way_up)
    and (if mouth == was {
      @folds.all == answer
    } else {
      folds.keep_places(answer, @folds.all, was, mouth)
    })
}

// Moves everything on by one tick.
pub fn Tape.advance(edit self) {
  claim any answer: List<Fold> { @has_answered(old @folds.all, answer) }

  // The loads that are shown are those that were answered, at every joint that's still out.
  claim every joint in 0..min(@loads.size, @answered_loads.size) {
    @loads[joint] == @answered_loads[joint]
  }

  // The marks that are out are the length that's paid out, to the nearest millimeter.
  claim @reel.outside == marks_in(@pose.paid_out)
  claim @way_up == old @way_up
  claim identical(
    @went_loose_at,
    if old @is_held and not @is_held { some(old @mouth()) } else { none },
  )

  @roll()
  @hand.advance()
  @grip.advance(@pose)
  goes_loose = @is_held and @drive == :released and @grip is :hooked(_)
  @went_loose_at = if goes_loose { @mouth() } else { none }
  if goes_loose { @is_held = false }
  if @is_wrist_limp() { @hand.give_way(@pose.angle) }
  (next, slip) = @next_pose()
  @feel_waggle(next)
  @earlier = replace(edit @pose, next)
  @loads = blade.loads(@pose, @folds, @way_up)
  @answered_loads = @loads
  @folds.respond(@loads, @way_up)
  if @drive == :released and @pose.paid_out + @reel_speed() * tick <= 0.0 { @close() }
  @pose.paid_out = @pose.paid_out.clamp(0.0, F64(full_tape) / 1000.0)
  @match_joints()
  marks = marks_in(@pose.paid_out) - @reel.outside
  @was_wound_in = marks < 0 and @drive.winds_in(@reel.outside)
  @reel.turn(marks)
  @drive = @drive.after(@reel.outside, slip)
}

// The wrist follows a blade that's being pulled. But it holds firm against fingers on a folded one,
// so that the fold can be rolled along.
fn Tape.is_wrist_limp(self) -> Bool {
  @grip.is_hooking() or (@grip is :pinched(_) and not @is_folded())
}

fn Tape.roll(edit self) {
  direction = if @way_up == :right_way_up { 1.0 } else { -1.0 }
  @uprightness = (@uprightness + direction * 2.0 * tick / seconds_to_turn_over).clamp(-1.0, 1.0)
}

fn Tape.feel_waggle(edit self, next: Pose) {
  acceleration = (next.throat() - @pose.throat() * 2.0 + @earlier.throat()).length() / (tick * tick)

  // The cap keeps one sharp knock from counting as a waggle.
  @shaking += (min(acceleration, 1.5 * full_shaking) - @shaking) * tick / shaking_memory_seconds
  if not @is_held { @shaking = 0.0 }
  share = (@shaking - least_shaking) / (full_shaking - least_shaking)
  @folds.waggle = (share * 100.0).to_int_clamped(low: 0, high: 100)
}

fn Tape.next_pose(self) -> (Pose, Slip) {
  var step = Step(@earlier, @pose), slip = Slip.holding
  for _ in 0..most_rounds {
    blade.add_forces(edit step, @folds, @way_up)
    @add_case_forces(edit step)
    slip = drive.add_forces(edit step, @drive, @reel.outside, @grip, @is_held, slip)
    @grip.add_forces(edit step)
    if step.settle() { break }
  }

  (step.guess, slip)
}

fn Tape.add_case_forces(self, edit step: Step) {
  case.add_contact_forces(edit step, @uprightness)
  if not @is_held { return case.add_loose_forces(edit step) }

  case.add_held_forces(edit step, @hand)
  if @is_wrist_limp() {
    case.add_limp_wrist(edit step)
  } else {
    case.add_firm_wrist(edit step, @hand)
  }
}

// The hook hits the mouth and is knocked off whatever held it. The case keeps its speed.
fn Tape.close(edit self) {
  @pose = Pose.closed(@pose.throat(), @pose.angle)
  @earlier = Pose.closed(@earlier.throat(), @earlier.angle)
  @drive = :locked
  @grip = :free
}

// Gives the blade a joint for every link that's outside the case.
fn Tape.match_joints(edit self) {
  // A joint that's rushing in is dropped a tick early, or it would overshoot the throat.
  length = @pose.paid_out + min(@reel_speed() * tick, 0.0)
  last_joint = marks_in(length) / marks_per_link + 1
  if last_joint == @loads.size - 1 { return }

  // A joint that goes in while it's bent cuts a corner. The reel takes up the difference, which
  // would otherwise kick the blade.
  slack = @pose.set_last_joint(last_joint)
  _ = @earlier.set_last_joint(last_joint)
  @pose.paid_out = max(@pose.paid_out - slack, 0.0)
  @earlier.paid_out -= slack

  @folds.follow_mouth(@loads, last_joint)
  @loads = List.filled_by(last_joint + 1, joint => @loads[min(joint, @loads.size - 1)])
}

fn marks_in(meters: F64) -> Int {
  (meters * 1000.0).round().to_int_clamped(low: 0, high: full_tape)
}
