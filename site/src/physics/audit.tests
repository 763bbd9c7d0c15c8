// Checks one tick of a tape against README's rules. It has its own figures and formulas, so that a
// slip in the code's isn't repeated here.
import ../rules/folds { Fold }
import ../rules/section { Bend }
import ./pose { throat_depth }
import ./room
import ./tape { Tape }

pub fn advance_and_audit(edit tape: Tape) {
  before = copy tape.folds.all
  tape.advance()
  expect_sound(tape)
  expect_case_solid(tape)
  if tape.is_in_midair() { expect_clear_of_room(tape) }
  expect_loads_match_shape(tape, before)
  expect_folds_keep_rules(tape, before)
}

// Whether some link runs from one side of the tabletop or the shelf to the other.
pub fn is_through_a_board(tape: Tape) -> Bool {
  points = tape.pose.points
  for board in [room.table_top, room.shelf] {
    middle = (board.bottom + board.top) / 2.0
    for i in 1..points.size {
      x = (points[i].x + points[i - 1].x) / 2.0
      is_crossing = (points[i].y < middle) != (points[i - 1].y < middle)
      if is_crossing and board.left + 0.02 < x < board.right - 0.02 { return true }
    }
  }

  false
}

// The blade that's drawn is as long as the marks that are counted, and it's all in the room.
fn expect_sound(tape: Tape) {
  points = tape.pose.points
  var length = -throat_depth
  for i in 1..points.size { length += points[i].distance_to(points[i - 1]) }
  counted = F64(tape.reel.outside) / 1000.0
  expect length.is_near(counted, 0.01 + 0.02 * counted)
  expect points.all(point => room.within_walls(point, -0.05) == point)
  expect tape.loads.size == points.size
  expect tape.folds.all.all(fold => 0 <= fold.joint < tape.pose.last_joint())
}

// The case is 10 cm from its middle to its nearest side, and a crash dents less than half of that.
// An arm moves it at up to 4 m/s, and rebounding from a corner can add as much again.
fn expect_case_solid(tape: Tape) {
  expect room.furniture.all(block => block.clearance(tape.case_middle()).distance > 0.05)
  if tape.is_held { expect tape.case_velocity().length() < 8.0 }
}

// Records and feats need a blade that's in midair. The room pushes on any steel within 12 mm of it.
fn expect_clear_of_room(tape: Tape) {
  points = tape.pose.points
  for i in 1..points.size {
    for fifth in 0..=5 {
      expect not room.is_solid_within(points[i].toward(points[i - 1], F64(fifth) / 5.0), 0.012)
    }
  }
}

// The proofs take the loads on trust, so this works them out again from the blade's shape.
fn expect_loads_match_shape(tape: Tape, before: [Fold]) {
  loads = tape.answered_loads
  expect loads[0] == 0

  // The last two joints are reshaped after their loads are taken, if one has passed the mouth or
  // the reel has hit either end.
  is_reshaped = loads.size != tape.loads.size or tape.reel.outside is 0 | 5000
  for joint in 1..min(loads.size, tape.loads.size) - (if is_reshaped { 2 } else { 0 }) {
    elastic = elastic_load(tape, joint)
    bend: Bend = if elastic > 0.0 { :down } else { :up }
    if before.any(fold => fold.bend == bend and fold.joint <= joint <= fold.joint + 1) {
      hinge = if is_strong(tape, bend) { 55.0 } else { 35.0 }
      load = F64(load_toward(bend, tape, joint))
      expect min(elastic.abs(), hinge) - 1.0 <= load <= elastic.abs() + 1.0
    } else {
      expect F64(loads[joint]).is_near(elastic, 1.0)
    }
  }
}

// Stiffness times curvature, in N·mm. No joint pushes back with more than 1,000.
fn elastic_load(tape: Tape, joint: Int) -> F64 {
  points = tape.pose.points
  is_last = joint == points.size - 1
  outer = (points[joint - 1] - points[joint]).angle()
  inner = if is_last { tape.pose.angle } else { (points[joint] - points[joint + 1]).angle() }
  droop = (inner - outer).sin().atan2((inner - outer).cos())
  links =
    tape.pose.rest_length(joint - 1) + (if is_last { 0.0 } else { tape.pose.rest_length(joint) })
  (2400.0 * droop / (links / 2.0)).clamp(-1000.0, 1000.0)
}

fn expect_folds_keep_rules(tape: Tape, before: [Fold]) {
  for fold in tape.folds.all {
    if before.any(earlier => has_become(earlier, fold, tape)) { continue }
    (first, last) = places_before(fold, tape)
    expect greatest_load(fold.bend, tape, first, last + 1) > limit(tape, fold.bend)
  }

  for earlier in before {
    if tape.folds.all.any(fold => has_become(earlier, fold, tape)) { continue }
    release = if is_strong(tape, earlier.bend) { 25 } else { 15 }
    expect greatest_load(earlier.bend, tape, earlier.joint, earlier.joint + 1) < release
  }

  is_overloaded = Bend.all.any(
    bend => greatest_load(bend, tape, 0, tape.answered_loads.size - 1) > limit(tape, bend)
  )
  if is_overloaded {
    expect 1 <= tape.folds.all.size <= before.size + 1
  } else {
    expect tape.folds.all.size <= before.size
  }
}

fn has_become(earlier: Fold, fold: Fold, tape: Tape) -> Bool {
  (first, last) = places_before(fold, tape)
  earlier.bend == fold.bend and first - 1 <= earlier.joint <= last + 1
}

// The first and last joints that a fold can have been at, before tape passed the mouth in this
// tick.
fn places_before(fold: Fold, tape: Tape) -> (Int, Int) {
  if fold.joint < tape.pose.last_joint() - 1 { return (fold.joint, fold.joint) }
  at_old_mouth = tape.answered_loads.size - 2
  (min(fold.joint, at_old_mouth), at_old_mouth)
}

fn is_strong(tape: Tape, bend: Bend) -> Bool { (tape.way_up == :right_way_up) == (bend == :down) }

fn limit(tape: Tape, bend: Bend) -> Int {
  if is_strong(tape, bend) { 580 } else { 180 }
}

fn load_toward(bend: Bend, tape: Tape, joint: Int) -> Int {
  if bend == :down { tape.answered_loads[joint] } else { -tape.answered_loads[joint] }
}

fn greatest_load(bend: Bend, tape: Tape, first: Int, last: Int) -> Int {
  var greatest = load_toward(bend, tape, first)
  for joint in first..=last { greatest = max(greatest, load_toward(bend, tape, joint)) }
  greatest
}
