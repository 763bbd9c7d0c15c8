import ../helpers/tapes { Tenths, fed_to, run, run_until }
import ./audit { advance_and_audit, is_through_a_board }

// The blade weighs 0.235 N a meter, and the hook adds 0.014 N to the end of it. The expected
// figures here come from those and the textbook formulas for a cantilever.

test "a blade sags and is loaded as beam theory says" {
  tape = fed_to(1500)
  expect (tape.reel.outside, tape.reel.wound, tape.drive) == (1500, 3500, :locked)
  expect F64(tape.loads.last() else 0).is_near(290.0, 8.0)
  expect (tape.pose.throat().y - tape.pose.tip().y).is_near(0.075, 0.008)
}

test "the right way up, it stands out 2.15 m and then folds by the case" {
  var tape = fed_to(2000)

  // The formula is for a blade at rest. One that's fed briskly is falling, and so gets further.
  while not tape.is_folded() {
    tape.feed_to(tape.reel.outside + 10)
    _ = run_until(edit tape, 0.5, Tape.is_folded)
  }

  expect 2100 < tape.reel.outside < 2200
  expect tape.folds.all.map(fold => fold.bend) == [:down]
  expect tape.folds.all[0].joint >= tape.pose.last_joint() - 2
}

test "upside down, it folds at 1.17 m" {
  var tape = fed_to(0)
  tape.turn_over()
  tape.feed_to(3000)
  expect run_until(edit tape, 4.0, Tape.is_folded)
  expect 1120 < tape.reel.outside < 1220
}

test "turning a long blade over folds it, and turning it back doesn't mend it" {
  var tape = fed_to(1250)
  tape.turn_over()
  run(edit tape, 1.0)
  expect tape.is_folded()
  tape.turn_over()
  run(edit tape, 2.0)
  expect tape.is_folded()
}

test "a jolt folds a blade that would otherwise stand" {
  var tape = fed_to(1700)
  tape.hold_at(Vector(1.5, 1.7))
  expect run_until(edit tape, 1.0, Tape.is_folded)
}

test "a folded blade comes to rest on the floor" {
  var tape = fed_to(2400)
  run(edit tape, 3.0)

  // The landing can fold it the other way too, further along.
  expect tape.folds.all.any(fold => fold.bend == :down and fold.covers(tape.pose.last_joint()))
  expect tape.pose.points.all(point => point.y > 0.0)
  expect tape.pose.tip().y.is_near(0.012, 0.001)
}

test "a blade that folded past 2 m only pops straight when it's wound in to well under 1 m" {
  var tape = fed_to(2400)
  run(edit tape, 2.0)
  tape.feed_to(0)
  expect run_until(edit tape, 6.0, it => not it.is_folded())
  expect 300 < tape.reel.outside < 700
}

test "a table holds up more blade than could stand by itself" {
  var tape = fed_to(3200, at: Vector(2.7, 0.85))
  run(edit tape, 1.0)
  expect not tape.is_folded()
  expect tape.pose.points.all(point => point.y > 0.7)
}

test "waggling the case walks the fold along the blade, and it rolls back afterward" {
  var tape = fed_to(1300, at: Vector(1.5, 1.6))
  tape.turn_over()
  run(edit tape, 4.0)
  tape.turn_over()
  at_mouth = tape.folds.all[0].joint
  for shake in 0..40 {
    tape.hold_at(Vector(1.5 + 0.07 * F64(shake % 2), 1.6))
    if run_until(edit tape, 0.1, it => it.folds.all.any(fold => fold.travel <= -6)) { break }
  }

  expect tape.folds.all.map(fold => fold.joint) == [at_mouth - 6]
  run(edit tape, 5.0)
  expect tape.folds.all.map(fold => fold.joint) == [at_mouth]
  expect tape.reel.outside == 1300
}

test "a released blade whips home from any length, and arrives with no folds" {
  var tape = fed_to(each(0, 1, 49, 600, 2000, 2400, 3333, 5000))
  run(edit tape, 2.0)
  tape.release()
  run(edit tape, 1.6)
  expect (tape.reel.outside, tape.reel.wound, tape.drive) == (0, 5000, :locked)
  expect not tape.is_folded()
}

test "no pull gets more than the full tape out" {
  var tape = fed_to(600)
  tape.pinch(0)
  tape.move_fingers(Vector(7.1, 2.5))
  run(edit tape, 3.0)
  expect (tape.reel.outside, tape.reel.wound) == (5000, 0)
  expect tape.pose.tip().distance_to(tape.pose.throat()) < 5.05
}

test "a blade that's rammed into the sideboard slides back into the case" {
  var tape = fed_to(600, at: Vector(4.0, 0.4))
  tape.hold_at(Vector(7.2, 0.4))
  expect not run_until(edit tape, 2.0, it => it.pose.tip().x > room.sideboard.left + 0.05)
  expect tape.reel.outside < 600
}

test "the table's edge stops a case that's pushed at it" {
  var tape = fed_to(0, at: Vector(3.5, 0.64))
  tape.hold_at(Vector(4.9, 0.64))
  run(edit tape, 2.0)
  expect room.table_top.clearance(tape.case_middle()).distance > 0.08
}

type Move =
  | feed(Tenths)
  | run_on(Tenths)
  | carry(Tenths, Tenths)
  | tilt(Tenths)
  | pull(Tenths, Tenths, Tenths)
  | hook(Catch)
  | shake(Shake)
  | let_go
  | unhook
  | turn_over
  | release
  | lock

fn in_room(x: Tenths, y: Tenths) -> Vector {
  Vector(F64(x) * room.width, F64(y) * room.height) / 10.0
}

fn make(edit tape: Tape, move: Move) {
  match move {
    :feed(length) => tape.feed_to(length * 500)
    :run_on(length) => tape.run_on_to(length * 500)
    :carry(x, y) => {
      tape.pick_up()
      tape.hold_at(in_room(x, y))
    }
    :tilt(angle) => tape.tilt_to(F64(angle - 5) * 0.3)
    :pull(along, x, y) => {
      tape.pinch((tape.pose.last_joint() - 1) * along / 10)
      tape.move_fingers(in_room(x, y))
    }
    :hook(place) => tape.hook_on(place)
    :shake(kind) => tape.shake(kind)
    :let_go => tape.open_fingers()
    :unhook => tape.unhook()
    :turn_over => tape.turn_over()
    :release => tape.release()
    :lock => tape.lock()
  }
}

// Each move is followed by a pause, in fifths of a second.
fn handle(moves: [(Move, Tenths)], from_mark: Int = 600) {
  var tape = fed_to(from_mark), ticks_through = 0
  for (move, pause) in moves {
    before = copy tape.folds.all
    make(edit tape, move)
    expect tape.folds.all == before
    for _ in 0..pause * 72 {
      advance_and_audit(edit tape)

      // A crash can press the blade into a board, but it never stays for a quarter of a second.
      ticks_through = if is_through_a_board(tape) { ticks_through + 1 } else { 0 }
      expect ticks_through < 90
    }
  }
}

test "however it's handled, the tape stays whole, and folds by the rules" (
  moves: [(Move, Tenths); 8],
) {
  set_time_limit(10m)
  handle(moves)
}

// Random handling starts from a short blade, and can't be counted on to try each move on a fold.
test "whatever is done to a folded blade, it folds and straightens by the rules" {
  set_time_limit(2m)
  move: Move = each(
    :feed(0),
    :feed(10),
    :carry(2, 0),
    :carry(9, 9),
    :tilt(0),
    :tilt(10),
    :pull(0, 6, 7),
    :hook(:table_edge),
    :shake(:bounce),
    :shake(:waggle),
    :let_go,
    :unhook,
    :turn_over,
    :lock,
  )
  handle([(move, 10), (:release, 8)], from_mark: 2400)
}

test "rough handling that once crushed the blade, or threw it through the ceiling" {
  handle([(:pull(0, 9, 0), 3)])
  handle([
    (:let_go, 7), (:hook(:sideboard_edge), 3), (:carry(4, 10), 4), (:pull(2, 5, 9), 1),
    (:pull(8, 1, 7), 10), (:hook(:sideboard_edge), 1),
  ])
}

test "rough handling that once pinned the blade through the table, or flung the case" {
  handle([
    (:hook(:sideboard_edge), 7), (:carry(3, 6), 3), (:hook(:table_leg), 10), (:carry(2, 7), 6),
  ])
  handle([(:hook(:table_leg), 4), (:carry(6, 7), 10), (:let_go, 5), (:carry(6, 0), 4)])
  handle([(:hook(:table_edge), 7), (:carry(8, 1), 5), (:carry(10, 0), 5)])
  handle([(:hook(:table_leg), 7), (:carry(6, 1), 5), (:carry(6, 5), 5), (:carry(5, 7), 5)])
  handle([(:hook(:table_leg), 7), (:carry(10, 0), 5), (:carry(10, 1), 5)])
  handle([(:hook(:table_leg), 7), (:carry(6, 0), 5), (:carry(6, 4), 5)])
}

// Random handling seldom wraps a hooked blade round the furniture, where the forces are greatest.
test "wherever a hooked case is dragged, the furniture is solid" (
  place: Catch,
  route: [(Tenths, Tenths); 3],
) {
  set_time_limit(10m)
  var moves: List<(Move, Tenths)> = [(:hook(place), 7)]
  for (x, y) in route { moves.push((:carry(10 - x / 2, y * 7 / 10), 5)) }
  handle(moves)
}
