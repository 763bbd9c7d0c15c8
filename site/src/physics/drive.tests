import ../helpers/tapes { Tenths, fed_to, run }
import ../vector { Vector }
import ./tape { Tape }

fn pinched_at(joint: Int) -> Tape {
  var tape = fed_to(1000, at: Vector(1.6, 1.08))
  tape.pinch(joint)
  tape
}

test "winding in doesn't push a pinched blade out" {
  var tape = pinched_at(0)
  tape.feed_to(0)
  run(edit tape, 1.0)
  expect tape.reel.outside <= 1000
}

test "a locked blade doesn't creep out while its hook is held still" {
  var tape = pinched_at(0)
  tape.move_fingers(Vector(2.5, 1.6))
  run(edit tape, 5.0)
  expect tape.reel.outside <= 1000
}

test "wherever fingers hold the blade still, the reel only turns the way that it's told to" (
  along: Tenths,
  across: Tenths,
  up: Tenths,
) {
  set_time_limit(2m)
  var tape = pinched_at(along)
  tape.move_fingers(Vector(2.0 + 0.15 * F64(across), 0.3 + 0.15 * F64(up)))
  run(edit tape, 2.0)
  settled = tape.reel.outside
  order = each(-1, 0, 1)
  if order != 0 { tape.feed_to(settled + 200 * order) }
  run(edit tape, 1.0)

  // The blade may be too taut or too cramped to move at all.
  moved = tape.reel.outside - settled
  expect moved * order >= -1 and moved.abs() <= 200 * order.abs() + 1
}

test "once a rammed blade is clear again, a feed carries on and a run-on doesn't" {
  var tape = fed_to(600, at: Vector(5.5, 0.4))
  is_feeding = each(true, false)
  if is_feeding { tape.feed_to(900) } else { tape.run_on_to(900) }
  tape.hold_at(Vector(5.9, 0.4))
  run(edit tape, 1.5)
  tape.hold_at(Vector(4.5, 0.4))
  run(edit tape, 3.0)
  expect tape.drive == :locked
  expect if is_feeding { tape.reel.outside == 900 } else { tape.reel.outside < 600 }
}
