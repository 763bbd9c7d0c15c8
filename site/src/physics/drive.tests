import ../vector { Vector }
import ./tape { Tape }
import ./trials { fed_to, run }

fn pinched_at(joint: Int) -> Tape {
  var tape = fed_to(1000, at: Vector(1.6, 1.08))
  tape.pinch(joint)
  tape
}

test "winding in doesn't push a pinched blade out" {
  var tape = pinched_at(0)
  tape.feed_to(0)
  run(edit tape, 1.0)
  expect tape.reel.outside <= 1000
}

test "a locked blade doesn't creep out while its hook is held still" {
  var tape = pinched_at(0)
  tape.move_fingers(Vector(2.5, 1.6))
  run(edit tape, 5.0)
  expect tape.reel.outside <= 1000
}
