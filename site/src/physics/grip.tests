import ../helpers/tapes { fed_to, run, run_until }
import ./room
import ./tape { Tape }

fn hooked_on(place: Catch) -> Tape {
  var tape = fed_to(600, at: Vector(1.6, 1.08))
  tape.hook_on(place)
  run(edit tape, 3.0)
  expect tape.grip == :hooked(place)
  tape
}

test "hooked on the table's leg, the case drops, skates to the hook and slides on past it" {
  var tape = hooked_on(:table_leg)
  tape.release()
  expect run_until(edit tape, 2.0, it => it.case_position().x > 2.7)
  while tape.reel.outside > 0 {
    expect tape.case_middle().y.is_near(0.1, 0.02) and not tape.is_held
    expect tape.pose.tip().distance_to(Catch.table_leg.position()) < 0.01
    tape.advance()
  }

  run(edit tape, 3.0)
  expect tape.grip == :free and tape.case_position().x > 5.5
}

test "the case gets home from every catch" {
  var tape = hooked_on(each(Catch.all))
  tape.release()
  expect run_until(edit tape, 8.0, it => it.reel.outside == 0)
}

type Twentieths = Int where 1 <= it <= 20

test "only a released spring winds a loose case in" (place: Catch, flight: Twentieths) {
  set_time_limit(2m)
  var tape = hooked_on(place)
  tape.release()
  run(edit tape, F64(flight) / 20.0)
  tape.lock()
  locked_at = tape.reel.outside

  // A case at full speed rams some blade in before it stops.
  expect not run_until(edit tape, 3.0, it => it.reel.outside < locked_at - 400)
}

test "a hooked blade pays out and slides back as the case is carried about" {
  var tape = hooked_on(:table_edge)
  for x in [0.6, 2.2] {
    tape.hold_at(Vector(x, 0.755))
    run(edit tape, 3.0)

    // The mouth is 11 cm in front of the hand.
    expect F64(tape.reel.outside).is_near((4.21 - x - 0.11) * 1000.0, 25.0)
    expect tape.grip == :hooked(:table_edge)
  }
}

test "the hook comes off when the tape runs out" {
  var tape = hooked_on(:shelf_edge)
  tape.hold_at(Vector(0.3, 1.6))
  expect run_until(edit tape, 2.0, it => it.grip == :free)
  expect tape.reel.wound == 0
}

test "fingers give up on a catch that's out of reach" {
  var tape = fed_to(600, at: Vector(0.3, 1.6))
  tape.hook_on(:shelf_edge)
  run(edit tape, 4.1)
  expect tape.grip == :free
}
