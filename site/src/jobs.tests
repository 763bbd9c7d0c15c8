import ./helpers/tapes { fed_to, run, run_until }

// The five pokes, with their targets and lines as the owner gave them.
const pokes: List<(Job, F64, F64, F64)> = [
  (:cat, 3.25, 0.63, 1.8),
  (:moon, 2.3, 1.44, 1.4),
  (:lampshade, 3.92, 1.34, 2.0),
  (:teapot, 4.9, 0.88, 2.9),
  (:books, 6.65, 1.85, 4.6),
]

test "each ring reaches 10 cm from its target, in every direction" {
  (job, x, y, _) = each(pokes)
  (distance, is_in) = each((0.099, true), (0.101, false))
  for eighth in 0..8 {
    hook = Vector(x, y) + Vector.at_angle(F64(45 * eighth).to_radians()) * distance

    // A closed tape's hook is at its mouth.
    expect job.lapse(Tape(hook - Vector(0.11, 0.0)))
      == (if is_in { Lapse.over_line } else { Lapse.out_of_ring })
  }
}

test "a case is behind a line while its mouth is on it, or to its left" {
  (job, line) = each(pokes.map(poke => (poke.0, poke.3)) + [(Job.cups, 3.0)])
  expect job.is_behind_line(Vector(line, 1.0))
  expect job.is_behind_line(Tape(Vector(line - 0.111, 1.0)).mouth())
  expect not job.is_behind_line(Tape(Vector(line - 0.109, 1.0)).mouth())
}

test "a poke counts until the blade is pinched, hooked or folded" {
  var tape = fed_to(1550, at: Vector(1.6, 0.7))
  expect Job.cat.lapse(tape) is none
  lapse: Lapse = each(:pinched, :hooked, :folded)
  match lapse {
    :pinched => tape.pinch(10)
    :hooked => tape.hook_on(:table_leg)
    else => {
      tape.turn_over()
      expect run_until(edit tape, 0.1, Tape.is_folded)
    }
  }

  expect Job.cat.lapse(tape) == lapse
}

test "a blade that rests on the table doesn't count" {
  var tape = Tape(Vector(2.75, 0.45))
  tape.tilt_to(0.33)
  run(edit tape, 1.0)
  tape.feed_to(2080)
  run(edit tape, 6.0)
  tape.tilt_to(0.25)
  run(edit tape, 3.0)
  expect Job.teapot.lapse(tape) == :touching
}

test "only the moon asks for the blade to be upside down" {
  var tape = fed_to(950, at: Vector(1.25, 1.46))
  expect Job.moon.lapse(tape) == :right_way_up
  tape.turn_over()
  run(edit tape, 1.0)
  expect Job.moon.lapse(tape) is none
}
