import ./helpers/tapes { fed_to, run, run_until }
import ./vector { Vector }

test "a hook that's in the ring and doesn't count is told why" {
  var tape = fed_to(1550, at: Vector(1.6, 0.7))
  expect hint(:cat, Round(), tape, Cups()) == "Hold it there…"
  tape.pinch(10)
  expect hint(:cat, Round(), tape, Cups()).contains("pinched")
  tape.hook_on(:table_leg)
  expect hint(:cat, Round(), tape, Cups()).contains("hooked")
  tape.unhook()
  tape.turn_over()
  run(edit tape, 0.02)
  expect hint(:cat, Round(), tape, Cups()).contains("folded")
  expect poke_hint(:touching).contains("touching")
}

test "the hint for the cups warns of the line before the case is let go" {
  (x, advice) = each((2.5, "Press Release"), (3.15, "The case is over the line"))
  var tape = fed_to(600, at: Vector(x, 1.08))
  expect hint(:cups, Round(), tape, Cups()).contains("press Hook on")
  tape.hook_on(:table_leg)
  expect run_until(edit tape, 3.0, now => now.grip is :hooked(_))
  expect hint(:cups, Round(), tape, Cups()).starts_with(advice)
}
