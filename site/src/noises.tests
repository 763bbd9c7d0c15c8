import ./helpers/tapes { ticks_in }

fn heard(edit ear: Ear, edit tape: Tape, seconds: F64) -> List<Kind> {
  var kinds = List<Kind>()
  for _ in 0..ticks_in(seconds) {
    tape.advance()
    if ear.listen(tape) is some(kind) { kinds.push(kind) }
  }

  kinds
}

test "each noise is heard when it happens, and then dies away" {
  var tape = Tape(Vector(1.6, 1.08)), ear = Ear()
  tape.feed_to(2000)
  expect heard(edit ear, edit tape, 5.0) == []
  tape.feed_to(2400)
  expect heard(edit ear, edit tape, 3.0) == [:snap]
  tape.feed_to(0)
  winding = heard(edit ear, edit tape, 6.0)
  expect winding.first() == :pop and not winding.has(:clack)
  tape.hook_on(:table_leg)
  expect heard(edit ear, edit tape, 3.0) == [:click]
  tape.release()
  expect heard(edit ear, edit tape, 3.0) == [:clack]
  expect ear.recent == []
}
