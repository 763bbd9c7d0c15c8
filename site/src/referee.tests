import ./vector { Vector }

data Session { tape: Tape = Tape(Vector(1.6, 1.08)), referee: Referee = Referee() }

fn Session.run(edit self, seconds: F64) {
  for _ in 0..(seconds / tick).to_int_clamped() {
    @tape.advance()
    @referee.watch(@tape)
  }
}

fn Session.feed_to(edit self, mark: Int) {
  @tape.feed_to(mark)
  @run(8.0)
}

test "each hint earns its own feat, and no other" {
  var session = Session {}
  session.feed_to(2400)
  expect session.referee.score.done == [:fold]

  session.tape.shake(:waggle)
  session.run(5.0)
  expect session.referee.score.done == Feat.all[..2]

  session.feed_to(300)
  expect session.referee.score.done == Feat.all[..3]

  session.feed_to(1100)
  session.tape.release()
  session.run(1.0)
  expect session.referee.score.done == Feat.all[..4]

  session.tape.hook_on(:table_leg)
  session.run(2.0)
  session.tape.release()
  session.run(3.0)
  expect session.referee.score.done == Feat.all[..5]

  session.tape = Tape(Vector(1.6, 1.08))
  session.tape.turn_over()
  session.feed_to(1300)
  expect session.referee.score.done == Feat.all[..6]

  session.tape = Tape(Vector(1.6, 1.08))
  session.feed_to(1800)
  session.tape.shake(:bounce)
  session.run(2.0)
  expect session.referee.score.done == Feat.all[..7]

  session.tape = Tape(Vector(1.6, 0.4))
  session.tape.tilt_to(1.0)
  session.feed_to(2500)
  expect session.referee.score.done == Feat.all
  expect session.referee.score.standout == 2500
}

test "a short whip earns nothing" {
  var session = Session {}
  session.feed_to(900)
  session.tape.release()
  session.run(3.0)
  expect session.referee.score == Score { standout: 900 }
}

test "a blade that rests on the table isn't standing out" {
  var session = Session { tape: Tape(Vector(2.7, 0.85)) }
  session.feed_to(2700)
  expect session.tape.folds.all.is_empty()
  expect session.referee.score.done == [] and session.referee.score.standout < 1700
}

test "a skate is as long as the floor that the case covers" {
  var session = Session { tape: Tape(Vector(3.7, 0.03)) }
  session.tape.hook_on(:table_leg)
  session.run(2.0)
  session.tape.release()
  session.run(4.0)
  expect F64(session.referee.score.skate)
    .is_near((session.tape.case_position().x - 3.7) * 1000.0, 20.0)
  expect session.referee.score.done == [:skate]
}
