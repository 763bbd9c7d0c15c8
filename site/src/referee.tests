// The very tick on which each of the referee's waits ends. What earns each feat is tested in
// judging/.
import ./helpers/tapes { fed_to, run_until }
import ./vector { Vector }

fn Referee.see(edit self, tape: Tape, ticks: Int) {
  for _ in 0..ticks { @watch(tape) }
}

test "a standout counts on the 721st tick after the hand stops" {
  (standing, ticks) = (fed_to(1200), each(720, 721))
  var referee = Referee()
  referee.see(standing, 1 + ticks)
  expect referee.score.standout == (if ticks == 721 { 1200 } else { 0 })
}

test "a standout counts on the 361st tick that the blade stands" {
  (standing, ticks) = (fed_to(1200), each(360, 361))
  var referee = Referee(), pinched = copy standing
  pinched.pinch(0)
  referee.see(pinched, 800)
  referee.see(standing, ticks)
  expect referee.score.standout == (if ticks == 361 { 1200 } else { 0 })
}

// A tape with 2.05 m out that's standing, and the same one as a jerk of the case folds it.
fn standing_and_jolted() -> (Tape, Tape) {
  standing = fed_to(2050)
  var jolted = copy standing
  jolted.hold_at(Vector(1.5, 1.8))
  expect run_until(edit jolted, 1.0, Tape.is_folded)
  (standing, jolted)
}

test "a fold counts once the blade has stood for 361 ticks" {
  ((standing, jolted), ticks) = (standing_and_jolted(), each(360, 361))
  var referee = Referee()
  referee.see(standing, ticks)
  referee.see(jolted, 1)
  expect referee.score.done == (if ticks == 361 { [Feat.bounce] } else { List<Feat>() })
}

test "a jolt finds the limit from the 361st tick after the hand stops" {
  ((standing, jolted), ticks) = (standing_and_jolted(), each(360, 361))
  var referee = Referee(), stopped = copy standing
  stopped.hold_at(jolted.hand.position)
  referee.see(standing, 400)
  referee.see(stopped, ticks)
  referee.see(jolted, 1)
  expect referee.score.done == [if ticks == 361 { Feat.fold } else { Feat.bounce }]
}
