import ./helpers/route { route_to }
import ./helpers/session { Session }
import ./physics/pose { tick }
import ./vector { Vector }

// This is as fast as the arrow keys.
fn Session.move_to(edit self, x: F64, y: F64) {
  while @tape.hand.position.distance_to(Vector(x, y)) > 1e-6 {
    @tape.hold_at(@tape.hand.position + (Vector(x, y) - @tape.hand.position).limited_to(0.9 * tick))
    @run_one_tick()
  }

  @run(1.0)
}

fn Session.turn_over(edit self) {
  @tape.turn_over()
  @run(1.0)
}

// Does one of the five pokes, from where the one before left off.
fn Session.poke(edit self, job: Job) {
  (moves, mark) = route_to(job)
  for move in moves {
    match move {
      :slide_to(length) => @feed_to(length)
      :move_to(x, y) => @move_to(x, y)
      :turn_over => @turn_over()
    }
  }

  @feed_to(mark)
}

fn Session.hook_on_at(edit self, x: F64) {
  @feed_to(600)
  @move_to(x, 1.08)
  @tape.hook_on(:table_leg)
  @run(2.0)
}

fn Session.let_fly(edit self) {
  @tape.release()
  _ = @run_until(now => now.pyramid.is_toppled)
}

// A round that's at a job, with a fresh tape.
fn at_job(job: Job) -> Session { Session { round: Round { jobs_won: Int(job) } } }

expect F64(ticks_a_second) * tick == 1.0

test "a clean round wins the jobs in turn, and its time is from the cat to the cups" {
  set_time_limit(2m)
  var session = Session {}
  for won, job in [Job.cat, Job.moon, Job.lampshade, Job.teapot, Job.books] {
    expect session.round.job() == job
    session.poke(job)
    expect session.round.jobs_won == won + 1
  }

  session.hook_on_at(2.5)
  before = session.round.clock_ticks
  session.tape.release()
  flight = session.run_until(now => now.pyramid.is_toppled)
  expect session.round.job() is none and session.round.penalties == 0
  expect session.round.total_ticks() == session.round.clock_ticks == before + flight

  finished = copy session.round
  session.run(1.0)
  expect session.round == finished
}

test "the cat is won a second after the hook enters its ring, and only then does the clock start" {
  var session = Session {}
  session.move_to(1.6, 0.7)
  session.tape.feed_to(1550)
  _ = session.run_until(now => now.tape.pose.tip().distance_to(Vector(3.25, 0.63)) <= 0.1)
  expect session.run_until(now => now.round.jobs_won == 1) == 359
  expect session.round.clock_ticks == 0
  session.run(2.0)
  expect session.round.clock_ticks == 720
}

test "a lapse of one tick starts the second again" {
  var session = Session {}
  session.move_to(1.6, 0.7)
  session.tape.feed_to(1550)
  _ = session.run_until(now => now.round.poke.ticks == 359)

  // A real pinch would also knock the hook out of the ring.
  var pinched = copy session.tape
  pinched.pinch(0)
  session.round.see(pinched, 1)
  expect session.run_until(now => now.round.jobs_won == 1) == 360
}

test "a job can't be won out of its turn" {
  var session = Session {}
  session.poke(:moon)
  session.poke(:lampshade)
  session.hook_on_at(2.5)
  session.let_fly()
  expect session.round.jobs_won == 0 and session.round.total_ticks() == 0
}

test "a fold costs 5 seconds, and further folds are free until the blade has stood for a second" {
  var session = Session {}
  session.poke(:cat)
  session.turn_over()
  expect session.round.total_ticks() == session.round.clock_ticks + 1800
  session.tape.shake(:waggle)
  session.run(3.0)
  expect session.round.penalties == 1
  session.feed_to(300)
  session.feed_to(1500)
  expect session.round.total_ticks() == session.round.clock_ticks + 3600
}

// A tape with 1.55 m out that's standing, and the same one once it has folded.
fn standing_and_folded() -> (Tape, Tape) {
  var session = Session {}
  session.feed_to(1550)
  standing = copy session.tape
  session.turn_over()
  expect session.tape.is_folded()
  (standing, session.tape)
}

fn Round.see(edit self, tape: Tape, ticks: Int) {
  for _ in 0..ticks { _ = @watch(tape, Cups()) }
}

test "it takes one whole second of standing, unheld, to make the next fold cost" {
  (standing, folded) = standing_and_folded()
  var pinched = copy standing
  pinched.pinch(0)
  var round = at_job(:moon).round

  // The first fold costs even though the blade wasn't standing just before it.
  spells: List<(List<(Tape, Int)>, Int)> = [
    ([(pinched, 10)], 1),
    ([(standing, 359)], 1),
    ([(pinched, 720)], 1),
    ([(standing, 300), (pinched, 1), (standing, 300)], 1),
    ([(standing, 360)], 2),
    ([(standing, 360), (pinched, 10)], 3),
  ]
  for (between, penalties) in spells {
    for (tape, ticks) in between { round.see(tape, ticks) }
    round.see(folded, 5)
    expect round.penalties == penalties
  }
}

test "a fold is free before the clock starts, and during the last job" {
  (_, folded) = standing_and_folded()
  expect Job.all.map(job => {
    var round = at_job(job).round
    round.see(folded, 5)
    round.penalties
  }) == [0, 1, 1, 1, 1, 0]
}

test "the cups are only won by a case that went loose with its mouth behind the line" {
  (x, is_won) = each((2.5, true), (2.9, true), (2.97, false), (3.15, false))
  var session = at_job(:cups)
  session.hook_on_at(x)
  expect (session.tape.mouth().x <= 3.0) == is_won
  session.let_fly()
  expect (session.round.job() is none) == is_won
}

test "a case that's picked up on the way doesn't win, even if it's let go before the next tick" {
  var session = at_job(:cups)
  session.hook_on_at(2.5)
  session.tape.release()
  _ = session.run_until(now => now.tape.mouth().x > 3.05)
  session.tape.pick_up()
  session.run(each(0.0, 0.5))
  session.let_fly()
  expect session.round.job() == :cups
}

test "a case that's fetched after a fair start, and carried into the cups, doesn't win" {
  var session = at_job(:cups)
  session.hook_on_at(2.5)
  session.tape.release()
  session.run(0.1)
  session.tape.pick_up()
  session.tape.unhook()
  session.feed_to(0)
  session.move_to(3.5, 0.1)
  session.move_to(5.5, 0.1)
  expect session.pyramid.is_toppled and session.round.job() == :cups
}

test "a case that went loose before the last job doesn't win it" {
  var session = at_job(:books)
  session.hook_on_at(2.5)
  session.tape.release()
  session.run(0.1)
  session.round.jobs_won = 5
  session.let_fly()
  expect session.round.job() == :cups
}

test "cups that are down already aren't won by a fair run" {
  var session = at_job(:cups)
  session.pyramid.advance(Vector(5.62, 0.1), Vector(1.0, 0.0))
  session.hook_on_at(2.5)
  session.tape.release()
  session.run(3.0)
  expect session.round.is_fair_run and session.round.job() == :cups
}

test "a time shows in tenths of a second, rounded up" {
  expect [0, 1, 36, 37, 360, 361, 3599, 44_640].map(ticks => in_seconds(milliseconds(ticks)))
    == ["0.0 s", "0.1 s", "0.1 s", "0.2 s", "1.0 s", "1.1 s", "10.0 s", "124.0 s"]
}

test "only a finished round has a time, and only one without a penalty earns Steady hand" {
  expect Round { jobs_won: 5, clock_ticks: 9000 }.score() == Score {}
  expect Round { jobs_won: 6, clock_ticks: 9001 }.score()
    == Score { done: [:steady_hand], round: 25_003 }
  expect Round { jobs_won: 6, clock_ticks: 9000, penalties: 2 }.score() == Score { round: 35_000 }
}

test "a round is a new best if it's the first, or faster, but not if it ties" {
  expect [none, some(25_003), some(25_000), some(24_998)].map(
    best => Score { round: 25_000 }.beats_round_of(Score { round: best })
  ) == [true, true, false, false]
}
