// One round of odd jobs, which watches a tape tick by tick and never touches it.
import ./feats { Feat, Score }
import ./jobs { Job, is_fair_poke }
import ./physics/cups { Cups }
import ./physics/pose { ticks_a_second }
import ./physics/tape { Tape }
import ./streak { Streak }

pub const penalty_seconds = 5

pub type Round {
  pub readonly jobs_won: Int = 0,
  // How long the current poke has counted.
  pub readonly poke: Streak = Streak(),
  // Whether the case went loose behind the line during the last job, and is still loose.
  pub readonly is_fair_run: Bool = false,
  were_cups_standing: Bool = false,
  pub readonly clock_ticks: Int = 0,
  pub readonly penalties: Int = 0,
  // What the clock read at the latest penalty.
  pub readonly penalized_at: Int? = none,
  // Whether a fold has been paid for, and the blade hasn't stood for a second since.
  are_folds_free: Bool = false,
  standing: Streak = Streak(),
}
  claim 0 <= @jobs_won <= 6 and @clock_ticks >= 0 and @penalties >= 0
  // Nothing that happens before the cat is won is held against the player.
  claim if @jobs_won == 0 { @clock_ticks == 0 and @penalties == 0 }
  // The first fold is never let off.
  claim if @are_folds_free { @penalties > 0 }
  // A run that began in an earlier job is no good.
  claim if @is_fair_run { @jobs_won >= 5 }
  // There's no other way to win a job.
  claim every method except [watch] { @jobs_won == old @jobs_won }

pub fn Round.new() -> Round {
  claim result.jobs_won == 0 and result.poke.ticks == 0

  Round {}
}

// There's none once the round is finished.
pub fn Round.job(self) -> Job? { Job.all.get(@jobs_won) }

pub fn Round.penalty_ticks(self) -> Int { @penalties * penalty_seconds * ticks_a_second }
pub fn Round.total_ticks(self) -> Int { @clock_ticks + @penalty_ticks() }

// What the round has earned, which is nothing until it's finished.
pub fn Round.score(self) -> Score {
  claim result.round
    == (if @jobs_won == 6 { some(milliseconds(@clock_ticks + 1800 * @penalties)) } else { none })
  claim every feat: Feat {
    result.done.has(feat) == (feat == :steady_hand and @jobs_won == 6 and @penalties == 0)
  }

  if @job() is not none { return Score {} }
  Score {
    done: if @penalties == 0 { [:steady_hand] } else { [] },
    round: milliseconds(@total_ticks()),
  }
}

// Both of these round up, so a time never reads as better than it was.
pub fn milliseconds(ticks: Int) -> Int {
  claim 360 * (result - 1) < 1000 * ticks <= 360 * result

  (1000 * ticks).ceil_div(ticks_a_second)
}

pub fn in_seconds(time_ms: Int) -> Text {
  tenths = time_ms.ceil_div(100)
  "{tenths / 10}.{tenths % 10} s"
}

// Call this after each tick. It returns the job that has just been won.
pub fn Round.watch(edit self, tape: Tape, pyramid: Cups) -> Job? {
  spec turn = Job.all.get(old @jobs_won)

  // Only the job whose turn it is can be won, and a finished round never changes.
  claim if result is none {
    @jobs_won == old @jobs_won
  } else {
    result == turn and @jobs_won == old @jobs_won + 1
  }

  claim if turn is none { identical(self, old self) }

  // A poke is won on its 360th fair tick in a row, and each job's are counted afresh.
  spec is_fair = turn is some(current) and is_fair_poke(current, tape)
  spec fair_ticks = if is_fair { old @poke.ticks + 1 } else { 0 }
  claim if old @jobs_won < 5 {
    (result is not none) == (fair_ticks >= 360)
      and @poke.ticks == (if result is none { fair_ticks } else { 0 })
  }

  // A run is fair from when the case goes loose behind the line, until it's picked up. It wins in
  // the tick that the cups fall.
  spec began_fairly = if tape.went_loose_at is some(at) { at.x <= 3.0 } else { old @is_fair_run }
  claim if turn == :cups {
    @is_fair_run == (began_fairly and not tape.is_held)
      and (result is not none) == (@is_fair_run and old @were_cups_standing and pyramid.is_toppled)
  }

  claim if turn is not none { @were_cups_standing == not pyramid.is_toppled }

  // The clock counts every tick from the cat to the cups.
  claim @clock_ticks == old @clock_ticks + (if 1 <= old @jobs_won <= 5 { 1 } else { 0 })

  // A fold in the second to fifth jobs costs one penalty. Folds are then free until the blade has
  // stood for 360 ticks in a row.
  spec do_folds_count = 1 <= old @jobs_won <= 4
  spec is_charged = do_folds_count and not tape.folds.all.is_empty() and not old @are_folds_free
  spec is_standing = tape.folds.all.is_empty() and tape.is_in_midair()
  claim @penalties == old @penalties + (if is_charged { 1 } else { 0 })
  claim if do_folds_count {
    @standing.ticks == (if is_standing { old @standing.ticks + 1 } else { 0 })
      and @are_folds_free == (is_charged or (old @are_folds_free and @standing.ticks < 360))
  }

  // However long a blade stays folded, it's paid for once.
  claim if old @are_folds_free and not tape.folds.all.is_empty() { @are_folds_free }

  job = try @job()
  if job != :cat { @clock_ticks += 1 }
  if job is not :cat | :cups { @watch_folds(tape) }
  is_won = if job == :cups { @watch_run(tape, pyramid) } else { @watch_poke(job, tape) }
  @were_cups_standing = not pyramid.is_toppled
  if not is_won { return none }

  @jobs_won += 1
  @poke = Streak()
  job
}

fn Round.watch_poke(edit self, job: Job, tape: Tape) -> Bool {
  @poke.count(job.lapse(tape) is none)
  @poke.has_reached(seconds: 1)
}

fn Round.watch_run(edit self, tape: Tape, pyramid: Cups) -> Bool {
  proved require @jobs_won == 5

  if tape.went_loose_at is some(mouth) { @is_fair_run = Job.cups.is_behind_line(mouth) }
  if tape.is_held { @is_fair_run = false }
  @is_fair_run and @were_cups_standing and pyramid.is_toppled
}

fn Round.watch_folds(edit self, tape: Tape) {
  proved require @jobs_won > 0

  @standing.count(tape.is_standing())
  if @standing.has_reached(seconds: 1) { @are_folds_free = false }
  if tape.is_folded() and not @are_folds_free {
    @penalties += 1
    @penalized_at = @clock_ticks
    @are_folds_free = true
  }
}
