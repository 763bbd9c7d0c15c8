// One round of odd jobs, which watches a tape tick by tick and never touches it.
import ./feats { Score }
import ./jobs { Job }
import ./physics/cups { Cups }
import ./physics/tape { Tape }

// A round counts whole ticks, so that its clock doesn't drift.
pub const ticks_a_second = 360
pub const penalty_seconds = 5

pub type Round {
  pub readonly jobs_won: Int = 0,
  // How long the current poke has counted, without a lapse.
  pub readonly poke_ticks: Int = 0,
  // Whether the case went loose behind the line during the last job, and is still loose.
  pub readonly is_fair_run: Bool = false,
  were_cups_standing: Bool = false,
  pub readonly clock_ticks: Int = 0,
  pub readonly penalties: Int = 0,
  // What the clock read at the latest penalty.
  pub readonly penalized_at: Int? = none,
  // Whether a fold has been paid for, and the blade hasn't stood for a second since.
  are_folds_free: Bool = false,
  standing_ticks: Int = 0,
}

pub fn Round.new() -> Round { Round {} }

// There's none once the round is finished.
pub fn Round.job(self) -> Job? { Job.all.get(@jobs_won) }

pub fn Round.penalty_ticks(self) -> Int { @penalties * penalty_seconds * ticks_a_second }
pub fn Round.total_ticks(self) -> Int { @clock_ticks + @penalty_ticks() }

// What the round has earned, which is nothing until it's finished.
pub fn Round.score(self) -> Score {
  if @job() is not none { return Score {} }
  Score {
    done: if @penalties == 0 { [:steady_hand] } else { [] },
    round: milliseconds(@total_ticks()),
  }
}

// Both of these round up, so a time never reads as better than it was.
pub fn milliseconds(ticks: Int) -> Int { (1000 * ticks).ceil_div(ticks_a_second) }

pub fn in_seconds(time_ms: Int) -> Text {
  tenths = time_ms.ceil_div(100)
  "{tenths / 10}.{tenths % 10} s"
}

// Call this after each tick. It returns the job that has just been won.
pub fn Round.watch(edit self, tape: Tape, pyramid: Cups) -> Job? {
  job = try @job()
  if job != :cat { @clock_ticks += 1 }
  if job is not :cat | :cups { @watch_folds(tape) }
  is_won = if job == :cups { @watch_run(tape, pyramid) } else { @watch_poke(job, tape) }
  @were_cups_standing = not pyramid.is_toppled
  if not is_won { return none }

  @jobs_won += 1
  @poke_ticks = 0
  job
}

fn Round.watch_poke(edit self, job: Job, tape: Tape) -> Bool {
  @poke_ticks = if job.lapse(tape) is none { @poke_ticks + 1 } else { 0 }
  @poke_ticks >= ticks_a_second
}

fn Round.watch_run(edit self, tape: Tape, pyramid: Cups) -> Bool {
  if tape.went_loose_at is some(mouth) { @is_fair_run = Job.cups.is_behind_line(mouth) }
  if tape.is_held { @is_fair_run = false }
  @is_fair_run and @were_cups_standing and pyramid.is_toppled
}

fn Round.watch_folds(edit self, tape: Tape) {
  is_folded = not tape.folds.all.is_empty()
  @standing_ticks = if not is_folded and tape.is_in_midair() { @standing_ticks + 1 } else { 0 }
  if @standing_ticks >= ticks_a_second { @are_folds_free = false }
  if is_folded and not @are_folds_free {
    @penalties += 1
    @penalized_at = @clock_ticks
    @are_folds_free = true
  }
}
