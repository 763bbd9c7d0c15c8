// The bar along the top of the room, which says how a round is going, and then how it went.
import ./game
import ./jobs { Job }
import ./physics/pose { ticks_a_second }
import ./round { Round, in_seconds, milliseconds, penalty_seconds }

// A penalty is flagged for this long.
const flag_ticks = 2 * ticks_a_second

pub view RoundBar() {
  round = game.round else return

  <section class="round" class.finished={game.job is none} aria-label="Odd jobs round">
    <h2 aria-live="polite">
      if game.job is some(job) {
        <small>"Job {round.jobs_won + 1} of {Job.all.size} "</small>{job.title}
      } else {
        <small>"Finished "</small>
        if game.is_new_best { "A new best!" } else { "Not a new best" }
      }
    </h2>
    <dl>
      <Time label="Clock" ticks={round.clock_ticks}/>
      <Time label="Penalties" ticks={round.penalty_ticks()}/>
      if game.job is none { <Time label="Time" ticks={round.total_ticks()}/> }
    </dl>
    if game.job is none {
      <button class="small" aria-label="Dismiss the finish" on.click={game.dismiss_finish()}>
        "Dismiss"
      </button>
    } else {
      <p class="penalty" role="status">
        if round.penalized_at is some(at) and round.clock_ticks - at < flag_ticks {
          <strong>"+{penalty_seconds} s"</strong>
        }
      </p>
    }
  </section>
}

view Time(label: Str, ticks: Int) {
  <div><dt>{label}</dt><dd>{in_seconds(milliseconds(ticks))}</dd></div>
}
