// The bar along the top of the room, which says how a round is going.
import ./game
import ./jobs { Job }
import ./round { Round, in_seconds, milliseconds, penalty_seconds, ticks_a_second }

// A penalty is flagged for this long.
const flag_ticks = 2 * ticks_a_second

pub view RoundBar() {
  if game.round is some(round) and game.job is some(job) {
    <section class="round" aria-label="Odd jobs round">
      <h2 aria-live="polite">
        <small>"Job {round.jobs_won + 1} of {Job.all.size} "</small>{job.title}
      </h2>
      <dl>
        <Time label="Clock" ticks={round.clock_ticks}/>
        <Time label="Penalties" ticks={round.penalty_ticks()}/>
      </dl>
      <p class="penalty" role="status">
        if round.penalized_at is some(at) and round.clock_ticks - at < flag_ticks {
          <strong>"+{penalty_seconds} s"</strong>
        }
      </p>
    </section>
  }
}

view Time(label: Str, ticks: Int) {
  <div><dt>{label}</dt><dd>{in_seconds(milliseconds(ticks))}</dd></div>
}
