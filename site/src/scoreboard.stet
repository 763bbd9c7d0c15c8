// The records, the list of feats, and the hint for what to try next.
import icons { Icon }
import ./feats { Feat }
import ./game
import ./job_hints
import ./round { in_seconds }
import ./saving
import ./unit_choice
import ./units { goal_in_inches }

pub view Records() {
  <dl class="records">
    <div><dt>"Best standout"</dt><dd>{unit_choice.current.record(saving.best.standout)}</dd></div>
    <div><dt>"Best skate"</dt><dd>{unit_choice.current.record(saving.best.skate)}</dd></div>
    <div>
      <dt>"Best round"</dt><dd>{saving.best.round.map(time => in_seconds(time)) else "None"}</dd>
    </div>
  </dl>
}

pub view Hint() {
  <p class="hint" role="status">
    if game.job is some(job) and game.round is some(round) {
      {job_hints.hint(job, round, game.tape, game.pyramid)}
    } else if not game.tape.is_held {
      "There it goes! Drag to pick the case up, or press Fetch it."
    } else if game.tape.grip is :hooked(place) {
      "Hooked on {place.label}. Back away for a longer run, and press Release."
    } else if saving.best.next_feat() is some(feat) {
      <strong>"{feat.title}. "</strong><FeatHint feat={feat}/>
    } else {
      "That's every feat. Now, how far can it really go?"
    }
  </p>
}

view FeatHint(feat: Feat) {
  match feat.hint() {
    :plain(words) => "{words}"
    :with_length(before, metric, millimeters, after) => if unit_choice.is_imperial {
      {before}<span class="length">{goal_in_inches(millimeters)}</span>{after}
    } else {
      "{before}{metric}{after}"
    }
  }
}

pub view FeatList() {
  <ul class="feats">
    for feat in Feat.all {
      is_done = saving.best.done.has(feat)
      <li class.done={is_done}>
        <Icon name={if is_done { icons.circle_check } else { icons.circle }}/>
        <div>
          <strong>{feat.title}</strong>
          if is_done { <span class="sr-only">" (done)"</span> }
          <small><FeatHint feat={feat}/></small>
        </div>
      </li>
    }
  </ul>
}
