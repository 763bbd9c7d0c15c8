// The player's records, which outlast a reload, and the hint for what to try next.
import icons { Icon }
import storage
import widgets/toasts
import ./feats { Feat, Score }
import ./game
import ./job_hints
import ./round { in_seconds }
import ./unit_choice
import ./units { goal_in_inches }

live saved = storage.slot("score", Score {})

// What rounds earn is saved apart. A tab that's been open since before Odd jobs can't read a score
// with Steady hand in it, and would save over everything.
live saved_rounds = storage.slot("rounds", Score {})

pub live best = both(@saved.value, @saved_rounds.value)
pub live feats_done = Feat.all.count(feat => @best.done.has(feat))

fn both(take first: Score, second: Score) -> Score {
  _ = first.absorb(second)
  first
}

// Whatever has been earned is saved already, so there's no bad moment to start over or to leave.
tested claim game.score.done.all(feat => @saved.value.done.has(feat))
  and @saved.value.standout >= game.score.standout
  and @saved.value.skate >= game.score.skate
  and game.round_score.done.all(feat => @saved_rounds.value.done.has(feat))
  and not game.round_score.beats_round_of(@saved_rounds.value)

// These also run when another tab saves, in case its save has replaced one of ours.
task keep_score {
  restart on game.score, @saved.value

  latest = game.score
  if announce(latest, @saved.value) { _ = @saved.change(it => it.absorb(latest)) }
}

task keep_round_score {
  restart on game.round_score, @saved_rounds.value

  latest = game.round_score
  if announce(latest, @saved_rounds.value) { _ = @saved_rounds.change(it => it.absorb(latest)) }
}

// Shows a message for each feat that's new, and returns whether there's anything new to save.
fn announce(latest: Score, kept: Score) -> Bool {
  var merged = copy kept
  for feat in merged.absorb(latest) {
    toasts.show("{feat.title}: done!", kind: :success, duration: 3s)
  }

  merged != kept
}

pub view Records() {
  <dl class="records">
    <div><dt>"Best standout"</dt><dd>{unit_choice.current.record(@best.standout)}</dd></div>
    <div><dt>"Best skate"</dt><dd>{unit_choice.current.record(@best.skate)}</dd></div>
    <div><dt>"Best round"</dt><dd>{@best.round.map(time => in_seconds(time)) else "None"}</dd></div>
  </dl>
}

pub view Hint() {
  <p class="hint" role="status">
    if game.job is some(job) and game.round is some(round) {
      {job_hints.hint(job, round, game.tape, game.pyramid)}
    } else if not game.tape.is_held {
      "There it goes! Drag to pick the case up, or press Fetch it."
    } else if game.tape.grip is :hooked(place) {
      "Hooked on {place.label}. Back away for a longer run, and press Release."
    } else if @best.next_feat() is some(feat) {
      <strong>"{feat.title}. "</strong><FeatHint feat={feat}/>
    } else {
      "That's every feat. Now, how far can it really go?"
    }
  </p>
}

view FeatHint(feat: Feat) {
  match feat.hint() {
    :plain(words) => "{words}"
    :with_length(before, metric, millimeters, after) => if unit_choice.is_imperial {
      {before}<span class="length">{goal_in_inches(millimeters)}</span>{after}
    } else {
      "{before}{metric}{after}"
    }
  }
}

pub view FeatList() {
  <ul class="feats">
    for feat in Feat.all {
      is_done = @best.done.has(feat)
      <li class.done={is_done}>
        <Icon name={if is_done { icons.circle_check } else { icons.circle }}/>
        <div>
          <strong>{feat.title}</strong>
          if is_done { <span class="sr-only">" (done)"</span> }
          <small><FeatHint feat={feat}/></small>
        </div>
      </li>
    }
  </ul>
}
