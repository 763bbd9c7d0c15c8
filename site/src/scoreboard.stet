// The player's records, which outlast a reload, and the hint for what to try next.
import icons { Icon }
import storage
import widgets/toasts
import ./feats { Feat, Score }
import ./game
import ./job_hints

live saved = storage.slot("score", Score {})
pub live feats_done = Feat.all.count(feat => @saved.value.done.has(feat))

// Whatever has been earned is saved already, so there's no bad moment to start over or to leave.
tested claim game.score.done.all(feat => @saved.value.done.has(feat))
  and @saved.value.standout >= game.score.standout
  and @saved.value.skate >= game.score.skate

// This also runs when another tab saves, in case its save has replaced one of ours.
task keep_score {
  restart on game.score, @saved.value

  latest = game.score
  var best = copy @saved.value
  for feat in best.absorb(latest) {
    toasts.show("{feat.title}: done!", kind: :success, duration: 3s)
  }

  if best != @saved.value { _ = @saved.change(it => it.absorb(latest)) }
}

// A record is rounded down, so that it never reads as more than was done.
fn meters(millimeters: Int) -> Text { "{(F64(millimeters / 10) / 100.0).to_fixed(2)} m" }

pub view Records() {
  <dl class="records">
    <div><dt>"Best standout"</dt><dd>{meters(@saved.value.standout)}</dd></div>
    <div><dt>"Best skate"</dt><dd>{meters(@saved.value.skate)}</dd></div>
  </dl>
}

pub view Hint() {
  <p class="hint" role="status">
    if game.job is some(job) and game.round is some(round) {
      {job_hints.hint(job, round, game.tape, game.pyramid)}
    } else if not game.tape.is_held {
      "There it goes! Drag to pick the case up, or press Fetch it."
    } else if game.tape.grip is :hooked(place) {
      "Hooked on {place.label}. Back away for a longer run, and press Release."
    } else if @saved.value.next_feat() is some(feat) {
      <strong>"{feat.title}. "</strong>{feat.hint}
    } else {
      "That's every feat. Now, how far can it really go?"
    }
  </p>
}

pub view FeatList() {
  <ul class="feats">
    for feat in Feat.all {
      is_done = @saved.value.done.has(feat)
      <li class.done={is_done}>
        <Icon name={if is_done { icons.circle_check } else { icons.circle }}/>
        <div>
          <strong>{feat.title}</strong>
          if is_done { <span class="sr-only">" (done)"</span> }
          <small>{feat.hint}</small>
        </div>
      </li>
    }
  </ul>
}
