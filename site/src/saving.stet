// The player's feats and records, which outlast a reload.
import storage
import widgets/toasts
import ./feats { Feat, Score }
import ./game

live saved = storage.slot("score", Score {})

// What rounds earn is saved apart. A tab that's been open since before Odd jobs can't read a score
// with Steady hand in it, and would save over everything.
live saved_rounds = storage.slot("rounds", Score {})

pub live best = both(@saved.value, @saved_rounds.value)
pub live feats_done = Feat.all.count(feat => @best.done.has(feat))

fn both(take first: Score, second: Score) -> Score {
  _ = first.absorb(second)
  first
}

// Whatever has been earned is saved already, so there's no bad moment to start over or to leave.
tested claim game.score.done.all(feat => @saved.value.done.has(feat))
  and @saved.value.standout >= game.score.standout
  and @saved.value.skate >= game.score.skate
  and game.round_score.done.all(feat => @saved_rounds.value.done.has(feat))
  and not game.round_score.beats_round_of(@saved_rounds.value)

// These also run when another tab saves, in case its save has replaced one of ours.
task keep_score {
  restart on game.score, @saved.value

  keep(game.score, @saved)
}

task keep_round_score {
  restart on game.round_score, @saved_rounds.value

  keep(game.round_score, @saved_rounds)
}

// Saves whatever is new in what's been earned, and shows a message for each new feat.
fn keep(earned: Score, saved: storage.slot<Score>) {
  var merged = copy saved.value
  for feat in merged.absorb(earned) {
    toasts.show("{feat.title}: done!", kind: :success, duration: 3s)
  }

  if merged != saved.value { _ = saved.change(it => it.absorb(earned)) }
}
