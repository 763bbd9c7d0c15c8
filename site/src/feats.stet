// Things to try with a tape, and the player's record of them.
import json { Json }

pub table Feat | title: Str {
  fold         | "Find the limit"
  waggle       | "Walk the kink"
  pop          | "Pop it straight"
  whip         | "Whip it home"
  skate        | "Go skating"
  upside_down  | "The weak way"
  bounce       | "Bounce it off"
  long_shot    | "Beat the limit"
  steady_hand  | "Steady hand"
}

Feat is Json

// A length that's asked for stands apart from the words around it, so that it can be written in
// feet and inches instead.
pub type HintText = plain(Str) | with_length(before: Str, metric: Str, millimeters: u16, after: Str)

pub fn Feat.hint(self) -> HintText {
  match self {
    :fold => :plain("Hold Feed out. How far will it stand, the right way up?")
    :waggle => :with_length(
      "Shake the case from side to side, or press Waggle, to walk a kink ",
      "30 cm",
      300,
      ".",
    )
    :pop => :plain("Wind a folded blade in until it pops straight, and stop there.")
    :whip => :with_length("With over ", "a meter", 1000, " out, press Release.")
    :skate => :plain("Drag the hook to a low green ring, or press Hook on. Then release the lock.")
    :upside_down => :plain("Turn the blade over, and feed it out until it folds.")
    :bounce => :with_length("The right way up, feed out ", "1.8 m", 1800, " and bounce the case.")
    :long_shot => :with_length("Stand out ", "2.5 m", 2500, ". Try starting low and tilting up.")
    :steady_hand => :plain("Press Odd jobs, and finish the round without a penalty.")
  }
}

// The distances are in millimeters, and `round` is a finished round's time in milliseconds.
pub data Score { done: List<Feat> = [], standout: Int = 0, skate: Int = 0, round: Int? = none }
pub Score is Json

// Keeps the best of both, and returns the feats that are new.
pub fn Score.absorb(edit self, other: Score) -> List<Feat> {
  claim every feat: Feat {
    @done.has(feat) == ((old @done).has(feat) or other.done.has(feat))
  }

  claim every feat: Feat {
    result.has(feat) == (other.done.has(feat) and not (old @done).has(feat))
  }

  claim @standout == max(old @standout, other.standout) and @skate == max(old @skate, other.skate)

  // The best round is one of the two, and neither of them is faster.
  claim @round == old @round or @round == other.round
  claim every time in [old @round, other.round] {
    if time is some(given) { @round is some(best) and best <= given }
  }

  new = other.done.filter(feat => not @done.has(feat))
  @done.extend(new)
  @standout = max(@standout, other.standout)
  @skate = max(@skate, other.skate)
  if other.beats_round_of(self) { @round = other.round }
  new
}

pub fn Score.beats_round_of(self, other: Score) -> Bool {
  claim result == (@round is some(mine) and (if other.round is some(theirs) { mine < theirs }))

  time = @round else return false
  time < (other.round else return true)
}

pub fn Score.next_feat(self) -> Feat? { Feat.all.first_where(feat => not @done.has(feat)) }
