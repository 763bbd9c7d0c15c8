// Things to try with a tape, and the player's record of them.
import json { Json }

pub table Feat | title: Str        | hint: Str {
  fold         | "Find the limit"  | "Hold Feed out. How far will it stand, the right way up?"
  waggle       | "Walk the kink"   | "Shake the case from side to side, or press Waggle, to walk a kink 30 cm."
  pop          | "Pop it straight" | "Wind a folded blade in until it pops straight, and stop there."
  whip         | "Whip it home"    | "With over a meter out, press Release."
  skate        | "Go skating"      | "Drag the hook to a low green ring, or press Hook on. Then release the lock."
  upside_down  | "The weak way"    | "Turn the blade over, and feed it out until it folds."
  bounce       | "Bounce it off"   | "The right way up, feed out 1.8 m and bounce the case."
  long_shot    | "Beat the limit"  | "Stand out 2.5 m. Try starting low and tilting up."
}

Feat is Json

// The distances are in millimeters.
pub data Score { done: List<Feat> = [], standout: Int = 0, skate: Int = 0 }
pub Score is Json

// Keeps the best of both, and returns the feats that are new.
pub fn Score.absorb(edit self, other: Score) -> List<Feat> {
  claim every feat: Feat {
    @done.has(feat) == ((old @done).has(feat) or other.done.has(feat))
  }

  claim every feat: Feat {
    result.has(feat) == (other.done.has(feat) and not (old @done).has(feat))
  }

  claim @standout == max(old @standout, other.standout) and @skate == max(old @skate, other.skate)

  new = other.done.filter(feat => not @done.has(feat))
  @done.extend(new)
  @standout = max(@standout, other.standout)
  @skate = max(@skate, other.skate)
  new
}

pub fn Score.next_feat(self) -> Feat? { Feat.all.first_where(feat => not @done.has(feat)) }
