// Tells a kink that's walked by a waggle from one that rolls for some other reason. The tape can't
// say which, since any hard shake gives its folds a shove.
import ./physics/pose { tick }
import ./rules/folds { Fold }
import ./vector { Vector }

// A waggle is at least this many strokes, which go left and right in turn. Each is at least this
// many meters across, is wider than it's tall, and comes soon after the last.
const least_strokes = 3
const shortest_stroke = 0.03
const longest_pause_seconds = 0.5

// A fold, and the joints that this waggle has walked it toward the hook.
data Kink { fold: Fold, walked: Int }

pub type KinkWalk {
  strokes: Int = 0,
  // The latest stroke went right if this is 1, and left if it's -1. It's 0 before the first.
  heading: F64 = 0.0,
  stroke_end: Vector? = none,
  pause_seconds: F64 = 0.0,
  kinks: List<Kink> = [],
}

pub fn KinkWalk.new() -> KinkWalk { KinkWalk {} }

// The most joints that the waggle under way has walked any one kink.
pub fn KinkWalk.joints(self) -> Int { @kinks.map(kink => kink.walked).max() else 0 }

// Call this after each tick, with where the hand is.
pub fn KinkWalk.watch(edit self, hand: Vector, folds: [Fold]) {
  @pause_seconds += tick
  if @pause_seconds > longest_pause_seconds { self = KinkWalk() }
  @count_strokes(hand)
  if @strokes >= least_strokes {
    @kinks = folds.map(fold => Kink { fold, walked: @walked_by(fold) })
  }
}

fn KinkWalk.count_strokes(edit self, hand: Vector) {
  moved = hand - (@stroke_end else hand)
  if @stroke_end is none or moved.x * @heading > 0.0 {
    @stroke_end = hand
  } else if moved.x.abs() >= max(shortest_stroke, moved.y.abs()) {
    @strokes += 1
    @heading = moved.x.sign()
    @stroke_end = hand
    @pause_seconds = 0.0
  }
}

// A fold is known from tick to tick by its joint changing just as its travel does. So one that the
// mouth carries along is counted afresh.
fn KinkWalk.walked_by(self, fold: Fold) -> Int {
  for kink in @kinks {
    step = fold.travel - kink.fold.travel
    if kink.fold.bend == fold.bend and step.abs() <= 1 and fold.joint == kink.fold.joint + step {
      return kink.walked - step
    }
  }

  0
}
