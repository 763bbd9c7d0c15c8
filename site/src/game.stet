// The page's state, and everything that the player can do to it.
import ./physics/pose { tick }
import ./physics/tape { Tape }
import ./rules/weak_spot { WeakSpot }
import ./vector { Vector }

pub const starting_place = Vector(1.6, 1.08)
const starting_marks = 600

pub var tape = fresh_tape()
pub live weakest = WeakSpot(@tape.folds.all, @tape.loads, @tape.way_up)

// Time that has passed, but is too short to make up a tick.
var spare_seconds = 0.0

fn fresh_tape() -> Tape {
  var fresh = Tape(starting_place)
  fresh.feed_to(starting_marks)
  fresh
}

pub fn advance(seconds: F64) {
  @spare_seconds += seconds
  while @spare_seconds >= tick {
    @spare_seconds -= tick
    @tape.advance()
  }
}
