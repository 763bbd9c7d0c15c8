// How long something has been so without a lapse. It counts whole ticks, so that it doesn't drift.
import ./physics/pose { ticks_a_second }

pub type Streak { pub readonly ticks: Int = 0 }

pub fn Streak.new() -> Streak { Streak {} }

// Call this after each tick.
pub fn Streak.count(edit self, is_so: Bool) {
  @ticks = if is_so { @ticks + 1 } else { 0 }
}

// These two are a tick apart. A round waits for a second to be reached, on the 360th tick, and the
// referee for one to be passed, on the 361st. Swapping them would move penalties and records.
pub fn Streak.has_reached(self, seconds: Int) -> Bool { @ticks >= seconds * ticks_a_second }
pub fn Streak.has_passed(self, seconds: Int) -> Bool { @ticks > seconds * ticks_a_second }
