// How a length reads, in either units. The game itself only ever counts millimeters.
import ./rules/reel { Reel, full_tape }

pub type Units = metric | imperial

// An inch is 25.4 mm, so five of them are a whole number.
const five_inches_mm = 127

fn nearest_sixteenths(marks: Int) -> Int { (marks * 5 * 16 + five_inches_mm / 2) / five_inches_mm }

// The lengths that are out and wound, in sixteenths of an inch. The second is what's left of the
// full tape, since two that were each rounded wouldn't always add up to it.
fn in_sixteenths(reel: Reel) -> (Int, Int) {
  outside = nearest_sixteenths(reel.outside)
  (outside, nearest_sixteenths(full_tape) - outside)
}

// The marks gauge's figures, for what's out and what's wound.
pub fn Units.readings(self, reel: Reel) -> (Text, Text) {
  if self == :metric {
    return (reel.outside.with_commas(), reel.wound.with_commas())
  }

  (outside, wound) = in_sixteenths(reel)
  (feet_and_inches(outside / 16, outside % 16), feet_and_inches(wound / 16, wound % 16))
}

// A record is rounded down, so that it never reads as more than was done.
pub fn Units.record(self, millimeters: Int) -> Text {
  match self {
    :metric => "{millimeters / 1000}.{(millimeters / 10 % 100).zero_pad(2)} m"
    :imperial => feet_and_inches(Int(i128(millimeters) * 5 / five_inches_mm))
  }
}

// A length that's asked for is rounded up, so that doing what it says is enough.
pub fn goal_in_inches(millimeters: u16) -> Text {
  feet_and_inches((Int(millimeters) * 5).ceil_div(five_inches_mm))
}

fn feet_and_inches(inches: Int, sixteenths: Int = 0) -> Text {
  "{inches / 12}' {inches % 12}{fraction(sixteenths)}\""
}

fn fraction(sixteenths: Int) -> Text {
  if sixteenths == 0 { return "" }
  common = common_factor(sixteenths)
  " {sixteenths / common}/{16 / common}"
}

// The most that goes into both this many sixteenths and 16.
table common_factor(sixteenths: Int) -> Int {
  8                  => 8
  4 or 12            => 4
  2 or 6 or 10 or 14 => 2
  else               => 1
}
