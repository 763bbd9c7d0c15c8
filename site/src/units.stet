// How a length reads, in either units. The game itself only ever counts millimeters.
import ./rules/reel { Reel, full_tape }

pub type Units = metric | imperial

// An inch is 25.4 mm, so five of them are a whole number.
const five_inches_mm = 127

// A length that's this many sixteenths of an inch, as the player reads it.
spec fn written(sixteenths: Int) -> [u8] {
  (feet, inches, rest) = (sixteenths / 192, sixteenths / 16 % 12, sixteenths % 16)
  part = if rest == 0 {
    "".bytes
  } else if rest % 8 == 0 {
    " {rest / 8}/2".bytes
  } else if rest % 4 == 0 {
    " {rest / 4}/4".bytes
  } else if rest % 2 == 0 {
    " {rest / 2}/8".bytes
  } else {
    " {rest}/16".bytes
  }

  "{feet}' {inches}".bytes + part + "\"".bytes
}

// Whether some sixteenths are within so many thirty-seconds of an inch of some millimeters.
spec fn is_within(sixteenths: Int, thirty_seconds: Int, millimeters: Int) -> Bool {
  -254 * thirty_seconds <= 2 * 254 * sixteenths - 320 * millimeters <= 254 * thirty_seconds
}

fn nearest_sixteenths(marks: Int) -> Int { (marks * 5 * 16 + five_inches_mm / 2) / five_inches_mm }

// The lengths that are out and wound, in sixteenths of an inch. The second is what's left of the
// full tape, since two that were each rounded wouldn't always add up to it.
fn in_sixteenths(reel: Reel) -> (Int, Int) {
  outside = nearest_sixteenths(reel.outside)
  (outside, nearest_sixteenths(full_tape) - outside)
}

// The marks gauge's figures, for what's out and what's wound.
pub fn Units.readings(self, reel: Reel) -> (Text, Text) {
  // The full tape is 16' 4 7/8", which is 3,150 sixteenths.
  claim if self == :imperial {
    any outside in 0..=3150 {
      result.0.bytes == written(outside)
        and result.1.bytes == written(3150 - outside)
        and is_within(outside, 1, reel.outside)
        and is_within(3150 - outside, 2, reel.wound)
    }
  }

  if self == :metric {
    return (reel.outside.with_commas(), reel.wound.with_commas())
  }

  (outside, wound) = in_sixteenths(reel)
  (feet_and_inches(outside / 16, outside % 16), feet_and_inches(wound / 16, wound % 16))
}

// A record is rounded down, so that it never reads as more than was done.
pub fn Units.record(self, millimeters: Int) -> Text {
  claim if self == :imperial and millimeters >= 0 {
    any inches: Int {
      result.bytes == written(16 * inches) and 254 * inches <= 10 * millimeters < 254 * (inches + 1)
    }
  }

  claim if self == :metric and millimeters >= 0 {
    any centimeters: Int {
      result == "{centimeters / 100}.{(centimeters % 100).zero_pad(2)} m"
        and 10 * centimeters <= millimeters < 10 * (centimeters + 1)
    }
  }

  match self {
    :metric => "{millimeters / 1000}.{(millimeters / 10 % 100).zero_pad(2)} m"
    :imperial => feet_and_inches(Int(i128(millimeters) * 5 / five_inches_mm))
  }
}

// A length that's asked for is rounded up, so that doing what it says is enough.
pub fn goal_in_inches(millimeters: u16) -> Text {
  claim any inches: Int {
    result.bytes == written(16 * inches) and 254 * (inches - 1) < 10 * millimeters <= 254 * inches
  }

  feet_and_inches((Int(millimeters) * 5).ceil_div(five_inches_mm))
}

fn feet_and_inches(inches: Int, sixteenths: Int = 0) -> Text {
  claim if inches >= 0 and 0 <= sixteenths < 16 {
    result.bytes == written(16 * inches + sixteenths)
  }

  "{inches / 12}' {inches % 12}{fraction(sixteenths)}\""
}

fn fraction(sixteenths: Int) -> Text {
  if sixteenths == 0 { return "" }
  common = common_factor(sixteenths)
  " {sixteenths / common}/{16 / common}"
}

// The most that goes into both this many sixteenths and 16.
table common_factor(sixteenths: Int) -> Int {
  8                  => 8
  4 or 12            => 4
  2 or 6 or 10 or 14 => 2
  else               => 1
}
