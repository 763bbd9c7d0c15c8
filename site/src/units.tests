fn reel_at(marks: Int) -> Reel {
  var reel = Reel()
  reel.turn(marks)
  reel
}

fn number(text: Str) -> Int { text.parse_digits(10) else panic("{text} isn't a number") }

// Reads a length as a player would, in sixteenths of an inch, and expects it to be well formed.
fn read_back(text: Str) -> Int {
  expect text.ends_with("\"")
  words = text.replace("\"", "").split(' ').list().map(word => Text(word))
  feet = number(words[0].strip_suffix("'") else panic("{text} has no feet"))
  inches = number(words[1])
  expect inches < 12 and words.size <= 3
  whole = (feet * 12 + inches) * 16
  (top, some(bottom)) =
    (words.get(2) else return whole).cut('/') else panic("{text} has no fraction")
  expect number(top) % 2 == 1 and number(top) < number(bottom) and number(bottom) is 2 | 4 | 8 | 16
  whole + number(top) * 16 / number(bottom)
}

fn in_millimeters(sixteenths: Int) -> F64 { F64(sixteenths) * 25.4 / 16.0 }

test "the gauge reads in feet, inches and sixteenths" {
  (marks, outside, wound) = each(
    (0, `0' 0"`, `16' 4 7/8"`),
    (12, `0' 0 1/2"`, `16' 4 3/8"`),
    (600, `1' 11 5/8"`, `14' 5 1/4"`),
    (609, `2' 0"`, `14' 4 7/8"`),
    (2030, `6' 7 15/16"`, `9' 8 15/16"`),
    (5000, `16' 4 7/8"`, `0' 0"`),
  )
  expect Units.imperial.readings(reel_at(marks)) == (outside, wound)
}

test "the wound length gives way, where rounding both would lose a sixteenth" {
  // These are 1.26 and 3,148.35 sixteenths.
  expect Units.imperial.readings(reel_at(2)) == (`0' 0 1/16"`, `16' 4 13/16"`)
}

test "at every mark, the readings are well formed, right to a sixteenth, and add up" {
  for marks in 0..=5000 {
    readings = Units.imperial.readings(reel_at(marks))
    (outside, wound) = (read_back(readings.0), read_back(readings.1))
    expect in_millimeters(outside).is_near(F64(marks), 25.4 / 32.0)
    expect in_millimeters(wound).is_near(F64(5000 - marks), 25.4 / 16.0)
    expect outside + wound == read_back(`16' 4 7/8"`)
  }
}

expect Units.metric.readings(reel_at(600)) == ("600", "4,400")

test "a record is rounded down" {
  (millimeters, metric, imperial) = each(
    (0, "0.00 m", `0' 0"`),
    (25, "0.02 m", `0' 0"`),
    (1524, "1.52 m", `5' 0"`),
    (2009, "2.00 m", `6' 7"`),
    (2133, "2.13 m", `6' 11"`),
    (2134, "2.13 m", `7' 0"`),
    (3105, "3.10 m", `10' 2"`),
  )
  expect Units.metric.record(millimeters) == metric
  expect Units.imperial.record(millimeters) == imperial
}

test "no record up to 20 m reads as more than was done, or as a whole step less" {
  for millimeters in 0..=20000 {
    sixteenths = read_back(Units.imperial.record(millimeters))
    expect sixteenths % 16 == 0 and 0 <= millimeters * 10 - sixteenths / 16 * 254 < 254
    expect Units.metric.record(millimeters) == "{(F64(millimeters / 10) / 100.0).to_fixed(2)} m"
  }
}

// Storage could hold any number.
expect Units.imperial.record(Int.max_value()) == `30260406945061600' 5"`

test "a goal is rounded up, unless it's a whole number of inches already" {
  expect [u16(300), 1000, 1524, 1525].map(goal_in_inches) == [`1' 0"`, `3' 4"`, `5' 0"`, `5' 1"`]
}
