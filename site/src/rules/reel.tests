test "marks move from inside to outside, and back" {
  var reel = Reel()
  reel.turn(1200)
  reel.turn(-450)
  expect (reel.outside, reel.wound) == (750, 4250)
}

test "the reel stops at both ends of the tape" {
  var reel = Reel()
  reel.turn(Int.max_value())
  expect (reel.outside, reel.wound) == (5000, 0)
  reel.turn(Int.min_value())
  expect (reel.outside, reel.wound) == (0, 5000)
}
