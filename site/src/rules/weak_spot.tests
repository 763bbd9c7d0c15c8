test "a small load the weak way matters more than a large one the strong way" {
  spot = WeakSpot([], [0, -150, 400], :right_way_up)
  expect (spot.is_folded, spot.load, spot.strength.limit) == (false, 150, 180)
}

test "of two folds, it's the one nearer to the case" {
  both = [Fold { joint: 3, bend: :down }, Fold { joint: 1, bend: :up }]
  spot = WeakSpot(both, [0, -35, -10, 20, 55], :right_way_up)
  expect (spot.is_folded, spot.load, spot.strength.release) == (true, 55, 25)
}
