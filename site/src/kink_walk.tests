// The hand visits each place in turn, given in centimeters, and waits at each. At the last, a kink
// rolls four joints toward the hook.
fn walked_after(places: [(Int, Int)], pause_ticks: Int = 36) -> Int {
  var walk = KinkWalk(), hand = Vector(0.0, 0.0)
  for i, (x, y) in places {
    hand = Vector(F64(x), F64(y)) / 100.0
    for _ in 0..if i + 1 < places.size { pause_ticks } else { 1 } { walk.watch(hand, [rolled(0)]) }
  }

  for joints in 1..=4 { walk.watch(hand, [rolled(joints)]) }
  walk.joints()
}

fn rolled(joints: Int) -> Fold { Fold { joint: 40 - joints, bend: :down, travel: -joints } }

test "three strokes from side to side are a waggle, whichever way they start" {
  expect walked_after([(0, 0), (4, 0), (0, 0), (4, 0)]) == 4
  expect walked_after([(0, 0), (-40, 5), (0, 0), (-40, 5)], pause_ticks: 170) == 4
}

test "a carry, a return trip, a tremble, a slow sway and a crooked bounce aren't" {
  expect walked_after([(0, 0), (10, 0), (20, 0), (30, 0), (40, 0)]) == 0
  expect walked_after([(0, 0), (40, 0), (0, 0)]) == 0
  expect walked_after([(0, 0), (2, 0), (0, 0), (2, 0), (0, 0)]) == 0
  expect walked_after([(0, 0), (4, 0), (0, 0), (4, 0), (0, 0)], pause_ticks: 190) == 0
  expect walked_after([(0, 0), (5, 20), (0, 0), (5, 20), (0, 0)]) == 0
}

// The hand changes sides at every tick.
fn waggle_through(edit walk: KinkWalk, folds: [Fold]) {
  for fold in folds {
    for x in [0.0, 0.1, 0.0, 0.1] { walk.watch(Vector(x, 0.0), [fold]) }
  }
}

test "only what a kink rolls during the waggle counts, less what it rolls back" {
  var walk = KinkWalk()
  for joints in 0..=9 { walk.watch(Vector(0.0, 0.0), [rolled(joints)]) }
  waggle_through(edit walk, [9, 10, 11, 12, 11].map(rolled))
  expect walk.joints() == 2

  for _ in 0..190 { walk.watch(Vector(0.1, 0.0), [rolled(11)]) }
  expect walk.joints() == 0
}

test "a kink that's wound along by the mouth isn't walking" {
  var walk = KinkWalk()
  waggle_through(edit walk, [40, 39, 38, 37].map(joint => Fold { joint, bend: :down }))
  expect walk.joints() == 0
}
