fn after(folds: List<Fold>, loads: [Load], way_up: WayUp = :right_way_up) -> List<Fold> {
  var state = Folds { all: folds }
  state.respond(loads, way_up)
  state.all
}

const sag = Fold { joint: 2, bend: :down }

test "each direction has its own limit, and reaching it isn't enough" {
  expect after([], [0, -180, 0, 580]) == []
  expect after([], [0, -180, 0, 581]) == [sag]
  expect after([], [0, -181, 0, 580]) == [Fold { joint: 0, bend: :up }]
}

test "turning the blade over swaps the limits" {
  expect after([], [0, -580, 0, 180], way_up: :upside_down) == []
  expect after([], [0, -580, 0, 181], way_up: :upside_down) == [sag]
}

test "only the worst spot snaps, or the first of two that tie" {
  expect after([], [0, 600, 650, 700, 650]) == [sag]
  expect after([], [0, 0, 0, 700, 0, 700]) == [sag]
}

test "a fold outlasts the load that made it" {
  expect after([sag], [0, 0, 0, 25]) == [sag]
  expect after([sag], [0, 0, 24, 24]) == []
  expect after([sag], [0, 0, -100, -100]) == []
  expect after([sag], []) == []
}

test "a fold the weak way has its own release load" {
  kink = Fold { joint: 2, bend: :up }
  expect after([kink], [0, 0, -15, 0]) == [kink] and after([kink], [0, 0, -14, -14]) == []
  expect after([sag], [0, 0, 15, 0], way_up: :upside_down) == [sag]
  expect after([sag], [0, 0, 14, 14], way_up: :upside_down) == []
}

test "a fold rolls toward the greater load" {
  expect after([sag], [0, 20, 40, 55, 70]) == [Fold { joint: 3, bend: :down, travel: 1 }]
  expect after([sag], [0, 70, 55, 40, 20]) == [Fold { joint: 1, bend: :down, travel: -1 }]
}

test "a fold stays put under a slight push, or while both its joints are open" {
  expect after([sag], [0, 39, 47, 55, 63]) == [sag]
  expect after([sag], [0, 20, 55, 55, 90]) == [sag]
}

test "two folds that meet become one" {
  expect after([sag, Fold { joint: 3, bend: :down }], [0, 20, 40, 55, 70]).size == 1
}

test "a fold waits at the mouth while the blade is wound through it" {
  var folds = Folds { all: [sag, Fold { joint: 7, bend: :up, travel: 3 }] }
  folds.follow_mouth([0, 0, 55, 55, 0, 0, 0, -35, -35], 6)
  expect folds.all == [sag, Fold { joint: 5, bend: :up }]
}

test "a waggle rolls a fold toward the hook, against a load that would leave it where it is" {
  var folds = Folds { all: [sag], waggle: 100 }
  folds.respond([0, 52, 55, 58, 61], :right_way_up)
  expect folds.all == [Fold { joint: 1, bend: :down, travel: -1 }]
  expect after([sag], [0, 52, 55, 58, 61]) == [sag]
}

test "as blade is fed out, a fold stays at the mouth only if it's hinged there" {
  var hinged = Folds { all: [sag] }, leaving = Folds { all: [sag] }
  hinged.follow_mouth([0, 20, 50, 55], 4)
  leaving.follow_mouth([0, 20, 55, 50], 4)
  expect hinged.all == [Fold { joint: 3, bend: :down }] and leaving.all == [sag]
}
