// How much bending the blade's curved section can take. Loads are bending moments in newton
// millimeters, and a positive one bends the blade down, as its own weight does.

// The right way up, the blade's section is a cup. Upside down, it's an arch.
pub type WayUp = right_way_up | upside_down

pub type Bend = down | up

// - `limit`: a straight blade folds at any greater load.
// - `hinge`: the load at which a fold gives way, and bends further.
// - `release`: a fold pops straight at any lesser load.
pub data Strength { limit: Int, hinge: Int, release: Int }

// A bend that stretches the blade's edges is resisted far better than one that squeezes them.
pub table strength(way_up: WayUp, bend: Bend) -> Strength {
  :right_way_up | :down => Strength { limit: 580, hinge: 55, release: 25 }
  :upside_down  | :up   => Strength { limit: 580, hinge: 55, release: 25 }
  _             | _     => Strength { limit: 180, hinge: 35, release: 15 }
}

// The other claims take their limits from this table, so these say which direction has which. The
// right way up is the strong way to carry the blade's weight, and turning it over swaps the two.
claim strength(:right_way_up, :down).limit > strength(:right_way_up, :up).limit
claim strength(:upside_down, :up) == strength(:right_way_up, :down)
claim strength(:upside_down, :down) == strength(:right_way_up, :up)

// "A much lower load" means less than a tenth of what it took to start the fold.
claim every way_up: WayUp {
  every bend: Bend {
    0 < 10 * strength(way_up, bend).release < strength(way_up, bend).limit
  }
}

// A fold that's still bent carries its hinge load, which must neither release it nor fold it again.
claim every way_up: WayUp {
  every bend: Bend {
    strength(way_up, bend).release < strength(way_up, bend).hinge < strength(way_up, bend).limit
  }
}

pub fn bend_of(load: Int) -> Bend {
  if load >= 0 { :down } else { :up }
}

// The share of its limit that a load uses, where anything over 1 folds the blade.
pub fn strain(load: Int, way_up: WayUp) -> F64 {
  F64(load).abs() / F64(strength(way_up, bend_of(load)).limit)
}
