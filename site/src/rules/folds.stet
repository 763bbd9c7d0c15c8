// When a fold starts, travels and straightens. The blade is a chain of joints, numbered from the
// hook, and `loads` has the bending at each of them.
import ./section { Bend, WayUp, bend_of, strength }

// A fold moves on once the blade beside it carries this much more than the fold does.
const rolling_resistance = 8

// A full waggle shoves a fold this hard, and a little harder for each joint that hangs from it.
const least_shove = 12

pub type Load = Int where -1_000_000 <= it <= 1_000_000
pub type Percent = Int where 0 <= it <= 100

// A fold flattens `joint` and the one after it. Its angle can pass smoothly from one to the other,
// which is how it rolls. `travel` counts the joints that it has rolled toward the case.
pub data Fold { joint: Int, bend: Bend, travel: Int = 0 }

pub fn Fold.covers(self, joint: Int) -> Bool { joint == @joint or joint == @joint + 1 }

// No other file can write the list, so every fold comes and goes by `respond`.
// `waggle` is how hard the case is being shaken.
pub type Folds { pub readonly all: List<Fold>, pub waggle: Percent = 0 }

pub fn Folds.new() -> Folds {
  claim result.all.is_empty()

  Folds { all: [] }
}

// Whether either of the fold's joints is bent the fold's way by at least `least`.
spec fn bears(fold: Fold, loads: [Load], least: Int) -> Bool {
  any joint in 0..loads.size {
    fold.joint <= joint <= fold.joint + 1
      and (if fold.bend == :down { loads[joint] >= least } else { loads[joint] <= -least })
  }
}

spec fn exceeds_limit(load: Int, way_up: WayUp) -> Bool {
  load > strength(way_up, :down).limit or load < -strength(way_up, :up).limit
}

spec fn is_overloaded_at(fold: Fold, loads: [Load], way_up: WayUp) -> Bool {
  bears(fold, loads, strength(way_up, fold.bend).limit + 1)
}

spec fn continues(earlier: Fold, later: Fold) -> Bool {
  earlier.bend == later.bend and earlier.joint - 1 <= later.joint <= earlier.joint + 1
}

// A fold starts only where bending exceeds the limit for that direction, and lasts only while it
// bears its release load.
pub spec fn start_over_limit(before: [Fold], after: [Fold], loads: [Load], way_up: WayUp) -> Bool {
  every fold in after {
    is_overloaded_at(fold, loads, way_up) or any earlier in before {
      continues(earlier, fold) and bears(earlier, loads, strength(way_up, earlier.bend).release)
    }
  }
}

// A fold straightens only below its release load.
pub spec fn end_under_release(before: [Fold], after: [Fold], loads: [Load], way_up: WayUp) -> Bool {
  every earlier in before {
    if bears(earlier, loads, strength(way_up, earlier.bend).release) {
      any fold in after { continues(earlier, fold) }
    }
  }
}

// An overloaded blade folds at a spot that's overloaded, even if it has a fold elsewhere, and gains
// one fold at most. Folds never multiply on a blade that isn't.
pub spec fn count_suits_load(before: Int, after: [Fold], loads: [Load], way_up: WayUp) -> Bool {
  if (any load in loads { exceeds_limit(load, way_up) }) {
    after.size <= before + 1 and any fold in after { is_overloaded_at(fold, loads, way_up) }
  } else {
    after.size <= before
  }
}

// The mouth has moved from joint `was` to joint `mouth`. Each fold has kept its place on the blade,
// unless it was at the mouth or the mouth has reached it. Then it's at the mouth.
pub spec fn keep_places(before: [Fold], after: [Fold], was: Int, mouth: Int) -> Bool {
  after.size == before.size and every i in 0..after.size {
    after[i].bend == before[i].bend
      and (after[i].joint == min(before[i].joint, mouth - 1)
        or (after[i].joint == mouth - 1 and before[i].joint == was - 1))
  }
}

// Lets the folds answer one instant's loads.
pub fn Folds.respond(edit self, loads: [Load], way_up: WayUp) {
  claim start_over_limit(old @all, @all, loads, way_up)
  claim end_under_release(old @all, @all, loads, way_up)
  claim count_suits_load(old @all.size, @all, loads, way_up)
  claim if (every load in loads { load == 0 }) { @all.is_empty() }

  @all = survivors(@all, loads, way_up, @waggle)
  if new_fold(loads, way_up) is some(fold) { @all.push(fold) }
}

// Tape has passed the mouth, which was at the last of `loads` and is now at joint `mouth`. The
// blade runs through a fold that's hinged there, in either direction, so that fold stays at the
// mouth. That isn't the fold's own travel, which is counted afresh.
pub fn Folds.follow_mouth(edit self, loads: [Load], mouth: Size) {
  claim keep_places(old @all, @all, loads.size - 1, mouth)

  @all = @all.map(fold => {
    is_at_mouth = fold.joint == loads.size - 2 and fold.load_at(1, loads) >= fold.load_at(0, loads)
    Fold {
      joint: if is_at_mouth { mouth - 1 } else { min(fold.joint, mouth - 1) },
      bend: fold.bend,
    }
  })
}

// The folds that stay folded, each where it has rolled to. Two that meet become one.
fn survivors(folds: [Fold], loads: [Load], way_up: WayUp, waggle: Percent) -> List<Fold> {
  var kept = List<Fold>()
  for fold in folds {
    if fold.load(loads) < strength(way_up, fold.bend).release { continue }
    moved = fold.rolled(loads, way_up, waggle)
    if not kept.any(other => other.joint == moved.joint and other.bend == moved.bend) {
      kept.push(moved)
    }
  }

  kept
}

// Only the joint that's furthest over its limit gives way, since that relieves the others.
fn new_fold(loads: [Load], way_up: WayUp) -> Fold? {
  var worst: Fold? = none, worst_excess = 0
  for joint, load in loads {
    invariant if worst is none {
      worst_excess == 0 and every seen in loads[..joint] { not exceeds_limit(seen, way_up) }
    }

    excess = load.abs() - strength(way_up, bend_of(load)).limit
    if excess > worst_excess {
      worst = Fold { joint: max(joint - 1, 0), bend: bend_of(load) }
      worst_excess = excess
    }
  }

  worst
}

// A fold rolls toward the greater load, once the joint that it leaves behind has closed.
fn Fold.rolled(self, loads: [Load], way_up: WayUp, waggle: Percent) -> Fold {
  // How far past giving way the blade is, from the joint before the fold to the one after it.
  excess = List.filled_by(4, i => @load_at(i - 1, loads) - @hinge_at(i - 1, way_up, waggle))
  step = if excess[3] > rolling_resistance and excess[1] < 0 {
    1
  } else if excess[0] > rolling_resistance and excess[2] < 0 {
    -1
  } else {
    0
  }

  Fold { joint: @joint + step, bend: @bend, travel: @travel + step }
}

// The load at which the blade gives way to this fold, `offset` joints along. Waggling makes that
// lower toward the hook, by enough to lift the blade that hangs from the fold, so it rolls outward.
// That's kinder than steel, which needs the flick of a fly fisher.
pub fn Fold.hinge_at(self, offset: Int, way_up: WayUp, waggle: Percent) -> Int {
  shove = waggle * (least_shove + @joint) / 100
  strength(way_up, @bend).hinge + shove * offset
}

// The load that's holding the fold open.
pub fn Fold.load(self, loads: [Load]) -> Int { max(@load_at(0, loads), @load_at(1, loads)) }

// The load in the fold's own direction, `offset` joints along. There's none beyond the blade's
// ends.
fn Fold.load_at(self, offset: Int, loads: [Load]) -> Int {
  load: Int = loads.get(@joint + offset) else 0
  if @bend == :down { load } else { -load }
}
