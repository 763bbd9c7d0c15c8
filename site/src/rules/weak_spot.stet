// The spot that decides whether the blade stands.
import ./folds { Fold, Load }
import ./section { Strength, WayUp, bend_of, strain }

pub data WeakSpot { is_folded: Bool, load: Int, strength: Strength }

// It's the fold that's nearest to the case. If there's none, it's the joint nearest to its limit.
pub fn WeakSpot.new(folds: [Fold], loads: [Load], way_up: WayUp) -> WeakSpot {
  if folds.max_by(fold => fold.joint) is some(fold) {
    strength = section.strength(way_up, fold.bend)
    return WeakSpot { is_folded: true, load: fold.load(loads), strength }
  }

  load: Int = loads.max_by(load => strain(load, way_up)) else 0
  WeakSpot { is_folded: false, load: load.abs(), strength: section.strength(way_up, bend_of(load)) }
}
