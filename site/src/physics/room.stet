// The solid parts of the room.
import ../vector { Vector }

pub const width = 7.2
pub const height = 2.8

// Every piece of furniture has its corners rounded by this much.
pub const rounding = 0.025

pub data Block { left: F64, right: F64, bottom: F64, top: F64 }

// The table's legs stand behind the tape, so the case can skate past them.
pub const table_top = Block { left: 4.2, right: 5.4, bottom: 0.69, top: 0.74 }
pub const sideboard = Block { left: 6.3, right: 7.3, bottom: -0.1, top: 0.9 }
pub const shelf = Block { left: 6.1, right: 7.3, bottom: 1.65, top: 1.7 }
pub const furniture: List<Block> = [table_top, sideboard, shelf]

// The places where the hook will hold.
pub table Catch  | x: F64 | y: F64 | label: Str {
  table_leg      | 4.28   | 0.04   | "the table's leg"
  table_edge     | 4.21   | 0.755  | "the table's edge"
  sideboard_foot | 6.285  | 0.04   | "the sideboard's foot"
  sideboard_edge | 6.31   | 0.915  | "the sideboard's edge"
  shelf_edge     | 6.085  | 1.675  | "the shelf"
}

pub fn Catch.position(self) -> Vector { Vector(@x, @y) }

pub fn catch_near(point: Vector) -> Catch? {
  Catch.all.first_where(place => place.position().distance_to(point) < 0.18)
}

// How far a point is from a surface, which is negative inside it, and which way leads out.
pub data Clearance { distance: F64, outward: Vector }

pub fn floor_or_ceiling(point: Vector) -> Clearance {
  Clearance {
    distance: min(point.y, height - point.y),
    outward: Vector(0.0, (height / 2.0 - point.y).sign()),
  }
}

pub fn nearer_wall(point: Vector) -> Clearance {
  Clearance {
    distance: min(point.x, width - point.x),
    outward: Vector((width / 2.0 - point.x).sign(), 0.0),
  }
}

// The nearest point that's at least `margin` inside the room.
pub fn within_walls(point: Vector, margin: F64) -> Vector {
  Vector(point.x.clamp(margin, width - margin), point.y.clamp(margin, height - margin))
}

pub fn is_solid_within(point: Vector, distance: F64) -> Bool {
  within_walls(point, distance) != point
    or furniture.any(
      block => block.is_near(point, distance) and block.clearance(point).distance < distance
    )
}

// The same for a line no longer than a link, whose middle may be by a corner that its ends aren't.
pub fn is_solid_along(start: Vector, end: Vector, distance: F64) -> Bool {
  line = end - start
  is_solid_within(start, distance) or is_solid_within(end, distance) or furniture.any(block => {
    share = (block.nearest_corner(start) - start).dot(line) / line.dot(line)
    0.0 < share < 1.0 and is_solid_within(start + line * share, distance)
  })
}

pub fn Block.is_near(self, point: Vector, margin: F64) -> Bool {
  @left - margin < point.x < @right + margin and @bottom - margin < point.y < @top + margin
}

pub fn Block.clearance(self, point: Vector) -> Clearance {
  offset = point - Vector(@left + @right, @bottom + @top) / 2.0
  beyond_x = offset.x.abs() - (@right - @left) / 2.0 + rounding
  beyond_y = offset.y.abs() - (@top - @bottom) / 2.0 + rounding
  if beyond_x > 0.0 and beyond_y > 0.0 {
    away = Vector(beyond_x.copysign(offset.x), beyond_y.copysign(offset.y))
    Clearance { distance: away.length() - rounding, outward: away.unit() }
  } else if beyond_x > beyond_y {
    Clearance { distance: beyond_x - rounding, outward: Vector(offset.x.sign(), 0.0) }
  } else {
    Clearance { distance: beyond_y - rounding, outward: Vector(0.0, offset.y.sign()) }
  }
}

// A fast point can get more than halfway through a board in one tick. Its way out is then the way
// that it came, and not the nearest.
pub fn Block.crossed_by(self, from: Vector, to: Vector) -> Clearance? {
  middle = (@bottom + @top) / 2.0
  side = (from.y - middle).sign()
  rise = (to.y - middle) * side
  if rise >= 0.0 or not (@left < from.x < @right and @left < to.x < @right) { return none }

  // One that has dented a block's side is only sliding along it.
  if @clearance(from).outward.y == 0.0 { return none }
  Clearance { distance: rise - (@top - @bottom) / 2.0, outward: Vector(0.0, side) }
}

// The center of the rounded corner that's nearest to a point.
pub fn Block.nearest_corner(self, point: Vector) -> Vector {
  Vector(
    if 2.0 * point.x < @left + @right { @left + rounding } else { @right - rounding },
    if 2.0 * point.y < @bottom + @top { @bottom + rounding } else { @top - rounding },
  )
}
