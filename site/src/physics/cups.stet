// A pyramid of paper cups in the path of a skating case. They're too light to push back.
import math { pi }
import ../vector { Vector }
import ./pose { gravity, tick }
import ./room { Clearance }

pub const place = Vector(5.62, 0.0)
pub const height = 0.1
const radius = 0.035

// The case's middle comes this close to a cup's when they touch.
const touching = 0.15

pub data Cup { position: Vector, velocity: Vector = Vector(0.0, 0.0), angle: F64 = 0.0 }
pub type Cups { pub readonly all: List<Cup>, pub readonly is_toppled: Bool = false }

pub fn Cups.new() -> Cups {
  var all = List<Cup>()
  for row in 0..4 {
    for column in 0..4 - row {
      offset = Vector((F64(column) + F64(row - 3) / 2.0) * 0.088, (F64(row) + 0.5) * height)
      all.push(Cup { position: place + offset })
    }
  }

  Cups { all }
}

pub fn Cups.advance(edit self, case_middle: Vector, case_velocity: Vector) {
  if @is_toppled {
    for edit cup in @all { cup.fly() }
  } else if @all.any(cup => cup.position.distance_to(case_middle) < touching) {
    @is_toppled = true
    for i in 0..@all.size {
      // Each is thrown a little differently, so that they scatter.
      scatter = Vector(F64(i * 7 % 5 - 2) * 0.3, F64(i * 3 % 4 + 2) * 0.2 * case_velocity.length())
      @all[i].velocity = case_velocity * (F64(i % 3) * 0.2) + scatter
    }
  }
}

fn Cup.fly(edit self) {
  @velocity += (Vector(0.0, -gravity) - @velocity * 0.8) * tick
  @position += @velocity * tick
  @angle -= @velocity.x * 9.0 * tick
  @bounce(room.floor_or_ceiling(@position))
  @bounce(room.nearer_wall(@position))
  for block in room.furniture { @bounce(block.clearance(@position)) }
}

fn Cup.bounce(edit self, clearance: Clearance) {
  if clearance.distance >= radius { return }
  @position += clearance.outward * (radius - clearance.distance)
  @velocity =
    (@velocity - clearance.outward * (1.45 * min(@velocity.dot(clearance.outward), 0.0))) * 0.99

  // It settles on its side.
  @angle += (pi / 2.0 - @angle.floor_mod(pi)) * 0.05
}
