type Tenths = Int where 0 <= it <= 10

fn in_room(place: (Tenths, Tenths)) -> Vector {
  Vector(F64(place.0) * room.width, F64(place.1) * room.height) / 10.0
}

test "it comes to show any tape, and the floor" (from: (Tenths, Tenths), to: (Tenths, Tenths)) {
  size = each(Vector(1280.0, 560.0), Vector(390.0, 480.0), Vector(2400.0, 300.0))
  var camera = Camera(size, [Vector(1.5, 1.0)])
  for _ in 0..100 { camera.follow([in_room(from), in_room(to)], 0.05, false) }
  for point in [in_room(from), in_room(to), in_room((from.0, 0))] {
    pixel = camera.to_pixel(point)
    expect -1.0 < pixel.x < size.x + 1.0 and 0.0 < pixel.y < size.y
    expect camera.to_room(pixel).distance_to(point) < 1e-9
  }
}

test "it holds still during a drag that stays in view" {
  wide = Camera(Vector(1280.0, 560.0), [Vector(1.0, 1.0), Vector(6.0, 1.0)])
  var camera = copy wide
  camera.follow([Vector(3.0, 0.5)], 1.0, true)
  expect camera == wide
  camera.follow([Vector(3.0, 0.5)], 1.0, false)
  expect camera.scale > wide.scale
}
