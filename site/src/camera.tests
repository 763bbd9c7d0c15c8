import ./helpers/tapes { Tenths }

fn in_room(place: (Tenths, Tenths)) -> Vector {
  Vector(F64(place.0) * room.width, F64(place.1) * room.height) / 10.0
}

test "it comes to show any tape, and the floor" (from: (Tenths, Tenths), to: (Tenths, Tenths)) {
  size = each(Vector(1280.0, 560.0), Vector(390.0, 480.0), Vector(2400.0, 300.0))
  var camera = Camera(size, [Vector(1.5, 1.0)])
  for _ in 0..100 { camera.follow([in_room(from), in_room(to)], 0.05, false) }
  for point in [in_room(from), in_room(to), in_room((from.0, 0))] {
    pixel = camera.to_pixel(point)
    expect -1.0 < pixel.x < size.x + 1.0 and 0.0 < pixel.y < size.y
    expect camera.to_room(pixel).distance_to(point) < 1e-9
  }
}

test "it holds still during a drag that stays in view" {
  wide = Camera(Vector(1280.0, 560.0), [Vector(1.0, 1.0), Vector(6.0, 1.0)])
  var camera = copy wide
  camera.follow([Vector(3.0, 0.5)], 1.0, true)
  expect camera == wide
  camera.follow([Vector(3.0, 0.5)], 1.0, false)
  expect camera.scale > wide.scale
}

test "it brings any case out from under what covers the canvas's top" (place: (Tenths, Tenths)) {
  (size, cover) = each((Vector(390.0, 426.0), 124.0), (Vector(844.0, 218.0), 54.0))
  subject = [in_room(place), Vector(5.62, 0.16)]
  var camera = Camera(size, [Vector(1.5, 1.0)])
  is_dragging = each(false, true)
  for _ in 0..100 { camera.follow(subject, 0.05, is_dragging, cover: cover) }
  top_of_case = room.within_walls(in_room(place) + Vector(0.0, 0.175), 0.0)
  expect camera.to_pixel(top_of_case).y > cover
  expect camera.to_pixel(Vector(5.62, 0.0)).y < size.y
}
