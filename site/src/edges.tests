// The velocity once a pointer has come down at the first place, and been dragged through the rest.
fn velocity_after(path: [(F64, F64)]) -> Vector {
  var push = Push()
  places = path.map(((x, y)) => Vector(x, y))
  for i in 1..places.size {
    push.follow(places[i] - places[i - 1], places[i], Vector(390.0, 400.0))
  }

  push.velocity()
}

test "a drag goes on toward the edge that it's in, faster as it goes deeper, up to a limit" {
  (to, expected) = each(
    ((30.0, 30.0), (0.0, 0.0)),
    ((360.0, 450.0), (0.0, 0.0)),
    ((29.0, 200.0), (-0.1, 0.0)),
    ((370.0, 200.0), (1.0, 0.0)),
    ((900.0, 200.0), (1.8, 0.0)),
    ((200.0, 25.0), (0.0, 0.5)),
    ((20.0, 20.0), (-1.0, 1.0)),
  )

  // It makes no difference whether it has been to another edge first.
  by_way_of = each((200.0, 200.0), (-50.0, -50.0), (1000.0, 200.0))
  velocity = velocity_after([(200.0, 200.0), by_way_of, to])
  expect velocity.distance_to(Vector(expected.0, expected.1)) < 1e-9
}

test "a pointer that comes down at an edge only goes on once it's dragged further into it" {
  expect velocity_after([(10.0, 200.0), (10.0, 100.0), (20.0, 100.0)]) == Vector(0.0, 0.0)
  expect velocity_after([(10.0, 200.0), (5.0, 200.0)]) == Vector(-0.5, 0.0)
  expect velocity_after([(10.0, 200.0), (100.0, 200.0), (20.0, 200.0)]) == Vector(-1.0, 0.0)
}
