fn sighted(x: F64, window_height: Int = 800) -> Sighting {
  Sighting { in_window: Vector(x, 100.0), window_size: (390, window_height) }
}

test "a tremble can be ignored, and a slow creep still adds up" {
  ignores_tremble = each(true, false)
  var pointer = Pointer { is_finger: true, ignores_tremble, last: sighted(0.0) }
  (first, second) = (pointer.travel_to(sighted(1.0)), pointer.travel_to(sighted(2.0)))
  expect (first?.x, second?.x)
    == if ignores_tremble { (none, some(2.0)) } else { (some(1.0), some(1.0)) }
}

test "only a finger leaps, by over 40 pixels, and only in its first move after a resize" {
  (is_finger, window_height, x, is_leap) = each(
    (true, 744, 41.0, true),
    (true, 744, 40.0, false),
    (true, 800, 41.0, false),
    (false, 744, 41.0, false),
  )
  var pointer = Pointer { is_finger, ignores_tremble: false, last: sighted(0.0) }
  expect (pointer.travel_to(sighted(x, window_height)) is none) == is_leap
  expect pointer.travel_to(sighted(x + 50.0, window_height)) == Vector(50.0, 0.0)
}
