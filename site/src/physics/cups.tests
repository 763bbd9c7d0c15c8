test "the cups stand until the case hits them, and then come to rest in the room" {
  var cups = Cups()
  cups.advance(Vector(5.2, 0.1), Vector(3.5, 0.0))
  expect cups == Cups()
  for _ in 0..3600 { cups.advance(Vector(5.4, 0.1), Vector(3.5, 0.0)) }
  expect cups.is_toppled and cups.all.size == 10
  for cup in cups.all {
    expect cup.velocity.length() < 0.05 and room.is_solid_within(cup.position, radius + 0.001)
    expect not room.is_solid_within(cup.position, 0.0)
  }
}
