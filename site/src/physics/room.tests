test "a block's clearance is measured from its nearest face or corner" {
  above = table_top.clearance(Vector(4.8, 0.84))
  expect above.distance.is_near(0.1, 1e-9) and above.outward == Vector(0.0, 1.0)

  inside = sideboard.clearance(Vector(6.4, 0.4))
  expect inside.distance.is_near(-0.1, 1e-9) and inside.outward == Vector(-1.0, 0.0)

  // This is 0.3 left of the corner's center and 0.4 above it.
  diagonal = sideboard.clearance(Vector(6.025, 1.275))
  expect diagonal.distance.is_near(0.475, 1e-9) and diagonal.outward.x.is_near(-0.6, 1e-9)
}
