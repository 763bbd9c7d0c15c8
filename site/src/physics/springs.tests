test "two springs in a row each stretch by their share" {
  var springs = Springs(2)
  springs.add(0, [1.0], 0.0, 2.0)
  springs.add(0, [-1.0, 1.0], 0.0, 4.0)
  springs.add(1, [1.0], 8.0, 0.0)
  moves = springs.balance()
  expect moves[0].is_near(4.0, 1e-9) and moves[1].is_near(6.0, 1e-9)
}

type Small = Int where -9 <= it <= 9
data Sample { first: Small, slopes: [Small; 6], force: Small }

test "no force is left over after the moves" (samples: List<Sample>) {
  var springs = Springs(15)
  for i in 0..15 { springs.add(i, [1.0], 0.0, 1.0) }
  for sample in samples {
    springs.add(sample.first.abs(), sample.slopes.map(n => F64(n)), F64(sample.force), 3.0)
  }

  moves = springs.balance()
  var left_over = moves.map(move => -move)
  for sample in samples {
    first = sample.first.abs()
    var growth = 0.0
    for i, slope in sample.slopes { growth += F64(slope) * moves[first + i] }
    for i, slope in sample.slopes {
      left_over[first + i] += F64(slope) * (F64(sample.force) - 3.0 * growth)
    }
  }

  expect left_over.all(force => force.is_near(0.0, 1e-6))
}
