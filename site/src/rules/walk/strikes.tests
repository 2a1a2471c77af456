test "a stop can't be struck twice, or after a later one" {
  var walk = sample_walk()
  expect walk.strike(Strike { stop: 2 })
  expect not walk.strike(Strike { stop: each(-1, 1, 2, 5) })
}

test "there are eight strikes and two lots of buns" {
  var walk = Walk(0, square, List.filled_by(12, i => landmark("oak", i * 30, 0)), [])
  expect [0, 1, 2].map(stop => walk.strike(Strike { stop, with_buns: true })) == [true, true, false]
  for stop in 2..8 { expect walk.strike(Strike { stop }) }
  expect not walk.strike(Strike { stop: 8 })
}
