test "a spot needs both its landmark and a witness who remembers" {
  var walk = sample_walk()
  for stop in 0..5 { expect walk.strike(Strike { stop }) }
  expect walk.strikes.map(strike => walk.fate(strike))
    == [:remembered, :landmark_gone, :forgotten, :forgotten, :remembered]
  expect walk.next_border() == [Point { x: 100, y: -10 }, Point { x: 0, y: 200 }]
}

test "buns bring back the children who strayed" {
  var walk = sample_walk()
  expect walk.strike(Strike { stop: 3, with_buns: true })
  expect walk.next_border() == [Point { x: 200, y: 400 }]
}

test "the odds are the landmark's times the chance that any witness remembers" {
  walk = sample_walk()
  expect [0, 2, 3].map(stop => walk.spot(Strike { stop }).odds()) == [72, 35, 0]
  expect walk.spot(Strike { stop: 3, with_buns: true }).odds() == 72
}
