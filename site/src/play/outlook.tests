import ../rules/landmarks { Landmark }

fn points(pairs: [(Int, Int)]) -> List<Point> { pairs.map(((x, y)) => Point { x, y }) }

fn square_walk() -> Walk {
  landmarks = points([(200, 0), (400, 200), (200, 400), (0, 200)]).map(at => {
    Landmark { id: at.x + 2 * at.y, kind: :stone, name: "Stone", at, since: 0, until: 9 }
  })

  Walk(0, points([(0, 0), (400, 0), (400, 400), (0, 400)]), landmarks, [])
}

test "only the corners that have been walked past are cut off" {
  var walk = square_walk()
  expect hoped_for_border(walk, none, false) == walk.border
  expect walk.strike(Strike { stop: 0 })
  expect hoped_for_border(walk, 1, false)
    == points([(200, 0), (400, 200), (400, 400), (0, 400), (0, 0)])
  expect hoped_for_border(walk, 0, false)
    == points([(200, 0), (400, 0), (400, 400), (0, 400), (0, 0)])
}

test "at the end of the walk, it joins just the struck spots" {
  var walk = square_walk()
  for stop in 1..4 { expect walk.strike(Strike { stop }) }
  expect hoped_for_border(walk, none, true) == points([(400, 200), (200, 400), (0, 200)])
}
