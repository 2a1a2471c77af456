const triangle = [Point { x: 0, y: 0 }, Point { x: 40, y: 0 }, Point { x: 40, y: 30 }]

test "a walk goes round every leg, and back to its start" {
  expect length(triangle) == 120.0
  places = [0.0, 10.0, 55.0, 95.0, 120.0, -50.0].map(along => position(triangle, along).rounded())
  expect places.map(place => (place.x, place.y))
    == [(0, 0), (10, 0), (40, 15), (20, 15), (0, 0), (40, 30)]
}

test "the closest approach is beside a leg, or else at a corner" {
  expect closest_approach(triangle, Point { x: 47, y: 15 }) == Approach { along: 55.0, gap: 7.0 }
  expect closest_approach(triangle, Point { x: 43, y: -4 }) == Approach { along: 40.0, gap: 5.0 }
}

test "a border with no length leaves the walker where it is" {
  corner = Point { x: 3, y: 4 }
  expect position([corner, corner], 10.0).rounded() == corner
  expect closest_approach([corner], Point { x: 0, y: 0 }).gap == 5.0
}
