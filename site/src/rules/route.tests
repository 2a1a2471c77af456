const triangle = [Point { x: 0, y: 0 }, Point { x: 40, y: 0 }, Point { x: 40, y: 30 }]

test "a walk goes round every leg, and back to its start" {
  expect length(triangle) == 120.0
  places = [0.0, 10.0, 55.0, 95.0, 120.0, -50.0].map(along => position(triangle, along).rounded())
  expect places.map(place => (place.x, place.y))
    == [(0, 0), (10, 0), (40, 15), (20, 15), (0, 0), (40, 30)]
}

test "the closest approach is beside a leg, or else at a corner" {
  expect closest_approach(triangle, Point { x: 47, y: 15 }) == Approach { along: 55.0, gap: 7.0 }
  expect closest_approach(triangle, Point { x: 43, y: -4 }) == Approach { along: 40.0, gap: 5.0 }
}

test "a border with no length leaves the walker where it is" {
  corner = Point { x: 3, y: 4 }
  expect position([corner, corner], 10.0).rounded() == corner
  expect closest_approach([corner], Point { x: 0, y: 0 }).gap == 5.0
}

// The distance from a place to one leg, by turning the map until that leg points east.
fn gap_to_leg(place: Point, from: Point, to: Point) -> F64 {
  (dx, dy) = (F64(to.x - from.x), F64(to.y - from.y))
  (px, py) = (F64(place.x - from.x), F64(place.y - from.y))
  angle = py.atan2(px) - dy.atan2(dx)
  (ahead, aside) = (px.hypot(py) * angle.cos(), px.hypot(py) * angle.sin())
  overshoot = max(max(-ahead, ahead - dx.hypot(dy)), 0.0)
  overshoot.hypot(aside)
}

test "the closest approach agrees with trigonometry, and a walker who goes that far is that close" (
  first: (i8, i8),
  others: List<(i8, i8)>,
  x: i8,
  y: i8,
) {
  border = ([first] + others).map(corner => Point { x: corner.0, y: corner.1 })
  place = Point { x, y }
  var gaps = List<F64>()
  for index, from in border {
    gaps.push(gap_to_leg(place, from, border[(index + 1) % border.size]))
  }

  approach = closest_approach(border, place)
  expect approach.gap.is_near(gaps.min() else panic("no legs"), 1e-6)
  expect 0.0 <= approach.along <= length(border)
  expect (position(border, approach.along) - Vector.of(place)).length().is_near(approach.gap, 1e-6)
}

test "the corners between two distances leave out both ends, and go no further than one lap" {
  expect corners_between(triangle, 0.0, 70.0) == [triangle[1]]
  expect corners_between(triangle, 41.0, 161.0) == [triangle[2], triangle[0]]
}
