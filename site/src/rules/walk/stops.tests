test "the stops are the landmarks that stand within reach, in walking order" {
  landmarks = [
    landmark("last", -42, 100),
    landmark("too far", 200, 43),
    landmark("gone", 100, 0, until: 2),
    landmark("not yet grown", 150, 0, since: 3),
    landmark("first", 200, 0, since: 2, until: 3),
    landmark("corner", 400, 400),
    landmark("same corner", 420, 420),
  ]
  expect Walk(2, square, landmarks, []).stops.map(stop => "{stop.landmark.name} {stop.along}")
    == ["first 200", "corner 800", "same corner 824", "last 1500"]
}

fn stops_on(border: [Point], landmarks: [Landmark]) -> List<Text> {
  Walk(0, border, landmarks, []).stops.map(stop => "{stop.landmark.name} {stop.along}")
}

test "landmarks at one corner come in the order that they're listed, whichever is nearer" {
  (near, far) = (landmark("near", 400, 0), landmark("far", 430, -5))
  beyond = landmark("beyond", 400, 30)
  expect stops_on(square, [beyond, near, far]) == ["near 400", "far 424", "beyond 448"]
  expect stops_on(square, [beyond, far, near]) == ["far 400", "near 424", "beyond 448"]
}

test "a landmark at the first corner begins the walk, and doesn't end it too" {
  expect stops_on(square, [landmark("last", 0, 1), landmark("first", -20, -20)])
    == ["first 0", "last 1599"]
}

test "a landmark that's passed twice is one stop, where it's nearer, or else the first time" {
  bow_tie: List<Point> = [square[0], square[2], square[1], square[3]]
  expect stops_on(bow_tie, [landmark("by the second", 220, 190), landmark("knot", 200, 200)])
    == ["knot 283", "by the second 1227"]
}
