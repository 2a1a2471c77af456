import ./children { Prospect, Straying }
import ./landmarks { LandmarkKind }

const square = [(0, 0), (400, 0), (400, 400), (0, 400)].map(((x, y)) => Point { x, y })

fn landmark(name: Str, x: Int, y: Int, since: Int = 0, until: Int = 9) -> Landmark {
  Landmark { id: x * 1000 + y, kind: LandmarkKind.oak, name, at: Point { x, y }, since, until }
}

fn child(name: Str, prospect: Prospect, will_remember: Bool, away: (Int, Int)) -> Child {
  strayings: List<Straying> = [Straying { from: away.0, to: away.1, pastime: :hare }]
  Child { name, prospect, will_remember, strayings }
}

// Ann remembers, but misses the east and south sides. Ben forgets, and misses the south side.
fn sample_walk() -> Walk {
  landmarks = [
    landmark("west", 0, 200),
    landmark("dying", 300, 0, until: 3),
    landmark("south", 200, 400),
    landmark("north", 100, -10),
    landmark("east", 410, 200),
  ]
  ann = child("Ann", :dairy, true, (400, 1200))
  ben = child("Ben", :rover, false, (800, 1200))
  Walk(2, square, landmarks, [ann, ben])
}

test "the stops are the landmarks that stand within reach, in walking order" {
  landmarks = [
    landmark("last", -42, 100),
    landmark("too far", 200, 43),
    landmark("gone", 100, 0, until: 2),
    landmark("not yet grown", 150, 0, since: 3),
    landmark("first", 200, 0, since: 2, until: 3),
    landmark("corner", 400, 400),
    landmark("same corner", 420, 420),
  ]
  expect Walk(2, square, landmarks, []).stops.map(stop => "{stop.landmark.name} {stop.along}")
    == ["first 200", "corner 800", "same corner 824", "last 1500"]
}

fn stops_on(border: [Point], landmarks: [Landmark]) -> List<Text> {
  Walk(0, border, landmarks, []).stops.map(stop => "{stop.landmark.name} {stop.along}")
}

test "landmarks at one corner come in the order that they're listed, whichever is nearer" {
  (near, far) = (landmark("near", 400, 0), landmark("far", 430, -5))
  beyond = landmark("beyond", 400, 30)
  expect stops_on(square, [beyond, near, far]) == ["near 400", "far 424", "beyond 448"]
  expect stops_on(square, [beyond, far, near]) == ["far 400", "near 424", "beyond 448"]
}

test "a landmark at the first corner begins the walk, and doesn't end it too" {
  expect stops_on(square, [landmark("last", 0, 1), landmark("first", -20, -20)])
    == ["first 0", "last 1599"]
}

test "a landmark that's passed twice is one stop, where it's nearer, or else the first time" {
  bow_tie: List<Point> = [square[0], square[2], square[1], square[3]]
  expect stops_on(bow_tie, [landmark("by the second", 220, 190), landmark("knot", 200, 200)])
    == ["knot 283", "by the second 1227"]
}

test "a spot needs both its landmark and a witness who remembers" {
  var walk = sample_walk()
  for stop in 0..5 { expect walk.strike(Strike { stop }) }
  expect walk.strikes.map(strike => walk.fate(strike))
    == [:remembered, :landmark_gone, :forgotten, :forgotten, :remembered]
  expect walk.next_border() == [Point { x: 100, y: -10 }, Point { x: 0, y: 200 }]
}

test "buns bring back the children who strayed" {
  var walk = sample_walk()
  expect walk.strike(Strike { stop: 3, with_buns: true })
  expect walk.next_border() == [Point { x: 200, y: 400 }]
}

test "the odds are the landmark's times the chance that any witness remembers" {
  walk = sample_walk()
  expect [0, 2, 3].map(stop => walk.spot(Strike { stop }).odds()) == [72, 35, 0]
  expect walk.spot(Strike { stop: 3, with_buns: true }).odds() == 72
}

test "a stop can't be struck twice, or after a later one" {
  var walk = sample_walk()
  expect walk.strike(Strike { stop: 2 })
  expect not walk.strike(Strike { stop: each(-1, 1, 2, 5) })
}

test "there are eight strikes and two lots of buns" {
  var walk = Walk(0, square, List.filled_by(12, i => landmark("oak", i * 30, 0)), [])
  expect [0, 1, 2].map(stop => walk.strike(Strike { stop, with_buns: true })) == [true, true, false]
  for stop in 2..8 { expect walk.strike(Strike { stop }) }
  expect not walk.strike(Strike { stop: 8 })
}
