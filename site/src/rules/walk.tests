// The walks that the tests in walk/ share.
import ./children { Prospect, Straying }
import ./landmarks { LandmarkKind }

const square = [(0, 0), (400, 0), (400, 400), (0, 400)].map(((x, y)) => Point { x, y })

fn landmark(name: Str, x: Int, y: Int, since: Int = 0, until: Int = 9) -> Landmark {
  Landmark { id: x * 1000 + y, kind: LandmarkKind.oak, name, at: Point { x, y }, since, until }
}

fn child(name: Str, prospect: Prospect, will_remember: Bool, away: (Int, Int)) -> Child {
  strayings: List<Straying> = [Straying { from: away.0, to: away.1, pastime: :hare }]
  Child { name, prospect, will_remember, strayings }
}

// Ann remembers, but misses the east and south sides. Ben forgets, and misses the south side.
fn sample_walk() -> Walk {
  landmarks = [
    landmark("west", 0, 200),
    landmark("dying", 300, 0, until: 3),
    landmark("south", 200, 400),
    landmark("north", 100, -10),
    landmark("east", 410, 200),
  ]
  ann = child("Ann", :dairy, true, (400, 1200))
  ben = child("Ben", :rover, false, (800, 1200))
  Walk(2, square, landmarks, [ann, ben])
}
