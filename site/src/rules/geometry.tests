import math { tau }

fn points(pairs: [(Int, Int)]) -> List<Point> { pairs.map(((x, y)) => Point { x, y }) }

test "a bay in the border is outside it" {
  border = points([(0, 0), (30, 0), (30, 30), (20, 30), (15, 10), (10, 30), (0, 30)])
  expect encloses(border, Point { x: 5, y: 20 })
  expect not encloses(border, Point { x: 15, y: 20 })
  expect encloses(border, Point { x: 5, y: 10 })  // This is level with a corner.
  expect not encloses(border, Point { x: -5, y: 10 })
}

test "a point on the line between two borders is inside just one of them" {
  y = each(0..10)
  west = points([(0, 0), (10, 0), (20, 10), (0, 10)])
  east = points([(10, 0), (30, 0), (30, 10), (20, 10)])
  point = Point { x: 10 + y, y }
  expect encloses(west, point) != encloses(east, point)
}

// Counts how many times someone who stands at the point turns round to watch a walk of the border.
fn turns_round(border: [Point], x: F64, y: F64) -> Int {
  var angle = 0.0
  for index, from in border {
    to = border[(index + 1) % border.size]
    (ax, ay, bx, by) = (F64(from.x) - x, F64(from.y) - y, F64(to.x) - x, F64(to.y) - y)
    angle += (ax * by - ay * bx).atan2(ax * bx + ay * by)
  }

  (angle / tau).round().to_int_clamped()
}

test "a border encloses the points that it winds round" (corners: List<(i8, i8)>, x: i8, y: i8) {
  border = corners.map(corner => Point { x: corner.0, y: corner.1 })

  // A point on the line goes with the land just east of it, or else just south.
  turns = turns_round(border, F64(x) + 0.001, F64(y) + 0.000001)
  expect encloses(border, Point { x, y }) == (turns % 2 != 0)
}

test "a border that crosses itself has both of its loops, but not what it goes round twice" {
  bow_tie = points([(0, 0), (40, 40), (40, 0), (0, 40)])
  expect points([(5, 20), (35, 20), (20, 5), (20, 35)]).map(it => encloses(bow_tie, it))
    == [true, true, false, false]

  star = points([(50, 0), (80, 90), (0, 35), (100, 35), (20, 90)])
  expect encloses(star, Point { x: 50, y: 20 }) and not encloses(star, Point { x: 50, y: 50 })
}
