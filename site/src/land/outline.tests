import ../rules/geometry { encloses }
import ./land { Land }

fn side_of(from: Point, to: Point, point: Point) -> Int {
  ((to.x - from.x) * (point.y - from.y) - (to.y - from.y) * (point.x - from.x)).clamp(-1, 1)
}

fn crosses_itself(border: [Point]) -> Bool {
  for i, a in border {
    b = border[(i + 1) % border.size]
    for j in 0..i {
      (c, d) = (border[j], border[j + 1])
      if side_of(a, b, c) * side_of(a, b, d) < 0 and side_of(c, d, a) * side_of(c, d, b) < 0 {
        return true
      }
    }
  }

  false
}

// How close a border comes to the map's edge.
fn clearance(border: [Point]) -> Int {
  border.map(it => min(min(it.x, map_width - it.x), min(it.y, map_height - it.y))).min()
    else panic("a border has corners")
}

fn border_from(seed: Int) -> List<Point> {
  var rng = random.new(seed)
  draw_outline(edit rng).border
}

test "a border goes once round the middle of the map, and keeps clear of its edges" (seed: Int) {
  border = border_from(seed)
  expect encloses(border, middle.rounded())
  expect not crosses_itself(border)

  // A corner is at least 50 from the edge, and a side's waves add up to less than 47.
  expect clearance(border) >= 3
}

// Only 120 of the 999,999 parishes come closer, and their saves depend on it. 472565 is the
// closest.
test "a border nearly always keeps more than 25 from the edge" {
  set_time_limit(2m)
  for seed in 0..1000 { expect clearance(border_from(seed)) > 25 }
  expect clearance(border_from(23045983958968580)) == 25
  expect [4546, 472565].map(number => clearance(Land(number).ancient_border)) == [21, 19]
}

test "the waves on two sides of a sharp corner don't cross" {
  expect not crosses_itself(border_from(1573638))
}
