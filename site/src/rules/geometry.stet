// Whole-number geometry, so that no rounding can decide which side of a border a cottage is on.

// A place on the map, with y pointing south.
pub data Point { x: Int, y: Int }

pub const map_width = 1000
pub const map_height = 800

// It takes three corners to enclose any land.
pub const fewest_corners = 3

// Which side of the line from `from` to `to` a point is on. It's positive on a walker's right, and
// zero on the line itself.
spec fn side(from: Point, to: Point, point: Point) -> Int {
  (to.x - from.x) * (point.y - from.y) - (to.y - from.y) * (point.x - from.x)
}

// A line going east from a point meets an edge if a walker on that edge goes south with the point
// on the right, or north with it on the left.
spec fn meets(from: Point, to: Point, point: Point) -> Bool {
  (from.y <= point.y < to.y and side(from, to, point) > 0)
    or (to.y <= point.y < from.y and side(from, to, point) < 0)
}

// Whether that line meets an odd number of a path's edges.
spec fn meets_oddly(path: [Point], point: Point) -> Bool {
  if path.size < 2 { return false }
  meets_oddly(path[..path.size - 1], point)
    != meets(path[path.size - 2], path[path.size - 1], point)
}

// The even-odd rule.
pub spec fn is_inside(border: [Point], point: Point) -> Bool {
  border.size > 0 and meets_oddly(border, point) != meets(border[border.size - 1], border[0], point)
}

// A border is a list of corners, and its last corner is joined to its first. It encloses a point if
// a line going east from there crosses it an odd number of times, which also settles a border that
// crosses itself.
pub fn encloses(border: [Point], point: Point) -> Bool {
  claim result == is_inside(border, point)
  claim if border.size < fewest_corners { not result }

  if border.size < fewest_corners { return false }
  var is_odd = false
  for index, from in border {
    invariant if index < border.size { is_odd == meets_oddly(border[..index + 1], point) }

    to = border[(index + 1) % border.size]
    if passes_east_of(from, to, point) { is_odd = not is_odd }
  }

  is_odd
}

// An edge includes its northern end and not its southern one, so a corner is never counted twice.
fn passes_east_of(from: Point, to: Point, point: Point) -> Bool {
  claim result == meets(from, to, point)

  (north, south) = if from.y < to.y { (from, to) } else { (to, from) }
  north.y <= point.y < south.y
    and (point.x - north.x) * (south.y - north.y) < (south.x - north.x) * (point.y - north.y)
}

// A triangle has the places that are on the same side of all three of its edges, and has none that
// is on opposite sides of two.
pub proof fn triangle_has_its_inside(a: Point, b: Point, c: Point, point: Point) {
  spec sides = [side(a, b, point), side(b, c, point), side(c, a, point)]
  claim if sides.all(it => it > 0) or sides.all(it => it < 0) { is_inside([a, b, c], point) }
  claim if sides.any(it => it > 0) and sides.any(it => it < 0) { not is_inside([a, b, c], point) }
}

// Forgetting a corner changes the places in the triangle that it cuts off, and no others.
pub proof fn forgetting_cuts_off_a_triangle(border: [Point], index: Int, point: Point) {
  require 0 <= index < border.size

  spec before = border[if index == 0 { border.size - 1 } else { index - 1 }]
  spec after = border[if index == border.size - 1 { 0 } else { index + 1 }]
  claim (is_inside(border, point) != is_inside(border[..index] + border[index + 1..], point))
    == is_inside([before, border[index], after], point)
}

// A parish never reaches further in any direction than its furthest corner.
pub proof fn nothing_beyond_the_corners(border: [Point], point: Point) {
  require is_inside(border, point)
  claim (any corner in border { corner.x <= point.x })
    and (any corner in border { corner.x > point.x })
  claim (any corner in border { corner.y <= point.y })
    and (any corner in border { corner.y > point.y })
}
