// Whole-number geometry, so that no rounding can decide which side of a border a cottage is on.

// A place on the map, with y pointing south.
pub data Point { x: Int, y: Int }

pub const map_width = 1000
pub const map_height = 800

// It takes three corners to enclose any land.
pub const fewest_corners = 3

// A border is a list of corners, and its last corner is joined to its first. It encloses a point if
// a line going east from there crosses it an odd number of times, which also settles a border that
// crosses itself.
pub fn encloses(border: [Point], point: Point) -> Bool {
  claim if border.size < fewest_corners { not result }

  if border.size < fewest_corners { return false }
  var is_inside = false
  for index, from in border {
    to = border[(index + 1) % border.size]
    if passes_east_of(from, to, point) { is_inside = not is_inside }
  }

  is_inside
}

// An edge includes its northern end and not its southern one, so a corner is never counted twice.
fn passes_east_of(from: Point, to: Point, point: Point) -> Bool {
  (north, south) = if from.y < to.y { (from, to) } else { (to, from) }
  north.y <= point.y < south.y
    and (point.x - north.x) * (south.y - north.y) < (south.x - north.x) * (point.y - north.y)
}
