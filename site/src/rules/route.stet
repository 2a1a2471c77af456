// Measuring a border as a path to walk. It starts at the first corner, and ends there too.
import ./geometry { Point }

pub data Vector { x: F64 = 0.0, y: F64 = 0.0 }
pub Vector is vector

pub fn Vector.of(point: Point) -> Vector { Vector { x: F64(point.x), y: F64(point.y) } }
pub fn Vector.length(self) -> F64 { (@x * @x + @y * @y).sqrt() }

pub fn Vector.rounded(self) -> Point {
  Point { x: @x.round().to_int_clamped(), y: @y.round().to_int_clamped() }
}

// The direction to the left of this one, as the map is drawn. Its length is 1, or 0 if this has
// none.
pub fn Vector.leftward(self) -> Vector {
  if @length() == 0.0 { self } else { Vector { x: @y, y: -@x } / @length() }
}

pub fn distance(a: Point, b: Point) -> F64 { (Vector.of(a) - Vector.of(b)).length() }

// The leg that leaves a corner, as its start and the step to its end.
fn leg(border: [Point], index: Int) -> (Vector, Vector) {
  start = Vector.of(border[index])
  (start, Vector.of(border[(index + 1) % border.size]) - start)
}

pub fn length(border: [Point]) -> F64 {
  var total = 0.0
  for index in 0..border.size { total += leg(border, index).1.length() }
  total
}

// Where a walker is after going this far. One who goes too far starts round again.
pub fn position(border: [Point], along: F64) -> Vector {
  first = border.first() else return Vector {}
  var left = along.floor_mod(length(border))
  for index in 0..border.size {
    (start, step) = leg(border, index)
    if left < step.length() { return start + step * (left / step.length()) }
    left -= step.length()
  }

  Vector.of(first)
}

// The corners that a walker passes between two distances, which may run on into a second lap.
pub fn corners_between(border: [Point], from: F64, to: F64) -> List<Point> {
  var passed = List<Point>(), walked = 0.0
  for count in 0..2 * border.size {
    index = count % border.size
    if from < walked < to { passed.push(border[index]) }
    walked += leg(border, index).1.length()
  }

  passed
}

// How far along the border a walker comes closest to something, and how close that is.
pub data Approach { along: F64, gap: F64 }

pub fn closest_approach(border: [Point], to: Point) -> Approach {
  target = Vector.of(to)
  var best = Approach { along: 0.0, gap: F64.infinity() }, walked = 0.0
  for index in 0..border.size {
    (start, step) = leg(border, index)
    share = closest_share(step, target - start)
    gap = (start + step * share - target).length()
    if gap < best.gap {
      best = Approach { along: walked + share * step.length(), gap }
    }

    walked += step.length()
  }

  best
}

// How much of a step brings a walker closest to a target, from 0 to 1.
fn closest_share(step: Vector, target: Vector) -> F64 {
  squared = step.x * step.x + step.y * step.y
  if squared == 0.0 { return 0.0 }
  ((step.x * target.x + step.y * target.y) / squared).clamp(0.0, 1.0)
}
