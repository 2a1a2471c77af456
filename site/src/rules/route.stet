// Measuring a border as a path to walk. It starts at the first corner, and ends there too.
import ./geometry { Point }

part proofs/route

pub data Vector { x: F64 = 0.0, y: F64 = 0.0 }
pub Vector is vector

pub fn Vector.of(point: Point) -> Vector { Vector { x: F64(point.x), y: F64(point.y) } }
pub fn Vector.length(self) -> F64 { (@x * @x + @y * @y).sqrt() }

pub fn Vector.rounded(self) -> Point {
  Point { x: @x.round().to_int_clamped(), y: @y.round().to_int_clamped() }
}

// The direction to the left of this one, as the map is drawn. Its length is 1, or 0 if this has
// none.
pub fn Vector.leftward(self) -> Vector {
  if @length() == 0.0 { self } else { Vector { x: @y, y: -@x } / @length() }
}

pub fn distance(a: Point, b: Point) -> F64 { (Vector.of(a) - Vector.of(b)).length() }

// The leg that leaves a corner, as its start and the step to its end.
fn leg(border: [Point], index: Int) -> (Vector, Vector) {
  start = Vector.of(border[index])
  (start, Vector.of(border[(index + 1) % border.size]) - start)
}

pub fn length(border: [Point]) -> F64 {
  var total = 0.0
  for index in 0..border.size { total += leg(border, index).1.length() }
  total
}

// Where a walker is after going this far. One who goes too far starts round again.
pub fn position(border: [Point], along: F64) -> Vector {
  first = border.first() else return Vector {}
  var left = along.floor_mod(length(border))
  for index in 0..border.size {
    (start, step) = leg(border, index)
    if left < step.length() { return start + step * (left / step.length()) }
    left -= step.length()
  }

  Vector.of(first)
}

// The corners that a walker comes to between two distances. The last is the first corner again.
pub fn corners_between(border: [Point], from: F64, to: F64) -> List<Point> {
  var passed = List<Point>(), walked = 0.0
  for index in 0..border.size {
    walked += leg(border, index).1.length()
    if from < walked < to { passed.push(border[(index + 1) % border.size]) }
  }

  passed
}

// How far along the border a walker comes closest to something, and how close that is.
pub data Approach { along: F64, gap: F64 }

// How close one leg comes to a place, and how far round the border that is.
spec fn approach_on(border: [Point], index: Int, to: Point) -> Approach {
  (start, step) = leg(border, index)
  share = closest_share(step, Vector.of(to) - start)
  Approach {
    along: length_before(border, index) + share * step.length(),
    gap: (start + step * share - Vector.of(to)).length(),
  }
}

spec fn length_before(border: [Point], index: Int) -> F64 {
  require index <= border.size

  if index <= 0 {
    0.0
  } else {
    length_before(border, index - 1) + leg(border, index - 1).1.length()
  }
}

spec fn is_first_closest(border: [Point], index: Int, to: Point, approach: Approach) -> Bool {
  identical(approach, approach_on(border, index, to))
    and every earlier in 0..index { not (approach_on(border, earlier, to).gap <= approach.gap) }
}

pub fn closest_approach(border: [Point], to: Point) -> Approach {
  // No leg comes closer, and of legs that come as close, it's on the first.
  claim every index in 0..border.size { not (approach_on(border, index, to).gap < result.gap) }
  claim result.gap == F64.infinity()
    or any index in 0..border.size { is_first_closest(border, index, to, result) }

  // A corner is always found to be on the border.
  claim if border.has(to) { result.gap == 0.0 }

  target = Vector.of(to)
  var best = Approach { along: 0.0, gap: F64.infinity() }, walked = 0.0
  spec var best_leg = 0
  for index in 0..border.size {
    invariant identical(walked, length_before(border, index))
    invariant best.gap >= 0.0
    invariant every earlier in 0..index { not (approach_on(border, earlier, to).gap < best.gap) }
    invariant best.gap == F64.infinity()
      or (0 <= best_leg < index and is_first_closest(border, best_leg, to, best))

    (start, step) = leg(border, index)
    share = closest_share(step, target - start)
    gap = (start + step * share - target).length()
    if gap < best.gap {
      best = Approach { along: walked + share * step.length(), gap }
      spec best_leg = index
    }

    walked += step.length()
  }

  prove every index, corner in border { approach_on(border, index, corner).gap == 0.0 } by {
    leg_touches_its_start(border, index)
  }

  best
}

// How much of a step brings a walker closest to a target, from 0 to 1.
fn closest_share(step: Vector, target: Vector) -> F64 {
  squared = step.x * step.x + step.y * step.y
  if squared == 0.0 { return 0.0 }
  ((step.x * target.x + step.y * target.y) / squared).clamp(0.0, 1.0)
}
