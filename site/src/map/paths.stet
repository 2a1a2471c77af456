// Turns lists of points into the text of SVG paths.
import ../rules/geometry { Point }
import ../rules/route { Vector }

pub fn line(points: [Point]) -> Text {
  if points.is_empty() { "" } else { "M" + points.map(it => "{it.x},{it.y}").join("L") }
}

pub fn ring(points: [Point]) -> Text {
  if points.is_empty() { "" } else { line(points) + "Z" }
}

// A smooth curve that passes through every point.
pub fn curve(points: [Point]) -> Text {
  var path = line(points[..min(1, points.size)])
  for index in 1..points.size {
    before = Vector.of(points[max(index - 2, 0)])
    (from, to) = (Vector.of(points[index - 1]), Vector.of(points[index]))
    after = Vector.of(points[min(index + 1, points.size - 1)])
    path.add("C{pair(from + (to - before) / 5.0)} {pair(to - (after - from) / 5.0)} {pair(to)}")
  }

  path
}

pub fn pair(at: Vector) -> Text { "{at.x.to_fixed(1)},{at.y.to_fixed(1)}" }

pub fn moved_to(at: Point) -> Text { "translate({at.x} {at.y})" }
pub fn moved_by(step: Vector) -> Text { "translate({pair(step)})" }
