// The winding border that a parish starts with.
import math { tau }
import random { Rng }
import ../rules/geometry { Point, map_height, map_width }
import ../rules/route { Vector }

pub const middle = Vector { x: F64(map_width / 2), y: F64(map_height / 2) }

const corner_count = 11
const steps_per_side = 20
const widest = Vector { x: 440.0, y: 350.0 }

// `corners` are where the border turns sharply, and `border` is every point of it, clockwise.
pub data Outline { corners: List<Point>, border: List<Point> }

pub fn draw_outline(edit rng: Rng) -> Outline {
  corners = draw_corners(edit rng)
  var border = List<Point>()
  for index, from in corners {
    border.append(draw_side(edit rng, from, corners[(index + 1) % corners.size]))
  }

  Outline { corners: corners.map(corner => corner.rounded()), border }
}

// Most corners are headlands, and three are bays, which are never next to each other.
fn draw_corners(edit rng: Rng) -> List<Vector> {
  first_bay = rng.between(1, 3)
  second_bay = first_bay + rng.between(3, 4)
  bays = [first_bay, second_bay, second_bay + 3]
  start = -0.42 + 0.06 * rng.float()

  var corners = List<Vector>()
  for index in 0..corner_count {
    angle = tau * (start + (F64(index) + 0.4 * rng.float()) / F64(corner_count))
    share = if bays.has(index) { 0.58 + 0.12 * rng.float() } else { 0.88 + 0.12 * rng.float() }
    corners.push(middle + Vector { x: widest.x * angle.cos(), y: widest.y * angle.sin() } * share)
  }

  corners
}

// A side is a straight line with three waves on it, which die away toward its ends. They only move
// it toward or away from the middle, so that it can't cross another side.
fn draw_side(edit rng: Rng, from: Vector, to: Vector) -> List<Point> {
  step = to - from
  waves = [(2.0, 0.1), (3.0, 0.075), (6.0, 0.028)].map(((humps, most)) => {
    side = if rng.chance(0.5) { 1.0 } else { -1.0 }
    (humps, min(step.length(), 230.0) * most * side * (0.4 + 0.6 * rng.float()))
  })

  List.filled_by(steps_per_side, index => {
    share = F64(index) / F64(steps_per_side)
    var swing = 0.0
    for (humps, height) in waves { swing += height * (share * humps * tau / 2.0).sin() }
    outward = from + step * share - middle
    (middle + outward * (1.0 + swing / outward.length())).rounded()
  })
}
