// The brook, which comes in at one corner of the parish and leaves at another.
import random { Rng }
import ../rules/geometry { Point }
import ../rules/route { Vector }
import ./outline { Outline, middle }
import ./sites { Site }

const bend_spacing = 78.0
const shift = 20.0

// Each bend is a site for a ford, so the brook's course is wherever its fords are.
pub fn draw_bends(edit rng: Rng, outline: Outline) -> List<Site> {
  first = rng.below(outline.corners.size)
  entry = Vector.of(outline.corners[first])
  exit = Vector.of(outline.corners[(first + 4) % outline.corners.size])

  // It bows away from the middle of the map, where the village is.
  turn = middle + (exit - entry).leftward() * 120.0
  marks = [off_map(entry), entry, turn, exit, off_map(exit)]

  var bends = List<Site>()
  for index in 1..marks.size {
    add_reach(edit rng, edit bends, marks[index - 1], marks[index])
  }

  bends
}

fn off_map(corner: Vector) -> Vector {
  outward = corner - middle
  middle + outward * (780.0 / outward.length())
}

// Adds a bend at `from`, and others that wind from side to side on the way to `to`.
fn add_reach(edit rng: Rng, edit bends: List<Site>, from: Vector, to: Vector) {
  step = to - from
  count = (step.length() / bend_spacing).round().to_int_clamped(1, 20)
  for index in 0..count {
    side = if bends.size % 2 == 0 { 1.0 } else { -1.0 }
    swing = if index == 0 { 0.0 } else { side * (8.0 + 14.0 * rng.float()) }
    at: Point = (from + step * (F64(index) / F64(count)) + step.leftward() * swing).rounded()
    bends.push(Site { kind: :ford, at, shift: step.leftward() * (-side * shift) })
  }
}
