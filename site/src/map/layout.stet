// Arranges the landmarks' numbers so that they hide as little as they can.
import ../land/land { Land }
import ../rules/geometry { Point, map_height, map_width }
import ../rules/landmarks { Landmark, LandmarkKind }
import ../rules/route { Vector }
import ./framing { Area }

// How much the landmarks and their odds are enlarged.
pub data Scales { marker: F64 = 1.0, badge: F64 = 1.0 }

pub fn scales_for(window_width: Int, window_height: Int) -> Scales {
  if window_width <= 640 or window_height <= 512 {
    Scales { marker: 1.45, badge: 2.36 }
  } else {
    Scales {}
  }
}

// `badges` has the middle of each number, from its landmark's foot, by the landmark's id.
pub data Layout { scales: Scales, badges: Map<Int, Vector> = Map() }

pub fn Layout.badge(self, id: Int) -> Vector { @badges.get(id) else below(@scales) }

// A part of the map that's in use, and how much it matters if it's hidden.
data Claim { area: Area, weight: F64 }

fn around(middle: Vector, width: F64, height: F64) -> Area {
  Area { x: middle.x - width / 2.0, y: middle.y - height / 2.0, width, height }
}

fn overlap(a: Area, b: Area) -> F64 {
  max(min(a.x + a.width, b.x + b.width) - max(a.x, b.x), 0.0)
    * max(min(a.y + a.height, b.y + b.height) - max(a.y, b.y), 0.0)
}

// How bad it would be to draw something in an area.
fn cost(area: Area, claims: [Claim]) -> F64 {
  whole_map = Area { x: 0.0, y: 0.0, width: F64(map_width), height: F64(map_height) }
  var total = 20.0 * (area.width * area.height - overlap(area, whole_map))
  for other in claims { total += other.weight * overlap(area, other.area) }
  total
}

// The best of some choices. The earlier ones are preferred, unless a later one is clearly better.
fn cheapest<T: Copy>(choices: [T], cost_of: fn(T) -> F64) -> T {
  costs = List.filled_by(choices.size, index => cost_of(choices[index]) + 25.0 * F64(index))
  var best = 0
  for index, it in costs {
    if it < costs[best] { best = index }
  }

  choices[best]
}

table height_of(kind: LandmarkKind) -> F64 {
  :stone => 24.0
  :oak   => 27.0
  :elm   => 32.0
  :thorn => 20.0
  :ford  => 16.0
}

fn symbol_area(kind: LandmarkKind, foot: Vector, scale: F64) -> Area {
  height = height_of(kind) * scale
  around(foot + Vector { y: scale - height / 2.0 }, 22.0 * scale, height)
}

fn badge_area(middle: Vector, scales: Scales) -> Area {
  around(middle, 21.0 * scales.badge, 14.0 * scales.badge)
}

fn holding_claims(land: Land) -> List<Claim> {
  land.holdings.map(it => Claim { area: around(Vector.of(it.at), 28.0, 26.0), weight: 2.0 })
}

fn below(scales: Scales) -> Vector { Vector { y: 4.0 * scales.marker + 7.0 * scales.badge } }

// A number goes under its landmark if it can, and otherwise beside it or over it.
fn badge_choices(kind: LandmarkKind, scales: Scales) -> List<Vector> {
  (under, half) = (below(scales).y, 10.5 * scales.badge)
  (beside, over) =
    (11.0 * scales.marker + half, -height_of(kind) * scales.marker - 7.0 * scales.badge)
  level = -7.0 * scales.marker
  right = [
    (half, under),
    (beside, level),
    (beside, under / 2.0),
    (beside, over / 2.0),
    (half, over),
  ]
  both_sides = right.flat_map(((x, y)) => [Vector { x, y }, Vector { x: -x, y }])
  [Vector { y: under }] + both_sides + [Vector { y: over }]
}

// `numbered` are the landmarks that have a number.
pub fn Layout.new(land: Land, numbered: [Landmark], scales: Scales) -> Layout {
  var layout = Layout { scales }, claims = holding_claims(land)
  for it in numbered {
    claims.push(Claim { area: symbol_area(it.kind, Vector.of(it.at), scales.marker), weight: 6.0 })
  }

  // Each number is placed in turn, and then again in the light of those after it.
  first_badge = claims.size
  claims.grow_by(numbered.size, Claim { area: around(Vector {}, 0.0, 0.0), weight: 0.0 })
  for _ in 0..3 {
    for index, it in numbered {
      foot = Vector.of(it.at)
      claims[first_badge + index].weight = 0.0
      badge = cheapest(
        badge_choices(it.kind, scales),
        step => cost(badge_area(foot + step, scales), claims),
      )
      claims[first_badge + index] = Claim { area: badge_area(foot + badge, scales), weight: 20.0 }
      layout.badges[it.id] = badge
    }
  }

  layout
}
