// Arranges the set stones, the landmarks' numbers and the flag, to hide as little as they can.
import ../land/land { Land }
import ../rules/geometry { Point, map_height, map_width }
import ../rules/landmarks { Landmark, LandmarkKind }
import ../rules/route { Vector, distance }
import ../rules/walk { clearance }
import ./framing { Area }

// How much the landmarks and their odds are enlarged.
pub data Scales { marker: F64 = 1.0, badge: F64 = 1.0 }

pub fn scales_for(window_width: Int, window_height: Int) -> Scales {
  if window_width <= 640 or window_height <= 512 {
    Scales { marker: 1.45, badge: 2.36 }
  } else {
    Scales {}
  }
}

// These go by a landmark's id. `asides` has how far from its place a set stone is drawn, and
// `badges` has the middle of each number, from the foot of its landmark's drawing. `claims` are all
// that has been laid out.
pub type Layout {
  pub readonly scales: Scales,
  claims: List<Claim> = [],
  pub readonly asides: Map<Int, Vector> = Map(),
  badges: Map<Int, Vector> = Map(),
}

pub fn Layout.aside(self, id: Int) -> Vector { @asides.get(id) else Vector {} }
fn Layout.foot(self, landmark: Landmark) -> Vector { Vector.of(landmark.at) + @aside(landmark.id) }

// A stone that's only being tried hasn't been laid out, so its number goes wherever there's room.
pub fn Layout.badge(self, landmark: Landmark) -> Vector {
  @badges.get(landmark.id) else @best_badge(landmark, @claims)
}

// A part of the map that's in use, and how much it matters if it's hidden.
data Claim { area: Area, weight: F64 }

fn around(middle: Vector, width: F64, height: F64) -> Area {
  Area { x: middle.x - width / 2.0, y: middle.y - height / 2.0, width, height }
}

fn overlap(a: Area, b: Area) -> F64 {
  max(min(a.x + a.width, b.x + b.width) - max(a.x, b.x), 0.0)
    * max(min(a.y + a.height, b.y + b.height) - max(a.y, b.y), 0.0)
}

// How bad it would be to draw something in an area.
fn cost(area: Area, claims: [Claim]) -> F64 {
  whole_map = Area { x: 0.0, y: 0.0, width: F64(map_width), height: F64(map_height) }
  var total = 20.0 * (area.width * area.height - overlap(area, whole_map))
  for other in claims { total += other.weight * overlap(area, other.area) }
  total
}

// The best of some choices. The earlier ones are preferred, unless a later one is clearly better.
fn cheapest<T: Copy>(choices: [T], cost_of: fn(T) -> F64) -> T {
  costs = List.filled_by(choices.size, index => cost_of(choices[index]) + 25.0 * F64(index))
  var best = 0
  for index, it in costs {
    if it < costs[best] { best = index }
  }

  choices[best]
}

table height_of(kind: LandmarkKind) -> F64 {
  :stone => 24.0
  :oak   => 27.0
  :elm   => 32.0
  :thorn => 20.0
  :ford  => 16.0
}

fn symbol_area(kind: LandmarkKind, foot: Vector, scale: F64) -> Area {
  height = height_of(kind) * scale
  around(foot + Vector { y: scale - height / 2.0 }, 22.0 * scale, height)
}

fn badge_area(middle: Vector, scales: Scales) -> Area {
  around(middle, 21.0 * scales.badge, 14.0 * scales.badge)
}

fn holding_claims(land: Land) -> List<Claim> {
  land.holdings.map(it => Claim { area: around(Vector.of(it.at), 28.0, 26.0), weight: 2.0 })
}

fn below(scales: Scales) -> Vector { Vector { y: 4.0 * scales.marker + 7.0 * scales.badge } }

// A number goes under its landmark if it can, and otherwise beside it or over it.
fn badge_choices(kind: LandmarkKind, scales: Scales) -> List<Vector> {
  (under, half) = (below(scales).y, 10.5 * scales.badge)
  (beside, over) =
    (11.0 * scales.marker + half, -height_of(kind) * scales.marker - 7.0 * scales.badge)
  level = -7.0 * scales.marker
  right = [
    (half, under),
    (beside, level),
    (beside, under / 2.0),
    (beside, over / 2.0),
    (half, over),
  ]
  both_sides = right.flat_map(((x, y)) => [Vector { x, y }, Vector { x: -x, y }])
  [Vector { y: under }] + both_sides + [Vector { y: over }]
}

fn Layout.best_badge(self, landmark: Landmark, claims: [Claim]) -> Vector {
  cheapest(badge_choices(landmark.kind, @scales), step => {
    cost(badge_area(@foot(landmark) + step, @scales), claims)
  })
}

fn Layout.symbol_claim(self, landmark: Landmark) -> Claim {
  Claim { area: symbol_area(landmark.kind, @foot(landmark), @scales.marker), weight: 6.0 }
}

const aside_choices = [
  (40, 0), (-40, 0), (36, -24), (-36, -24), (36, 24), (-36, 24), (0, -50), (0, 46),
].map(((x, y)) => Vector.of(Point { x, y }))

// A stone is set clear of what's there, but a tree or a ford may later come up beside it or on it.
// It's the stone that gives way, since a ford has to be drawn on the brook.
fn Layout.move_aside(edit self, land: Land, stones: [Landmark], generation: Int) {
  standing = land.landmarks.filter(it => it.stands_in(generation))
  scale = @scales.marker
  for stone in stones {
    drawing = @symbol_claim(stone).area
    is_crowded = standing.any(it => {
      it.since > stone.since
        and distance(it.at, stone.at) < F64(clearance) * scale
        and overlap(@symbol_claim(it).area, drawing) > drawing.width * drawing.height / 8.0
    })

    if not is_crowded { continue }
    claims = holding_claims(land)
      + standing.map(it => @symbol_claim(it))
      + stones.filter(it => it.id != stone.id).map(it => @symbol_claim(it))
    @asides[stone.id] = cheapest(aside_choices.map(step => step * scale), step => {
      foot = Vector.of(stone.at) + step
      cost(symbol_area(:stone, foot, scale), claims)
        + cost(badge_area(foot + below(@scales), @scales), claims) / 2.0
    })
  }
}

// `numbered` are the landmarks that have a number, and `stones` are all that the game has set.
pub fn Layout.new(
  land: Land,
  generation: Int,
  stones: [Landmark],
  numbered: [Landmark],
  scales: Scales,
) -> Layout {
  var layout = Layout { scales }
  standing = stones.filter(it => it.stands_in(generation))
  layout.move_aside(land, standing, generation)
  drawn = numbered + standing.filter(it => not numbered.has(it))
  var claims = holding_claims(land) + drawn.map(it => layout.symbol_claim(it))

  // Each number is placed in turn, and then again in the light of those after it.
  first_badge = claims.size
  claims.grow_by(numbered.size, Claim { area: around(Vector {}, 0.0, 0.0), weight: 0.0 })
  for _ in 0..3 {
    for index, it in numbered {
      claims[first_badge + index].weight = 0.0
      badge = layout.best_badge(it, claims)
      area = badge_area(layout.foot(it) + badge, scales)
      claims[first_badge + index] = Claim { area, weight: 20.0 }
      layout.badges[it.id] = badge
    }
  }

  layout.claims = claims
  layout
}

// A flag, from the foot of its pole. `fly` is how far east of the pole its cloth reaches.
pub data Flag { top: Vector, fly: F64 }

// The cloth hangs this far down the pole.
const hoist = 16.0

pub fn Flag.cloth(self) -> (Vector, Vector) {
  down = @top * (-hoist / @top.length())
  (@top + down / 2.0 + Vector { x: @fly }, @top + down)
}

// Small areas that together cover the pole and the cloth.
fn Flag.areas(self, foot: Vector) -> List<Area> {
  (tip, bottom) = @cloth()
  cloth = around(foot + (@top + bottom) / 4.0 + tip / 2.0, @fly.abs() + 4.0, hoist + 2.0)
  [cloth] + List.filled_by(10, step => around(foot + @top * (F64(step + 1) / 10.0), 6.0, 6.0))
}

const flag_choices = [
  (0, 52), (0, 70), (25, 62), (-25, 62), (0, 34), (45, 50), (-45, 50), (25, 85), (-25, 85),
].flat_map(((x, height)) => [22.0, -22.0].map(fly => Flag {
  top: Vector { x: F64(x), y: -F64(height) },
  fly,
}))

// The pole leans or stretches to keep clear of the holdings, and of the landmarks if it can.
pub fn Layout.flag(self, land: Land, foot: Vector) -> Flag {
  claims = holding_claims(land).map(it => Claim { ..it, weight: 200.0 }) + @claims
  cheapest(flag_choices, flag => {
    var total = 0.0
    for area in flag.areas(foot) { total += cost(area, claims) }
    total
  })
}
