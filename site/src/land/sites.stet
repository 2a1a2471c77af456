// Where landmarks stand, and what takes their place when they go.
import random { Rng }
import ../rules/geometry { Point, map_height, map_width }
import ../rules/landmarks { Landmark, LandmarkKind, draw_until, last_generation }
import ../rules/route { Vector, distance }
import ./outline { Outline }

// A place where landmarks of one kind follow each other. The first stands at `at`, and each later
// one stands a `shift` away, to one side and then the other.
pub data Site { kind: LandmarkKind, at: Point, shift: Vector }

const trees: List<LandmarkKind> = [:oak, :oak, :elm, :elm, :thorn]
const site_spacing = 46.0
const margin = 34

pub fn is_on_map(at: Point) -> Bool {
  margin <= at.x <= map_width - margin and margin <= at.y <= map_height - margin
}

// Adds a site, unless it would crowd another.
fn plant(edit rng: Rng, edit sites: List<Site>, kind: LandmarkKind, at: Point) {
  if not is_on_map(at) or sites.any(site => distance(site.at, at) < site_spacing) { return }
  direction = Vector { x: rng.float() - 0.5, y: rng.float() - 0.5 }.leftward()
  sites.push(Site { kind, at, shift: direction * 11.0 })
}

fn draw_tree(edit rng: Rng) -> LandmarkKind { trees[rng.below(trees.size)] }

// The corners, which are what's worth remembering, nearly always get a tree. Stones go in the
// middle of the sides, where a straight line would have gone anyway.
pub fn plant_border(edit rng: Rng, edit sites: List<Site>, outline: Outline) {
  for corner in outline.corners {
    kind = if rng.chance(0.08) { LandmarkKind.stone } else { draw_tree(edit rng) }
    plant(edit rng, edit sites, kind, corner)
  }

  side = outline.border.size / outline.corners.size
  for index in 0..outline.corners.size {
    kind = if rng.chance(0.6) { LandmarkKind.stone } else { draw_tree(edit rng) }
    plant(edit rng, edit sites, kind, outline.border[index * side + side / 2])
  }

  for point in outline.border {
    if rng.chance(0.2) {
      kind = draw_tree(edit rng)
      plant(edit rng, edit sites, kind, point)
    }
  }
}

// Later borders cut across country, and these give them something to strike there.
pub fn plant_countryside(
  edit rng: Rng,
  edit sites: List<Site>,
  outline: Outline,
  keep_clear: [Point],
) {
  for _ in 0..420 {
    at = Point { x: rng.below(map_width), y: rng.below(map_height) }
    if is_under_a_name(at) { continue }
    if keep_clear.any(other => distance(other, at) < 42.0) { continue }
    if route.closest_approach(outline.border, at).gap > 150.0 { continue }
    may_be_stone = outline.corners.all(corner => distance(corner, at) > 90.0)
    kind = if may_be_stone and rng.chance(0.12) { LandmarkKind.stone } else { draw_tree(edit rng) }
    plant(edit rng, edit sites, kind, at)
  }
}

// The neighbours' names are written in the corners of the map.
fn is_under_a_name(at: Point) -> Bool {
  min(at.x, map_width - at.x) < 260 and min(at.y, map_height - at.y) < 80
}

// Every landmark that a site has in two centuries. A brook finds a new bed at once, but a tree
// takes a generation to grow.
pub fn draw_history(edit rng: Rng, site: Site, epithet: Str, first_id: Int) -> List<Landmark> {
  var history = List<Landmark>(), since = 0
  while since <= last_generation {
    until = draw_until(edit rng, site.kind, since)
    (prefix, side) = successor(history.size)
    history.push(Landmark {
      id: first_id + history.size,
      kind: site.kind,
      name: "{prefix}{epithet} {site.kind.noun}",
      at: (Vector.of(site.at) + site.shift * side).rounded(),
      since,
      until,
    })

    since = if site.kind == :ford { until } else { until + 1 }
  }

  history
}

// How a landmark is told apart from those before it, and which way it's shifted.
fn successor(earlier_count: Int) -> (Str, F64) {
  if earlier_count == 0 { return ("", 0.0) }
  if earlier_count % 2 == 1 { ("New ", 1.0) } else { ("Little ", -1.0) }
}
