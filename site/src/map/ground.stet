// Lights the ground where a stone may go, by shading all the rest.
import ../land/land { Land }
import ../rules/geometry { Point, map_height, map_width }
import ../rules/route
import ../rules/walk { Walk, clearance, edge_margin, furthest_from_border, obstacles }
import ./paths

const coarsest_tile = 32
const finest_tile = 2

// A square of the map, by its north-west corner.
data Tile { x: Int, y: Int, size: Int }

// The ground near the border that's behind the last strike. It has no simple shape, so it's found
// by asking the rule, in tiles that get smaller toward its edge.
fn tiles_behind(walk: Walk) -> List<Tile> {
  if walk.strikes.is_empty() { return [] }
  var unsettled = List<Tile>(), behind = List<Tile>(), is_ahead = Map<(Int, Int), Bool>()
  for y in 0..map_height by coarsest_tile {
    for x in 0..map_width by coarsest_tile { unsettled.push(Tile { x, y, size: coarsest_tile }) }
  }

  while unsettled.pop() is some(tile) {
    Tile { x, y, size } = tile
    half = size / 2
    gap = route.closest_approach(walk.border, Point { x: x + half, y: y + half }).gap
    if gap > F64(furthest_from_border + size) { continue }
    var ahead = 0
    for corner in [(x, y), (x + size, y), (x, y + size), (x + size, y + size)] {
      if not is_ahead.has(corner) {
        is_ahead[corner] = walk.lies_ahead(Point { x: corner.0, y: corner.1 })
      }

      if is_ahead[corner] { ahead += 1 }
    }

    if ahead == 4 { continue }
    if ahead == 0 or size == finest_tile {
      behind.push(tile)
    } else {
      for (east, south) in [(0, 0), (half, 0), (0, half), (half, half)] {
        unsettled.push(Tile { x: x + east, y: y + south, size: half })
      }
    }
  }

  behind
}

pub view StoneGround(land: Land, walk: Walk) {
  live behind = tiles_behind(walk).map(it => "M{it.x},{it.y}h{it.size}v{it.size}H{it.x}Z").join("")

  // The shade shows wherever the mask is white.
  <mask id="barred">
    <rect width={map_width} height={map_height} fill="white"/>
    <path class="band" stroke-width={2 * furthest_from_border} d={paths.ring(walk.border)}/>
    <g fill="white">
      <path class="behind" d={@behind}/>
      for index, obstacle in obstacles(land, walk) key index {
        <circle cx={obstacle.at.x} cy={obstacle.at.y} r={clearance}/>
      }
    </g>
    <rect class="margin" width={map_width} height={map_height} stroke-width={2 * edge_margin}/>
  </mask>
  <rect class="shade" width={map_width} height={map_height} mask="url(#barred)"/>
}
