// What the strikes so far would make of the border, to help the player choose the next.
import ../rules/geometry { Point }
import ../rules/route
import ../rules/walk { Strike, Walk, may_strike, survives, surviving_spots }

// The stops that are struck, and the one in hand if that could be too.
fn chosen_stops(walk: Walk, in_hand: Int?) -> List<Int> {
  var stops = walk.strikes.map(strike => strike.stop)
  if in_hand is some(stop) and walk.allows(Strike { stop }) { stops.push(stop) }
  stops
}

pub fn chosen_spots(walk: Walk, in_hand: Int?) -> List<Point> {
  chosen_stops(walk, in_hand).map(stop => walk.stops[stop].landmark.at)
}

// The next border, if every chosen spot were remembered. Until the walk is over, the part that lies
// ahead is taken to stay as it is, so that only the corners already cut are counted.
pub fn hoped_for_border(walk: Walk, in_hand: Int?, is_over: Bool) -> List<Point> {
  // Once nothing more can be struck, it promises just what the years will give if every spot
  // survives.
  claim if not walk.strikes.is_empty()
      and (every stop in 0..walk.stops.size { not may_strike(walk, Strike { stop }) })
      and (every strike in walk.strikes { survives(walk, strike) }) {
    result == surviving_spots(walk)
  }

  stops = chosen_stops(walk, in_hand)
  spots = chosen_spots(walk, in_hand)
  if is_over { return spots }
  if stops.is_empty() { return walk.border }
  from = F64(walk.stops[stops[stops.size - 1]].along)
  to = F64(walk.stops[stops[0]].along) + route.length(walk.border)
  spots + route.corners_between(walk.border, from, to)
}

// A strike gives the line that was shown for it. The eighth sends the procession home.
pub proof fn strike_gives_its_forecast(before: Walk, strike: Strike, after: Walk) {
  require may_strike(before, strike) and after.strikes == before.strikes + [strike]
  require after.stops == before.stops and after.border == before.border

  spec shown = hoped_for_border(before, strike.stop, false)
  claim hoped_for_border(after, strike.stop, false) == shown
  claim if after.strikes.size == 8 { hoped_for_border(after, none, true) == shown }
}
