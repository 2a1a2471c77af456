// What the strikes so far would make of the border, to help the player choose the next.
import ../rules/geometry { Point }
import ../rules/route
import ../rules/walk { Strike, Walk, may_strike, most_strikes, passing, survives, surviving_spots }

// The stops that are struck, and the one in hand if that could be too.
fn chosen_stops(walk: Walk, in_hand: Int?) -> List<Int> {
  var stops = walk.strikes.map(strike => strike.stop)
  if in_hand is some(stop) and walk.allows(Strike { stop }) { stops.push(stop) }
  stops
}

pub fn chosen_spots(walk: Walk, in_hand: Int?) -> List<Point> {
  chosen_stops(walk, in_hand).map(stop => walk.stops[stop].landmark.at)
}

// The next border, if every chosen spot were remembered. While more could be struck, the border is
// taken to stay as it is as far as the last stop. Nothing from there to the first spot can be kept.
pub fn hoped_for_border(walk: Walk, in_hand: Int?, is_over: Bool) -> List<Point> {
  // Once nothing more can be struck, it promises just what the years will give if every spot
  // survives.
  claim if not walk.strikes.is_empty()
      and (every stop in 0..walk.stops.size { not may_strike(walk, Strike { stop }) })
      and (every strike in walk.strikes { survives(walk, strike) }) {
    result == surviving_spots(walk)
  }

  stops = chosen_stops(walk, in_hand)
  spots = chosen_spots(walk, in_hand)
  if is_over { return spots }
  if stops.is_empty() { return walk.border }
  (latest, last) = (stops[stops.size - 1], walk.stops.size - 1)
  if stops.size == most_strikes or latest == last { return spots }

  // The last stop may have been put off, even to beyond the border's end.
  to = F64(passing(walk.border, walk.stops[last].landmark.at))
  corners = route.corners_between(walk.border, F64(walk.stops[latest].along), to)
  spots + corners + [route.position(walk.border, to).rounded()]
}

// A strike gives the line that was shown for it. The eighth sends the procession home.
pub proof fn strike_gives_its_forecast(before: Walk, strike: Strike, after: Walk) {
  require may_strike(before, strike) and after.strikes == before.strikes + [strike]
  require after.stops == before.stops and after.border == before.border

  spec shown = hoped_for_border(before, strike.stop, false)
  claim hoped_for_border(after, strike.stop, false) == shown
  claim if after.strikes.size == 8 { hoped_for_border(after, none, true) == shown }
}
