// What the strikes so far would make of the border, to help the player choose the next.
import ../rules/geometry { Point }
import ../rules/route
import ../rules/walk { Strike, Walk, may_strike, most_strikes, passing, survives, surviving_spots }

// `line` is the next border if all the `spots` were remembered. It begins with them, and may then
// follow this walk's border. `closing` is the stretch from its end back to the first spot. There's
// none without a spot, or on the way home, when the line is just the ring of the spots.
pub data Forecast { spots: List<Point>, line: List<Point>, closing: List<Point>? = none }

// The stops that are struck, and the one in hand if that could be too.
fn chosen_stops(walk: Walk, in_hand: Int?) -> List<Int> {
  var stops = walk.strikes.map(strike => strike.stop)
  if in_hand is some(stop) and walk.allows(Strike { stop }) { stops.push(stop) }
  stops
}

pub fn Forecast.new(walk: Walk, in_hand: Int?, is_homeward: Bool) -> Forecast {
  // Once nothing more can be struck, it promises just what the years will give if every spot
  // survives.
  claim if not walk.strikes.is_empty()
      and (every stop in 0..walk.stops.size { not may_strike(walk, Strike { stop }) })
      and (every strike in walk.strikes { survives(walk, strike) }) {
    result.line == surviving_spots(walk)
  }

  stops = chosen_stops(walk, in_hand)
  spots = stops.map(stop => walk.stops[stop].landmark.at)
  if is_homeward { return Forecast { spots, line: spots } }
  if stops.is_empty() { return Forecast { spots, line: walk.border } }
  line = spots + border_ahead(walk, stops)
  Forecast { spots, line, closing: [line[line.size - 1], spots[0]] }
}

// While more could be struck, the border is taken to stay as it is as far as the last stop. Nothing
// from there to the first spot can be kept.
fn border_ahead(walk: Walk, chosen: [Int]) -> List<Point> {
  (latest, last) = (chosen[chosen.size - 1], walk.stops.size - 1)
  if chosen.size == most_strikes or latest == last { return [] }

  // The last stop may have been put off, even to beyond the border's end.
  to = F64(passing(walk.border, walk.stops[last].landmark.at))
  corners = route.corners_between(walk.border, F64(walk.stops[latest].along), to)
  corners + [route.position(walk.border, to).rounded()]
}

// A strike gives the line that was shown for it. The eighth sends the procession home.
pub proof fn strike_gives_its_forecast(before: Walk, strike: Strike, after: Walk) {
  require may_strike(before, strike) and after.strikes == before.strikes + [strike]
  require after.stops == before.stops and after.border == before.border

  spec shown = Forecast(before, strike.stop, false)
  claim Forecast(after, strike.stop, false) == shown
  claim if after.strikes.size == 8 { Forecast(after, none, true).line == shown.line }
}
