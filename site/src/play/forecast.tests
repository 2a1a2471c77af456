import random
import ../land/land { Land }
import ../rules/game { Game }
import ../rules/landmarks { Landmark }

fn points(pairs: [(Int, Int)]) -> List<Point> { pairs.map(((x, y)) => Point { x, y }) }

fn square_walk() -> Walk {
  landmarks = points([(200, 0), (400, 200), (200, 400), (0, 200)]).map(at => {
    Landmark { id: at.x + 2 * at.y, kind: :stone, name: "Stone", at, since: 0, until: 9 }
  })

  Walk(0, points([(0, 0), (400, 0), (400, 400), (0, 400)]), landmarks, [])
}

test "the corners that have been walked past are cut off, and so are those beyond the last stop" {
  var walk = square_walk()
  expect Forecast(walk, none, false).line == walk.border
  expect walk.strike(Strike { stop: 0 })
  expect Forecast(walk, 1, false).line
    == points([(200, 0), (400, 200), (400, 400), (0, 400), (0, 200)])
  expect Forecast(walk, 0, false).line
    == points([(200, 0), (400, 0), (400, 400), (0, 400), (0, 200)])
}

test "at the end of the walk, it joins just the struck spots" {
  var walk = square_walk()
  for stop in 1..4 { expect walk.strike(Strike { stop }) }
  expect Forecast(walk, none, true).line == points([(400, 200), (200, 400), (0, 200)])
}

// Checks that the line has the chosen spots, and then only the border that's still to be struck.
fn expect_within_reach(walk: Walk, in_hand: Int) {
  var chosen = walk
  _ = chosen.strike(Strike { stop: in_hand })
  spots = chosen.strikes.map(it => walk.stops[it.stop].landmark.at)
  line = Forecast(walk, in_hand, false).line
  expect line[..spots.size] == spots
  ahead = line[spots.size..]
  expect ahead.is_empty() == not chosen.allows(Strike { stop: walk.stops.size - 1 })
  end = ahead.last() else return

  // It leaves the border where that's nearest the last stop, give or take the rounding.
  last = walk.stops[walk.stops.size - 1].landmark.at
  passed = route.closest_approach(walk.border, last)
  expect (route.position(walk.border, passed.along) - route.Vector.of(end)).length() < 1.3

  // On the way there, it turns at each corner that the procession has yet to come to.
  var corners = List<Point>(), walked = 0.0
  for index, from in walk.border {
    to = walk.border[(index + 1) % walk.border.size]
    walked += route.distance(from, to)
    if F64(walk.stops[chosen.first_open_stop() - 1].along) < walked < passed.along.round() {
      corners.push(to)
    }
  }

  expect ahead == corners + [end]
}

test "in any game, the line counts on all the border that can still be struck, and on no more" (
  seed: u32,
) {
  set_time_limit(2m)
  var rng = random.new(seed)
  land = Land(1 + rng.below(200))
  var played = Game(land)
  while not played.is_over() {
    for _ in 0..10 {
      walk = played.walk
      stop = min(walk.first_open_stop() + rng.below(4), walk.stops.size - 1)
      expect_within_reach(walk, stop)
      expect_within_reach(walk, max(stop, rng.below(walk.stops.size)))
      near = walk.stops[stop].landmark.at
      (x, y) = (near.x + rng.between(-90, 90), near.y + rng.between(-90, 90))
      _ = played.play(
        land,
        if rng.chance(0.1) { :set_stone(x, y, false) } else { :strike(stop, true) },
      )
      _ = played.play(land, if rng.chance(0.1) { :take_back } else { :strike(stop, false) })
    }

    expect played.play(land, :pass_years)
  }
}
