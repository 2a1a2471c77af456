import random
import ../game { Game, Move, replay }
import ../landmarks { LandmarkKind }

fn objections_after(moves: [Move], x: Int, y: Int) -> List<Objection> {
  land = Land(6)
  objections(land, replay(land, moves).walk, Point { x, y })
}

fn first_objections(x: Int, y: Int) -> List<Objection> { objections_after([], x, y) }

// Each pair is a place that's just within a limit, and one that's a unit past it.
test first_objections {
  498, 312 => []
  498, 313 => [:too_far]
  681, 34  => []
  681, 33  => [:at_the_edge]
  681, 98  => []
  681, 99  => [:too_near("Martlet Oak")]
  348, 103 => []
  347, 103 => [:too_near("Starveacre")]
  966, 376 => []
  967, 376 => [:at_the_edge]
  34, 400  => []
  33, 400  => [:at_the_edge]
  500, 766 => []
  500, 767 => [:at_the_edge]
  0, 0     => [:too_far, :at_the_edge]
}

test "a stone at the corner of the last strike comes before an oak, but after a stone" {
  expect objections_after([:strike(4, false)], each(620, 700), 60) == [:behind]

  // Grey Stone is at a corner too.
  border = Land(6).ancient_border
  expect passing(border, Point { x: 925, y: 395 }) == passing(border, Point { x: 890, y: 376 })
  expect objections_after([:strike(8, false)], 925, 395) == []
}

test "a saved stone that isn't allowed is passed over, and costs nothing" {
  land = Land(6)
  before: List<Move> = [:strike(0, true), :strike(1, true)]
  refused = each(
    Move.set_stone(681, 99, false),
    :set_stone(500, 400, false),
    :set_stone(283, 100, false),
    :set_stone(700, 60, true),
    :set_stone(Int.max_value(), Int.min_value(), false),
    :set_stone(Int.min_value(), 60, false),
  )
  after: List<Move> = [:strike(4, false), :set_stone(900, 440, false)]
  expect replay(land, before + [refused] + after) == replay(land, before + after)
  expect replay(land, before + after).walk.stones.size == 1
}

test "a stone needs a strike to spend, and can be the eighth" {
  land = Land(6)
  count = each(7, 8)
  var played = replay(land, List.filled_by(count, stop => Move.strike(stop, false)))
  expect played.play(land, :set_stone(240, 80, false)) == (count == 7)
  expect played.walk.strikes_left() == 0
}

// Whether a place is within 120 of a border, in whole numbers, so with no rounding.
fn is_exactly_within_120(border: [Point], at: Point) -> Bool {
  for index, from in border {
    to = border[(index + 1) % border.size]
    (dx, dy, x, y) = (to.x - from.x, to.y - from.y, at.x - from.x, at.y - from.y)
    (squared, cross) = (dx * dx + dy * dy, dx * y - dy * x)
    if x * x + y * y <= 14400 { return true }
    if 0 < dx * x + dy * y < squared and cross * cross <= 14400 * squared { return true }
  }

  false
}

test "a place that's exactly 120 from a slanting leg is near enough" {
  // Floats make 435,28 a hair more than that from the first leg.
  border = [Point { x: 355, y: 238 }, Point { x: 543, y: 97 }, Point { x: 500, y: 700 }]
  land = Land { ..Land(6), landmarks: [], holdings: [] }
  walk = Walk(0, border, [], [])
  for x in 270..480 {
    for y in 136 - (x - 283) * 3 / 4..148 - (x - 283) * 3 / 4 {
      at = Point { x, y }
      expect objections(land, walk, at).has(:too_far) == not is_exactly_within_120(border, at)
    }
  }
}

// A walk's stops, worked out afresh from the rules in README.md, as their ids and how far along.
fn model_stops(land: Land, walk: Walk) -> List<(Int, Int)> {
  var ranked = List<(Int, Int, Int, Int)>()
  for it in land.landmarks + walk.stones {
    if not (it.since <= walk.generation < it.until) { continue }
    approach = route.closest_approach(walk.border, it.at)
    if approach.gap <= 42.0 or (it.is_set and it.since == walk.generation) {
      set_in = if it.is_set { it.since } else { -1 }
      ranked.push((approach.along.round().to_int_clamped(), -it.kind.odds, set_in, it.id))
    }
  }

  var stops = List<(Int, Int)>()
  for (passed, _, _, id) in ranked.sorted() {
    stops.push((id, max(passed, (stops.last()?.1 else -24) + 24)))
  }

  stops
}

// Places near the stops are tried, since that's where the ties and the spacing are.
test "in any game with stones, the stops are the model's, and nothing that's struck changes" (
  seed: u32,
) {
  set_time_limit(2m)
  var rng = random.new(seed)
  land = Land(1 + rng.below(20))
  var played = Game(land), places = List<Point>()
  while not played.is_over() {
    for _ in 0..7 {
      before = played.walk
      stop = min(before.first_open_stop() + rng.below(4), before.stops.size - 1)
      near = before.stops[max(stop - rng.below(2), 0)].landmark.at
      at = Point { x: near.x + rng.between(-60, 60), y: near.y + rng.between(-60, 60) }
      if rng.chance(0.25) and played.play(land, :set_stone(at.x, at.y, rng.chance(0.5))) {
        places.push(at)
      } else {
        _ = played.play(land, :strike(stop, rng.chance(0.3)))
      }

      if rng.chance(0.15) { _ = played.play(land, :take_back) }
      now = played.walk
      expect now.stops.map(it => (it.landmark.id, it.along)) == model_stops(land, now)
      expect now.stones.map(stone => stone.at) == places and places.size <= 3
      expect now.children == before.children
      expect before.strikes.all(strike => now.spot(strike) == before.spot(strike))
    }

    expect played.play(land, :pass_years)
  }
}

test "at one corner, the land's stone is first, then the set stones by their years, then an oak" {
  border = [Point { x: 100, y: 100 }, Point { x: 500, y: 100 }, Point { x: 500, y: 500 }]
  own = [(0, LandmarkKind.stone, 500, 100), (1, LandmarkKind.oak, 530, 100)].map(
    ((id, kind, x, y)) => {
      Landmark { id, kind, name: kind.noun, at: Point { x, y }, since: 0, until: 9 }
    }
  )
  land = Land { ..Land(6), landmarks: own, holdings: [] }
  var first = Walk(0, border, own, [])
  expect set_stone(land, edit first, Point { x: 500, y: 70 }, false)
  var second = Walk(1, border, own, [], stones: first.stones)
  expect objections(land, second, Point { x: 500, y: 47 }) == [:too_near("Vestry Stone of 1640")]
  expect set_stone(land, edit second, Point { x: 528, y: 72 }, false)
  for walk in [second, Walk(2, border, own, [], stones: second.stones)] {
    expect walk.stops.map(stop => "{stop.landmark.name} {stop.along}")
      == ["Stone 400", "Vestry Stone of 1640 424", "Vestry Stone of 1665 448", "Oak 472"]
  }
}
