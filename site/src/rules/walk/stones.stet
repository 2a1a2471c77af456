// The stones that the vestry sets: how many there are, where one may go, and how it becomes a stop.
part of walk

pub const most_stones = 3
pub const furthest_from_border = 120
pub const edge_margin = 34
pub const clearance = 24

// Floats can put a place that's exactly at the limit a hair beyond it. On a map of this size, one
// that's really beyond it is further out than this.
const rounding = 1e-9

// The rule: a game has three stones, no two are set on one walk, and each stands in 1840.
pub spec fn are_set_by(stones: [Landmark], generation: Int) -> Bool {
  stones.size <= 3
    and (every i in 1..stones.size { stones[i - 1].since < stones[i].since })
    and every stone in stones {
      stone.kind == :stone and stone.since <= generation and stone.until > 8
    }
}

pub fn Walk.stones_left(self) -> Int { most_stones - @stones.size }

// The rule: a stone takes a strike, a game has three, and at most one can be set on a walk.
pub spec fn has_a_stone_to_set(walk: Walk) -> Bool {
  walk.strikes.size < 8
    and walk.stones.size < 3
    and every stone in walk.stones { stone.since != walk.generation }
}

pub fn Walk.can_set_stone(self) -> Bool {
  claim result == has_a_stone_to_set(self)

  @strikes_left() > 0 and @stones_left() > 0 and @stones.all(stone => stone.since < @generation)
}

// The rule: at a tie, a new stone comes after every other stone, and before everything else.
spec fn stone_comes_after(border: [Point], landmark: Landmark, at: Point) -> Bool {
  passed_at(border, landmark.at) < passed_at(border, at)
    or (passed_at(border, landmark.at) == passed_at(border, at) and landmark.kind == :stone)
}

pub spec fn is_after_last_strike(walk: Walk, at: Point) -> Bool {
  last = walk.strikes.last() else return true
  stone_comes_after(walk.border, walk.stops[last.stop].landmark, at)
}

// Whether a new stone that's passed this far round would come after a stop. That goes by where the
// stop is passed, and not by where it has been put off to.
fn Walk.is_beyond(self, stop: Int, along: Int) -> Bool {
  landmark = @stops[stop].landmark
  passed = passing(@border, landmark.at)
  along > passed or (along == passed and landmark.kind == :stone)
}

pub fn Walk.lies_ahead(self, at: Point) -> Bool {
  claim result == is_after_last_strike(self, at)

  last = @strikes.last() else return true
  @is_beyond(last.stop, passing(@border, at))
}

// What can be wrong with a place. `too_near` names a landmark or a holding.
pub type Objection = too_far | at_the_edge | too_near(Text) | behind

// The rules' numbers are written out, so that a slip in the constants can't change the rules too.
spec fn is_near_the_border(walk: Walk, at: Point) -> Bool {
  route.closest_approach(walk.border, at).gap <= 120.0 + 1e-9
}

spec fn is_clear_of_the_edges(at: Point) -> Bool {
  34 <= at.x <= 1000 - 34 and 34 <= at.y <= 800 - 34
}

spec fn is_clear_of(other: Point, at: Point) -> Bool {
  (at.x - other.x) * (at.x - other.x) + (at.y - other.y) * (at.y - other.y) >= 24 * 24
}

pub spec fn is_allowed_place(land: Land, walk: Walk, at: Point) -> Bool {
  is_near_the_border(walk, at)
    and is_clear_of_the_edges(at)
    and (every it in land.landmarks { not it.stands_in(walk.generation) or is_clear_of(it.at, at) })
    and (every stone in walk.stones { is_clear_of(stone.at, at) })
    and (every holding in land.holdings { is_clear_of(holding.at, at) })
    and is_after_last_strike(walk, at)
}

pub spec fn may_set_stone(land: Land, walk: Walk, at: Point, with_buns: Bool) -> Bool {
  has_a_stone_to_set(walk)
    and is_allowed_place(land, walk, at)
    and (not with_buns or walk.strikes.count(strike => strike.with_buns) < 2)
}

// Something that a stone has to keep clear of.
pub data Obstacle { name: Text, at: Point }

pub fn obstacles(land: Land, walk: Walk) -> List<Obstacle> {
  claim every obstacle in result {
    (any it in land.landmarks { it.stands_in(walk.generation) and it.at == obstacle.at })
      or (any it in walk.stones { it.at == obstacle.at })
      or any it in land.holdings { it.at == obstacle.at }
  }

  claim every it in land.landmarks {
    not it.stands_in(walk.generation) or any obstacle in result { obstacle.at == it.at }
  }

  claim every it in walk.stones {
    any obstacle in result { obstacle.at == it.at }
  }

  claim every it in land.holdings {
    any obstacle in result { obstacle.at == it.at }
  }

  standing = land.landmarks.filter(it => it.stands_in(walk.generation)) + walk.stones
  standing.map(it => Obstacle { name: it.name, at: it.at })
    + land.holdings.map(it => Obstacle { name: it.name, at: it.at })
}

// A saved place can be any numbers at all, so nothing is worked out from one that's far off.
fn crowds(other: Point, at: Point) -> Bool {
  claim result == not is_clear_of(other, at)

  other.x - clearance < at.x < other.x + clearance
    and other.y - clearance < at.y < other.y + clearance
    and (at.x - other.x) * (at.x - other.x) + (at.y - other.y) * (at.y - other.y)
      < clearance * clearance
}

// All that's wrong with a place.
pub fn objections(land: Land, walk: Walk, at: Point) -> List<Objection> {
  claim result.is_empty() == is_allowed_place(land, walk, at)

  // The player is told of each fault that a place has, and of no other.
  claim result.has(:too_far) == not is_near_the_border(walk, at)
  claim result.has(:at_the_edge) == not is_clear_of_the_edges(at)
  claim result.has(:behind) == not is_after_last_strike(walk, at)

  var found = List<Objection>()
  if not (route.closest_approach(walk.border, at).gap <= F64(furthest_from_border) + rounding) {
    found.push(:too_far)
  }

  if min(at.x, at.y) < edge_margin
      or at.x > map_width - edge_margin
      or at.y > map_height - edge_margin {
    found.push(:at_the_edge)
  }

  if not walk.lies_ahead(at) { found.push(:behind) }
  found
    + obstacles(land, walk).filter(it => crowds(it.at, at)).map(it => Objection.too_near(it.name))
}

pub fn stone_name(generation: Int) -> Text { "Vestry Stone of {year_of(generation)}" }

// The stone that this walk would set at a place.
pub fn stone_at(land: Land, walk: Walk, at: Point) -> Landmark {
  Landmark {
    id: land.landmarks.size + walk.stones.size,
    kind: :stone,
    name: stone_name(walk.generation),
    at,
    since: walk.generation,
    until: last_generation + 1,
    is_set: true,
  }
}

// A new stone goes in after the stops that it comes after, and those that follow may be put off.
pub spec fn has_added(before: Walk, after: Walk, stone: Landmark, position: Int) -> Bool {
  (border, stops) = (before.border, before.stops)
  after.generation == before.generation
    and after.border == border
    and after.stones == before.stones + [stone]
    and stone.since == before.generation
    and 0 <= position <= stops.size
    and after.stops.size == stops.size + 1
    and (position == 0 or stone_comes_after(border, stops[position - 1].landmark, stone.at))
    and (position == stops.size
      or not stone_comes_after(border, stops[position].landmark, stone.at))
    and (every i in 0..position { after.stops[i] == stops[i] })
    and after.stops[position].landmark == stone
    and after.stops[position].along
      == max(passed_at(border, stone.at), earliest_for(after.stops, position))
    and every i in position + 1..after.stops.size {
      after.stops[i].landmark == stops[i - 1].landmark
        and after.stops[i].along == max(stops[i - 1].along, earliest_for(after.stops, i))
    }
}

// Makes a new stone a stop, and returns its position. It isn't struck yet.
fn Walk.add_stone(edit self, take stone: Landmark) -> Int {
  proved require has_a_stone_to_set(self) and is_after_last_strike(self, stone.at)
  proved require stone.kind == :stone and stone.since == @generation and stone.until > 8
  claim identical(self, Walk { ..old self, stops: @stops, stones: old @stones + [stone] })
  claim has_added(old self, self, stone, result) and result >= old @first_open_stop()

  along = passing(@border, stone.at)
  var position = @first_open_stop()
  while position < @stops.size and @is_beyond(position, along) { position += 1 }
  @stops = spaced_out(@stops[..position] + [Stop { landmark: stone, along }] + @stops[position..])
  @stones.push(stone)
  position
}

// A walk as it would be with a new stone, which is its stop number `stop`, and isn't struck yet.
pub data Trial { walk: Walk, stop: Int }

// Gives none if a stone can't be set there.
pub fn try_stone(land: Land, take walk: Walk, at: Point) -> Trial? {
  claim (result is not none) == (has_a_stone_to_set(walk) and is_allowed_place(land, walk, at))
  claim if result is some(trial) and has_right_stops(walk, land.landmarks) {
    has_right_stops(trial.walk, land.landmarks)
  }

  if not walk.can_set_stone() or not objections(land, walk, at).is_empty() { return none }
  spec before = walk
  spec stone = stone_at(land, walk, at)
  stop = walk.add_stone(stone_at(land, walk, at))
  proof added_stone_keeps_stops_right(before, walk, stone, stop, land.landmarks)
  Trial { walk, stop }
}

// The rule: setting a stone adds it and strikes it, and changes nothing that has been struck.
pub spec fn is_set_and_struck(before: Walk, after: Walk, at: Point, with_buns: Bool) -> Bool {
  stone = after.stones.last() else return false
  strike = after.strikes.last() else return false
  after.stones == before.stones + [stone]
    and stone.at == at
    and stone.since == before.generation
    and after.strikes == before.strikes + [strike]
    and strike.with_buns == with_buns
    and after.stops[strike.stop].landmark == stone
    and every earlier in before.strikes { after.stops[earlier.stop] == before.stops[earlier.stop] }
}

// Sets a stone and strikes it. Returns false if that isn't allowed.
pub fn set_stone(land: Land, edit walk: Walk, at: Point, with_buns: Bool) -> Bool {
  claim result == may_set_stone(land, old walk, at, with_buns)
  claim if result {
    is_set_and_struck(old walk, walk, at, with_buns)
  } else {
    identical(walk, old walk)
  }

  claim if has_right_stops(old walk, land.landmarks) { has_right_stops(walk, land.landmarks) }

  var trial = try_stone(land, walk, at) else return false
  if not trial.walk.strike(Strike { stop: trial.stop, with_buns }) { return false }
  walk = trial.walk
  true
}
