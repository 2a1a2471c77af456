// One generation's walk: what can be struck on it, and what is remembered of that afterward.
import ./children { Child, chance_of_recall }
import ./geometry { Point }
import ./landmarks { Landmark }
import ./route

part proofs/walk

pub const most_strikes = 8
pub const most_buns = 2
pub const most_stones = 3

// How far from the border a landmark may stand, and still be struck.
const reach = 42.0

// Stops are kept this far apart, so that there's time to choose between two at one corner.
const stop_spacing = 24

// A landmark, and how far along the walk the procession comes to it.
pub data Stop { landmark: Landmark, along: Int }

// `stop` is a position in the walk's stops. Buns bring every child back to watch.
pub data Strike { key stop: Int, with_buns: Bool = false }

// A landmark that was struck, and the children who saw it.
pub data Spot { landmark: Landmark, witnesses: List<Child> }

pub type Fate = remembered | landmark_gone | forgotten

// `stones` are those that the vestry has set, on this walk or an earlier one.
pub type Walk {
  pub readonly generation: Int,
  pub readonly border: List<Point>,
  pub readonly stops: List<Stop>,
  pub readonly children: List<Child>,
  pub readonly strikes: List<Strike> = [],
  pub readonly stones: List<Landmark> = [],
}
  claim @strikes.size <= most_strikes
  claim @strikes.count(strike => strike.with_buns) <= most_buns
  claim every strike in @strikes { 0 <= strike.stop < @stops.size }
  // Stops are in walking order, and so are strikes, so no stop is struck twice.
  claim every i in 1..@stops.size { @stops[i - 1].along < @stops[i].along }
  claim every i in 1..@strikes.size { @strikes[i - 1].stop < @strikes[i].stop }
  claim every i, stop in @stops { stop.along >= earliest_for(@stops, i) }
  claim are_set_by(@stones, @generation)

// The rule: a game has three stones, no two are set on one walk, and each stands in 1840.
pub spec fn are_set_by(stones: [Landmark], generation: Int) -> Bool {
  stones.size <= 3
    and (every i in 1..stones.size { stones[i - 1].since < stones[i].since })
    and every stone in stones {
      stone.kind == :stone and stone.since <= generation and stone.until > 8
    }
}

// How far round a border comes closest to a landmark, to the nearest whole unit.
spec fn passed_at(border: [Point], at: Point) -> Int {
  route.closest_approach(border, at).along.round().to_int_clamped()
}

spec fn is_near(border: [Point], landmark: Landmark) -> Bool {
  route.closest_approach(border, landmark.at).gap <= 42.0
}

// Two that are passed at the same place, as at a corner, come in the order that they're listed. A
// save names stops by their positions, so any other order would change what old saves mean.
spec fn comes_before(border: [Point], landmarks: [Landmark], a: Landmark, b: Landmark) -> Bool {
  passed_at(border, a.at) < passed_at(border, b.at)
    or (passed_at(border, a.at) == passed_at(border, b.at) and appears_before(landmarks, a, b))
}

// The list that settles ties has the set stones after the land's own, and before everything else.
spec fn listed(landmarks: [Landmark], stones: [Landmark]) -> [Landmark] {
  landmarks.filter(it => it.kind == :stone) + stones + landmarks.filter(it => it.kind != :stone)
}

// The rule: a walk stops at exactly the standing landmarks within reach, each once, in the order
// that the border passes them. A stop is where it's passed, unless that's too soon after the last.
// A stone is a stop on the walk that sets it, even if it's out of reach.
pub spec fn has_right_stops(walk: Walk, landmarks: [Landmark]) -> Bool {
  has_the_wanted_stops(walk, landmarks)
    and has_stops_in_order(walk, landmarks)
    and has_stops_spaced(walk)
}

spec fn wanted_stops(walk: Walk, landmarks: [Landmark]) -> [Landmark] {
  older = listed(landmarks, walk.stones.filter(it => it.since < walk.generation))
  older.filter(it => it.stands_in(walk.generation) and is_near(walk.border, it))
    + walk.stones.filter(it => it.since == walk.generation)
}

spec fn has_the_wanted_stops(walk: Walk, landmarks: [Landmark]) -> Bool {
  is_permutation(walk.stops.map(stop => stop.landmark), wanted_stops(walk, landmarks))
}

spec fn has_stops_in_order(walk: Walk, landmarks: [Landmark]) -> Bool {
  (border, stops) = (walk.border, walk.stops)
  every j in 0..stops.size {
    every i in 0..j {
      comes_before(border, listed(landmarks, walk.stones), stops[i].landmark, stops[j].landmark)
    }
  }
}

spec fn has_stops_spaced(walk: Walk) -> Bool {
  every i, stop in walk.stops {
    stop.along == max(passed_at(walk.border, stop.landmark.at), earliest_for(walk.stops, i))
  }
}

spec fn earliest_for(stops: [Stop], index: Int) -> Int {
  if index == 0 { 0 } else { stops[index - 1].along + 24 }
}

pub fn Walk.new(
  generation: Int,
  take border: List<Point>,
  landmarks: [Landmark],
  take children: List<Child>,
  take stones: List<Landmark> = [],
) -> Walk {
  proved require are_set_by(stones, generation - 1)
  claim result.generation == generation and result.border == border and result.strikes.is_empty()
  claim result.children == children and result.stones == stones
  claim has_right_stops(result, landmarks)

  // A remembered spot can always be struck again, for as long as its landmark stands.
  claim every landmark in landmarks + stones {
    if landmark.stands_in(generation) and border.has(landmark.at) {
      any stop in result.stops { stop.landmark == landmark }
    }
  }

  in_order =
    landmarks.filter(it => it.kind == :stone) + stones + landmarks.filter(it => it.kind != :stone)
  prove stones.filter(it => it.since < generation) == stones
  stops = stops_among(generation, border, in_order)
  Walk { generation, border, stops, children, stones }
}

fn stops_among(generation: Int, border: [Point], landmarks: [Landmark]) -> List<Stop> {
  claim is_permutation(
    result.map(stop => stop.landmark),
    landmarks.filter(it => it.stands_in(generation) and is_near(border, it)),
  )
  claim every j in 0..result.size {
    every i in 0..j {
      comes_before(border, landmarks, result[i].landmark, result[j].landmark)
    }
  }

  claim every i, stop in result {
    stop.along == max(passed_at(border, stop.landmark.at), earliest_for(result, i))
  }

  claim every landmark in landmarks {
    if landmark.stands_in(generation) and border.has(landmark.at) {
      any stop in result { stop.landmark == landmark }
    }
  }

  spaced_out(within_reach(border, landmarks.filter(it => it.stands_in(generation))))
}

// How far round a border a place is passed, to the nearest whole unit.
pub fn passing(border: [Point], at: Point) -> Int {
  claim result == passed_at(border, at)

  route.closest_approach(border, at).along.round().to_int_clamped()
}

fn within_reach(border: [Point], landmarks: [Landmark]) -> List<Stop> {
  claim is_permutation(
    result.map(stop => stop.landmark),
    landmarks.filter(it => is_near(border, it)),
  )
  claim every stop in result { stop.along == passed_at(border, stop.landmark.at) }
  claim every j in 0..result.size {
    every i in 0..j {
      comes_before(border, landmarks, result[i].landmark, result[j].landmark)
    }
  }

  var stops = List<Stop>()
  for index, landmark in landmarks {
    invariant every stop in stops { landmarks[..index].has(stop.landmark) }
    invariant every j in 0..stops.size {
      every i in 0..j {
        appears_before(landmarks, stops[i].landmark, stops[j].landmark)
      }
    }

    approach = route.closest_approach(border, landmark.at)
    if approach.gap <= reach {
      stops.push(Stop { landmark, along: approach.along.round().to_int_clamped() })
    }
  }

  stops.sorted_by(stop => stop.along)
}

fn spaced_out(stops: [Stop]) -> List<Stop> {
  claim every i in 1..result.size { result[i - 1].along < result[i].along }
  claim result.map(stop => stop.landmark) == stops.map(stop => stop.landmark)
  claim every i, stop in result { stop.along == max(stops[i].along, earliest_for(result, i)) }

  var spaced = List<Stop>()
  for stop in stops {
    earliest = if spaced.last() is some(previous) { previous.along + stop_spacing } else { 0 }
    spaced.push(Stop { ..stop, along: max(stop.along, earliest) })
  }

  spaced
}

pub fn Walk.strikes_left(self) -> Int { most_strikes - @strikes.size }
pub fn Walk.buns_left(self) -> Int { most_buns - @strikes.count(strike => strike.with_buns) }

// The first stop that's beyond all those that have been struck.
pub fn Walk.first_open_stop(self) -> Int {
  if @strikes.last() is some(last) { last.stop + 1 } else { 0 }
}

// The rule: a walk has eight strikes, two of which can have buns, and can't double back past one.
// The numbers are written out, so that a slip in the constants can't change the rule too.
pub spec fn may_strike(walk: Walk, strike: Strike) -> Bool {
  0 <= strike.stop < walk.stops.size
    and (every earlier in walk.strikes { earlier.stop < strike.stop })
    and walk.strikes.size < 8
    and (not strike.with_buns or walk.strikes.count(earlier => earlier.with_buns) < 2)
}

pub fn Walk.allows(self, strike: Strike) -> Bool {
  claim result == may_strike(self, strike)

  // A plain strike is never refused while there's one to spend, and its stop still lies ahead.
  claim if not strike.with_buns
      and @strikes.size < most_strikes
      and 0 <= strike.stop < @stops.size {
    result or (any earlier in @strikes { earlier.stop >= strike.stop })
  }

  @strikes_left() > 0
    and @first_open_stop() <= strike.stop < @stops.size
    and (@buns_left() > 0 or not strike.with_buns)
}

// Returns false if the strike isn't allowed.
pub fn Walk.strike(edit self, strike: Strike) -> Bool {
  claim result == may_strike(old self, strike)
  claim if result {
    identical(self, Walk { ..old self, strikes: old @strikes + [strike] })
  }

  claim if not result { identical(self, old self) }

  if not @allows(strike) { return false }
  @strikes.push(strike)
  true
}

// The rule: the latest strike goes, and nothing else changes. A stone that it set stays.
pub spec fn has_taken_back(before: Walk, after: Walk) -> Bool {
  latest = before.strikes.last() else return false
  before.strikes == after.strikes + [latest]
    and identical(after, Walk { ..before, strikes: after.strikes })
}

// Returns false if there's no strike to take back.
pub fn Walk.take_back(edit self) -> Bool {
  claim result == not old @strikes.is_empty()
  claim if result { has_taken_back(old self, self) } else { identical(self, old self) }

  // The player is never left short: the same strike can be made afresh, buns and all.
  claim if old @strikes.last() is some(taken) { may_strike(self, taken) }

  // If the years passed now, the border would be the one from before, less that strike's corner.
  claim if old @strikes.last() is some(taken) {
    if survives(old self, taken) {
      surviving_spots(old self) == surviving_spots(self) + [@stops[taken.stop].landmark.at]
    } else {
      surviving_spots(old self) == surviving_spots(self)
    }
  }

  @strikes.pop() is not none
}

pub fn Walk.stones_left(self) -> Int { most_stones - @stones.size }

// The rule: a stone takes a strike, a game has three, and at most one can be set on a walk.
pub spec fn has_a_stone_to_set(walk: Walk) -> Bool {
  walk.strikes.size < 8
    and walk.stones.size < 3
    and every stone in walk.stones { stone.since != walk.generation }
}

pub fn Walk.can_set_stone(self) -> Bool {
  claim result == has_a_stone_to_set(self)

  @strikes_left() > 0 and @stones_left() > 0 and @stones.all(stone => stone.since < @generation)
}

// The rule: at a tie, a new stone comes after every other stone, and before everything else.
spec fn stone_comes_after(border: [Point], landmark: Landmark, at: Point) -> Bool {
  passed_at(border, landmark.at) < passed_at(border, at)
    or (passed_at(border, landmark.at) == passed_at(border, at) and landmark.kind == :stone)
}

pub spec fn is_after_last_strike(walk: Walk, at: Point) -> Bool {
  last = walk.strikes.last() else return true
  stone_comes_after(walk.border, walk.stops[last.stop].landmark, at)
}

// Whether a new stone that's passed this far round would come after a stop. That goes by where the
// stop is passed, and not by where it has been put off to.
fn Walk.is_beyond(self, stop: Int, along: Int) -> Bool {
  landmark = @stops[stop].landmark
  passed = passing(@border, landmark.at)
  along > passed or (along == passed and landmark.kind == :stone)
}

pub fn Walk.lies_ahead(self, at: Point) -> Bool {
  claim result == is_after_last_strike(self, at)

  last = @strikes.last() else return true
  @is_beyond(last.stop, passing(@border, at))
}

// A new stone goes in after the stops that it comes after, and those that follow may be put off.
pub spec fn has_added(before: Walk, after: Walk, stone: Landmark, position: Int) -> Bool {
  (border, stops) = (before.border, before.stops)
  after.generation == before.generation
    and after.border == border
    and after.stones == before.stones + [stone]
    and stone.since == before.generation
    and 0 <= position <= stops.size
    and after.stops.size == stops.size + 1
    and (position == 0 or stone_comes_after(border, stops[position - 1].landmark, stone.at))
    and (position == stops.size
      or not stone_comes_after(border, stops[position].landmark, stone.at))
    and (every i in 0..position { after.stops[i] == stops[i] })
    and after.stops[position].landmark == stone
    and after.stops[position].along
      == max(passed_at(border, stone.at), earliest_for(after.stops, position))
    and every i in position + 1..after.stops.size {
      after.stops[i].landmark == stops[i - 1].landmark
        and after.stops[i].along == max(stops[i - 1].along, earliest_for(after.stops, i))
    }
}

// Makes a new stone a stop, and returns its position. It isn't struck yet.
pub fn Walk.add_stone(edit self, take stone: Landmark) -> Int {
  proved require has_a_stone_to_set(self) and is_after_last_strike(self, stone.at)
  proved require stone.kind == :stone and stone.since == @generation and stone.until > 8
  claim identical(self, Walk { ..old self, stops: @stops, stones: old @stones + [stone] })
  claim has_added(old self, self, stone, result) and result >= old @first_open_stop()

  along = passing(@border, stone.at)
  var position = @first_open_stop()
  while position < @stops.size and @is_beyond(position, along) { position += 1 }
  @stops = spaced_out(@stops[..position] + [Stop { landmark: stone, along }] + @stops[position..])
  @stones.push(stone)
  position
}

pub fn Walk.spot(self, strike: Strike) -> Spot {
  require 0 <= strike.stop < @stops.size
  claim result.landmark == @stops[strike.stop].landmark
  claim if strike.with_buns {
    result.witnesses == @children
  } else {
    result.witnesses == @children.filter(child => child.is_watching(@stops[strike.stop].along))
  }

  stop = @stops[strike.stop]
  witnesses = @children.filter(child => strike.with_buns or child.is_watching(stop.along))
  Spot { landmark: stop.landmark, witnesses }
}

// The chance that a spot survives, as a percentage, going only by what the player can know.
pub fn Spot.odds(self) -> Int {
  percentage(F64(@landmark.kind.odds) / 100.0 * chance_of_recall(@witnesses))
}

pub fn Spot.recall_odds(self) -> Int { percentage(chance_of_recall(@witnesses)) }

// No child is certain to remember, so a chance is never rounded up to 100.
fn percentage(chance: F64) -> Int { (100.0 * chance).round().to_int_clamped(0, 99) }

// The rule: a spot survives if its landmark is still there in the next generation, and some child
// who saw it struck remembers.
pub spec fn survives(walk: Walk, strike: Strike) -> Bool {
  stop = walk.stops[strike.stop]
  stop.landmark.since <= walk.generation + 1 < stop.landmark.until
    and (any child in walk.children {
      child.will_remember and (strike.with_buns or child.is_watching(stop.along))
    })
}

pub fn Walk.fate(self, strike: Strike) -> Fate {
  require 0 <= strike.stop < @stops.size
  claim (result == :remembered) == survives(self, strike)

  // The children are never blamed for a landmark that has gone.
  claim (result == :landmark_gone) == not @stops[strike.stop].landmark.stands_in(@generation + 1)

  spot = @spot(strike)
  if not spot.landmark.stands_in(@generation + 1) { return :landmark_gone }
  if spot.witnesses.any(child => child.will_remember) { :remembered } else { :forgotten }
}

// The rule: the next border joins exactly the surviving spots, in walking order.
pub spec fn surviving_spots(walk: Walk) -> [Point] {
  walk.strikes.filter(it => survives(walk, it)).map(it => walk.stops[it.stop].landmark.at)
}

pub fn Walk.next_border(self) -> List<Point> {
  claim result == surviving_spots(self)

  // The border never turns at a place that the player didn't strike, or whose landmark has gone.
  claim every corner in result {
    any strike in @strikes {
      @stops[strike.stop].landmark.at == corner
        and @stops[strike.stop].landmark.until > @generation + 1
    }
  }

  var corners = List<Point>()
  for strike in @strikes {
    if @fate(strike) == :remembered { corners.push(@stops[strike.stop].landmark.at) }
  }

  corners
}
