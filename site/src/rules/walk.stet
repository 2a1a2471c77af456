// One generation's walk: what can be struck on it, and what is remembered of that afterward.
import ./children { Child, chance_of_recall }
import ./geometry { Point }
import ./landmarks { Landmark }
import ./route

part walk/stops, walk/strikes, walk/fates, proofs/walk

pub const most_stones = 3

// `stones` are those that the vestry has set, on this walk or an earlier one.
pub type Walk {
  pub readonly generation: Int,
  pub readonly border: List<Point>,
  pub readonly stops: List<Stop>,
  pub readonly children: List<Child>,
  pub readonly strikes: List<Strike> = [],
  pub readonly stones: List<Landmark> = [],
}
  claim @strikes.size <= most_strikes
  claim @strikes.count(strike => strike.with_buns) <= most_buns
  claim every strike in @strikes { 0 <= strike.stop < @stops.size }
  // Stops are in walking order, and so are strikes, so no stop is struck twice.
  claim every i in 1..@stops.size { @stops[i - 1].along < @stops[i].along }
  claim every i in 1..@strikes.size { @strikes[i - 1].stop < @strikes[i].stop }
  claim every i, stop in @stops { stop.along >= earliest_for(@stops, i) }
  claim are_set_by(@stones, @generation)

// The rule: a game has three stones, no two are set on one walk, and each stands in 1840.
pub spec fn are_set_by(stones: [Landmark], generation: Int) -> Bool {
  stones.size <= 3
    and (every i in 1..stones.size { stones[i - 1].since < stones[i].since })
    and every stone in stones {
      stone.kind == :stone and stone.since <= generation and stone.until > 8
    }
}

pub fn Walk.new(
  generation: Int,
  take border: List<Point>,
  landmarks: [Landmark],
  take children: List<Child>,
  take stones: List<Landmark> = [],
) -> Walk {
  proved require are_set_by(stones, generation - 1)
  claim result.generation == generation and result.border == border and result.strikes.is_empty()
  claim result.children == children and result.stones == stones
  claim has_right_stops(result, landmarks)

  // A remembered spot can always be struck again, for as long as its landmark stands.
  claim every landmark in landmarks + stones {
    if landmark.stands_in(generation) and border.has(landmark.at) {
      any stop in result.stops { stop.landmark == landmark }
    }
  }

  in_order =
    landmarks.filter(it => it.kind == :stone) + stones + landmarks.filter(it => it.kind != :stone)
  prove stones.filter(it => it.since < generation) == stones
  stops = stops_among(generation, border, in_order)
  Walk { generation, border, stops, children, stones }
}

pub fn Walk.stones_left(self) -> Int { most_stones - @stones.size }

// The rule: a stone takes a strike, a game has three, and at most one can be set on a walk.
pub spec fn has_a_stone_to_set(walk: Walk) -> Bool {
  walk.strikes.size < 8
    and walk.stones.size < 3
    and every stone in walk.stones { stone.since != walk.generation }
}

pub fn Walk.can_set_stone(self) -> Bool {
  claim result == has_a_stone_to_set(self)

  @strikes_left() > 0 and @stones_left() > 0 and @stones.all(stone => stone.since < @generation)
}

// The rule: at a tie, a new stone comes after every other stone, and before everything else.
spec fn stone_comes_after(border: [Point], landmark: Landmark, at: Point) -> Bool {
  passed_at(border, landmark.at) < passed_at(border, at)
    or (passed_at(border, landmark.at) == passed_at(border, at) and landmark.kind == :stone)
}

pub spec fn is_after_last_strike(walk: Walk, at: Point) -> Bool {
  last = walk.strikes.last() else return true
  stone_comes_after(walk.border, walk.stops[last.stop].landmark, at)
}

// Whether a new stone that's passed this far round would come after a stop. That goes by where the
// stop is passed, and not by where it has been put off to.
fn Walk.is_beyond(self, stop: Int, along: Int) -> Bool {
  landmark = @stops[stop].landmark
  passed = passing(@border, landmark.at)
  along > passed or (along == passed and landmark.kind == :stone)
}

pub fn Walk.lies_ahead(self, at: Point) -> Bool {
  claim result == is_after_last_strike(self, at)

  last = @strikes.last() else return true
  @is_beyond(last.stop, passing(@border, at))
}

// A new stone goes in after the stops that it comes after, and those that follow may be put off.
pub spec fn has_added(before: Walk, after: Walk, stone: Landmark, position: Int) -> Bool {
  (border, stops) = (before.border, before.stops)
  after.generation == before.generation
    and after.border == border
    and after.stones == before.stones + [stone]
    and stone.since == before.generation
    and 0 <= position <= stops.size
    and after.stops.size == stops.size + 1
    and (position == 0 or stone_comes_after(border, stops[position - 1].landmark, stone.at))
    and (position == stops.size
      or not stone_comes_after(border, stops[position].landmark, stone.at))
    and (every i in 0..position { after.stops[i] == stops[i] })
    and after.stops[position].landmark == stone
    and after.stops[position].along
      == max(passed_at(border, stone.at), earliest_for(after.stops, position))
    and every i in position + 1..after.stops.size {
      after.stops[i].landmark == stops[i - 1].landmark
        and after.stops[i].along == max(stops[i - 1].along, earliest_for(after.stops, i))
    }
}

// Makes a new stone a stop, and returns its position. It isn't struck yet.
pub fn Walk.add_stone(edit self, take stone: Landmark) -> Int {
  proved require has_a_stone_to_set(self) and is_after_last_strike(self, stone.at)
  proved require stone.kind == :stone and stone.since == @generation and stone.until > 8
  claim identical(self, Walk { ..old self, stops: @stops, stones: old @stones + [stone] })
  claim has_added(old self, self, stone, result) and result >= old @first_open_stop()

  along = passing(@border, stone.at)
  var position = @first_open_stop()
  while position < @stops.size and @is_beyond(position, along) { position += 1 }
  @stops = spaced_out(@stops[..position] + [Stop { landmark: stone, along }] + @stops[position..])
  @stones.push(stone)
  position
}
