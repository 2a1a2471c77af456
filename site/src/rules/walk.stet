// One generation's walk. Each of its subjects has a part of its own, in walk/.
import ../land/land { Land }
import ./children { Child, chance_of_recall }
import ./geometry { Point, map_height, map_width }
import ./landmarks { Landmark, last_generation, year_of }
import ./route

part walk/stops, walk/strikes, walk/stones, walk/fates, proofs/stones

// `stones` are those that the vestry has set, on this walk or an earlier one.
pub type Walk {
  pub readonly generation: Int,
  pub readonly border: List<Point>,
  pub readonly stops: List<Stop>,
  pub readonly children: List<Child>,
  pub readonly strikes: List<Strike> = [],
  pub readonly stones: List<Landmark> = [],
}
  claim @strikes.size <= most_strikes
  claim @strikes.count(strike => strike.with_buns) <= most_buns
  claim every strike in @strikes { 0 <= strike.stop < @stops.size }
  // Stops are in walking order, and so are strikes, so no stop is struck twice.
  claim every i in 1..@stops.size { @stops[i - 1].along < @stops[i].along }
  claim every i in 1..@strikes.size { @strikes[i - 1].stop < @strikes[i].stop }
  claim every i, stop in @stops { stop.along >= earliest_for(@stops, i) }
  claim are_set_by(@stones, @generation)

pub fn Walk.new(
  generation: Int,
  take border: List<Point>,
  landmarks: [Landmark],
  take children: List<Child>,
  take stones: List<Landmark> = [],
) -> Walk {
  proved require are_set_by(stones, generation - 1)
  claim result.generation == generation and result.border == border and result.strikes.is_empty()
  claim result.children == children and result.stones == stones
  claim has_right_stops(result, landmarks)

  // A remembered spot can always be struck again, for as long as its landmark stands.
  claim every landmark in landmarks + stones {
    if landmark.stands_in(generation) and border.has(landmark.at) {
      any stop in result.stops { stop.landmark == landmark }
    }
  }

  in_order =
    landmarks.filter(it => it.kind == :stone) + stones + landmarks.filter(it => it.kind != :stone)
  prove stones.filter(it => it.since < generation) == stones
  stops = stops_among(generation, border, in_order)
  Walk { generation, border, stops, children, stones }
}
