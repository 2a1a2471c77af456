// Which landmarks a walk stops at, in what order, and how far along.
part of walk

// How far from the border a landmark may stand, and still be struck.
const reach = 42.0

// Stops are kept this far apart, so that there's time to choose between two at one corner.
const stop_spacing = 24

// A landmark, and how far along the walk the procession comes to it.
pub data Stop { landmark: Landmark, along: Int }

// How far round a border comes closest to a landmark, to the nearest whole unit.
spec fn passed_at(border: [Point], at: Point) -> Int {
  route.closest_approach(border, at).along.round().to_int_clamped()
}

spec fn is_near(border: [Point], landmark: Landmark) -> Bool {
  route.closest_approach(border, landmark.at).gap <= 42.0
}

// Two that are passed at the same place, as at a corner, come in the order that they're listed. A
// save names stops by their positions, so any other order would change what old saves mean.
spec fn comes_before(border: [Point], landmarks: [Landmark], a: Landmark, b: Landmark) -> Bool {
  passed_at(border, a.at) < passed_at(border, b.at)
    or (passed_at(border, a.at) == passed_at(border, b.at) and appears_before(landmarks, a, b))
}

// The list that settles ties has the set stones after the land's own, and before everything else.
spec fn in_tie_order(landmarks: [Landmark], stones: [Landmark]) -> [Landmark] {
  landmarks.filter(it => it.kind == :stone) + stones + landmarks.filter(it => it.kind != :stone)
}

// The rule: a walk stops at exactly the standing landmarks within reach, each once, in the order
// that the border passes them. A stop is where it's passed, unless that's too soon after the last.
// A stone is a stop on the walk that sets it, even if it's out of reach.
pub spec fn has_right_stops(walk: Walk, landmarks: [Landmark]) -> Bool {
  has_the_wanted_stops(walk, landmarks)
    and has_stops_in_order(walk, landmarks)
    and has_stops_spaced(walk)
}

spec fn wanted_stops(walk: Walk, landmarks: [Landmark]) -> [Landmark] {
  older = in_tie_order(landmarks, walk.stones.filter(it => it.since < walk.generation))
  older.filter(it => it.stands_in(walk.generation) and is_near(walk.border, it))
    + walk.stones.filter(it => it.since == walk.generation)
}

spec fn has_the_wanted_stops(walk: Walk, landmarks: [Landmark]) -> Bool {
  is_permutation(walk.stops.map(stop => stop.landmark), wanted_stops(walk, landmarks))
}

spec fn has_stops_in_order(walk: Walk, landmarks: [Landmark]) -> Bool {
  (border, stops) = (walk.border, walk.stops)
  every j in 0..stops.size {
    every i in 0..j {
      comes_before(
        border,
        in_tie_order(landmarks, walk.stones),
        stops[i].landmark,
        stops[j].landmark,
      )
    }
  }
}

spec fn has_stops_spaced(walk: Walk) -> Bool {
  every i, stop in walk.stops {
    stop.along == max(passed_at(walk.border, stop.landmark.at), earliest_for(walk.stops, i))
  }
}

spec fn earliest_for(stops: [Stop], index: Int) -> Int {
  if index == 0 { 0 } else { stops[index - 1].along + 24 }
}

fn stops_among(generation: Int, border: [Point], landmarks: [Landmark]) -> List<Stop> {
  claim is_permutation(
    result.map(stop => stop.landmark),
    landmarks.filter(it => it.stands_in(generation) and is_near(border, it)),
  )
  claim every j in 0..result.size {
    every i in 0..j {
      comes_before(border, landmarks, result[i].landmark, result[j].landmark)
    }
  }

  claim every i, stop in result {
    stop.along == max(passed_at(border, stop.landmark.at), earliest_for(result, i))
  }

  claim every landmark in landmarks {
    if landmark.stands_in(generation) and border.has(landmark.at) {
      any stop in result { stop.landmark == landmark }
    }
  }

  spaced_out(within_reach(border, landmarks.filter(it => it.stands_in(generation))))
}

// How far round a border a place is passed, to the nearest whole unit.
pub fn passing(border: [Point], at: Point) -> Int {
  claim result == passed_at(border, at)

  route.closest_approach(border, at).along.round().to_int_clamped()
}

fn within_reach(border: [Point], landmarks: [Landmark]) -> List<Stop> {
  claim is_permutation(
    result.map(stop => stop.landmark),
    landmarks.filter(it => is_near(border, it)),
  )
  claim every stop in result { stop.along == passed_at(border, stop.landmark.at) }
  claim every j in 0..result.size {
    every i in 0..j {
      comes_before(border, landmarks, result[i].landmark, result[j].landmark)
    }
  }

  var stops = List<Stop>()
  for index, landmark in landmarks {
    invariant every stop in stops { landmarks[..index].has(stop.landmark) }
    invariant every j in 0..stops.size {
      every i in 0..j {
        appears_before(landmarks, stops[i].landmark, stops[j].landmark)
      }
    }

    approach = route.closest_approach(border, landmark.at)
    if approach.gap <= reach {
      stops.push(Stop { landmark, along: approach.along.round().to_int_clamped() })
    }
  }

  stops.sorted_by(stop => stop.along)
}

fn spaced_out(stops: [Stop]) -> List<Stop> {
  claim every i in 1..result.size { result[i - 1].along < result[i].along }
  claim result.map(stop => stop.landmark) == stops.map(stop => stop.landmark)
  claim every i, stop in result { stop.along == max(stops[i].along, earliest_for(result, i)) }

  var spaced = List<Stop>()
  for stop in stops {
    earliest = if spaced.last() is some(previous) { previous.along + stop_spacing } else { 0 }
    spaced.push(Stop { ..stop, along: max(stop.along, earliest) })
  }

  spaced
}
