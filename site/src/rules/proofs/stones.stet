part of walk

// A new stone changes no two stops' order, and if it follows the later, it follows the earlier too.
proof fn new_stone_keeps_the_order(
  border: [Point],
  landmarks: [Landmark],
  stones: [Landmark],
  new: Landmark,
  a: Landmark,
  b: Landmark,
) {
  require comes_before(border, in_tie_order(landmarks, stones), a, b)
  require stones.all(it => it.kind == :stone)
  claim comes_before(border, in_tie_order(landmarks, stones + [new]), a, b)
  claim if stone_comes_after(border, b, new.at) { stone_comes_after(border, a, new.at) }
}

proof fn added_stone_is_wanted(
  before: Walk,
  after: Walk,
  stone: Landmark,
  position: Int,
  landmarks: [Landmark],
) {
  require has_added(before, after, stone, position) and has_the_wanted_stops(before, landmarks)
  claim has_the_wanted_stops(after, landmarks)

  prove wanted_stops(after, landmarks) == wanted_stops(before, landmarks) + [stone]

  spec was = before.stops.map(stop => stop.landmark)
  prove after.stops.map(stop => stop.landmark) == was[..position] + [stone] + was[position..]
}

proof fn stops_are_listed(walk: Walk, landmarks: [Landmark], index: Int) {
  require has_the_wanted_stops(walk, landmarks) and 0 <= index < walk.stops.size
  claim in_tie_order(landmarks, walk.stones).has(walk.stops[index].landmark)

  spec landmark = walk.stops[index].landmark
  prove walk.stops.map(stop => stop.landmark)[index] == landmark
}

proof fn added_stone_is_in_order(
  before: Walk,
  after: Walk,
  stone: Landmark,
  position: Int,
  landmarks: [Landmark],
  i: Int,
  j: Int,
) {
  require has_added(before, after, stone, position) and 0 <= i < j < after.stops.size
  require has_the_wanted_stops(before, landmarks) and has_stops_in_order(before, landmarks)
  claim comes_before(
    after.border,
    in_tie_order(landmarks, after.stones),
    after.stops[i].landmark,
    after.stops[j].landmark,
  )

  (border, stops, stones) = (before.border, before.stops, before.stones)
  if j == position {
    if i < position - 1 {
      new_stone_keeps_the_order(
        border,
        landmarks,
        stones,
        stone,
        stops[i].landmark,
        stops[position - 1].landmark,
      )
    }

    stops_are_listed(before, landmarks, i)
  } else if i == position {
    if j - 1 > position {
      new_stone_keeps_the_order(
        border,
        landmarks,
        stones,
        stone,
        stops[position].landmark,
        stops[j - 1].landmark,
      )
    }

    stops_are_listed(before, landmarks, j - 1)
  } else {
    (a, b) =
      (stops[if i < position { i } else { i - 1 }], stops[if j < position { j } else { j - 1 }])
    new_stone_keeps_the_order(border, landmarks, stones, stone, a.landmark, b.landmark)
  }
}

proof fn added_stone_is_spaced(before: Walk, after: Walk, stone: Landmark, position: Int) {
  require has_added(before, after, stone, position) and has_stops_spaced(before)
  claim has_stops_spaced(after)
}

// A walk with a stone added has the stops that the usual rules would give it.
pub proof fn added_stone_keeps_stops_right(
  before: Walk,
  after: Walk,
  stone: Landmark,
  position: Int,
  landmarks: [Landmark],
) {
  require has_added(before, after, stone, position)
  claim if has_right_stops(before, landmarks) { has_right_stops(after, landmarks) }

  if has_right_stops(before, landmarks) {
    added_stone_is_wanted(before, after, stone, position, landmarks)
    added_stone_is_spaced(before, after, stone, position)
    prove every j in 0..after.stops.size {
      every i in 0..j {
        comes_before(
          after.border,
          in_tie_order(landmarks, after.stones),
          after.stops[i].landmark,
          after.stops[j].landmark,
        )
      }
    } by {
      added_stone_is_in_order(before, after, stone, position, landmarks, i, j)
    }
  }
}
