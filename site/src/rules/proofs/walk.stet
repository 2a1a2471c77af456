part of walk

proof fn order_survives_insertion(
  front: [Landmark],
  back: [Landmark],
  new: Landmark,
  a: Landmark,
  b: Landmark,
) {
  require appears_before(front + back, a, b)
  claim appears_before(front + [new] + back, a, b)

  spec shorter = front + back
  spec longer = front + [new] + back
  prove every j in 0..shorter.size {
    every i in 0..j { appears_before(longer, shorter[i], shorter[j]) }
  } by {
    spec later_i = if i < front.size { i } else { i + 1 }
    spec later_j = if j < front.size { j } else { j + 1 }
    prove identical(longer[later_i], shorter[i]) and identical(longer[later_j], shorter[j])
  }
}

// A new stone is listed after every other stone and before everything else, and moves nothing.
proof fn new_stone_is_listed_in_its_place(
  landmarks: [Landmark],
  stones: [Landmark],
  new: Landmark,
  a: Landmark,
) {
  require listed(landmarks, stones).has(a) and stones.all(it => it.kind == :stone)
  claim if a.kind == :stone {
    appears_before(listed(landmarks, stones + [new]), a, new)
  } else {
    appears_before(listed(landmarks, stones + [new]), new, a)
  }

  spec front = landmarks.filter(it => it.kind == :stone) + stones
  spec back = landmarks.filter(it => it.kind != :stone)
  spec longer = listed(landmarks, stones + [new])
  prove longer == front + [new] + back
  prove identical(longer[front.size], new)
  prove if a.kind == :stone { front.has(a) } else { back.has(a) }
  prove every i, it in front { identical(longer[i], it) }
  prove every i, it in back { identical(longer[front.size + 1 + i], it) }
}

proof fn stones_are_listed_first(
  landmarks: [Landmark],
  stones: [Landmark],
  a: Landmark,
  b: Landmark,
) {
  require appears_before(listed(landmarks, stones), a, b) and stones.all(it => it.kind == :stone)
  claim b.kind != :stone or a.kind == :stone

  spec count = landmarks.filter(it => it.kind == :stone).size + stones.size
  prove every i, it in listed(landmarks, stones) { (it.kind == :stone) == (i < count) }
}

proof fn new_stone_keeps_the_order(
  border: [Point],
  landmarks: [Landmark],
  stones: [Landmark],
  new: Landmark,
  a: Landmark,
  b: Landmark,
) {
  require comes_before(border, listed(landmarks, stones), a, b)
  require stones.all(it => it.kind == :stone)
  claim comes_before(border, listed(landmarks, stones + [new]), a, b)
  claim if stone_comes_after(border, b, new.at) { stone_comes_after(border, a, new.at) }

  if passed_at(border, a.at) == passed_at(border, b.at) {
    spec front = landmarks.filter(it => it.kind == :stone) + stones
    spec back = landmarks.filter(it => it.kind != :stone)
    prove listed(landmarks, stones) == front + back
    prove listed(landmarks, stones + [new]) == front + [new] + back
    order_survives_insertion(front, back, new, a, b)
    stones_are_listed_first(landmarks, stones, a, b)
  }
}

proof fn added_stone_is_wanted(
  before: Walk,
  after: Walk,
  stone: Landmark,
  position: Int,
  landmarks: [Landmark],
) {
  require has_added(before, after, stone, position) and has_the_wanted_stops(before, landmarks)
  claim has_the_wanted_stops(after, landmarks)

  prove after.stones.filter(it => it.since < after.generation)
    == before.stones.filter(it => it.since < before.generation)
  prove wanted_stops(after, landmarks) == wanted_stops(before, landmarks) + [stone]

  spec was = before.stops.map(stop => stop.landmark)
  prove after.stops.map(stop => stop.landmark) == was[..position] + [stone] + was[position..]
  prove is_permutation(was[..position] + [stone] + was[position..], was + [stone])
}

proof fn stops_are_listed(walk: Walk, landmarks: [Landmark], index: Int) {
  require has_the_wanted_stops(walk, landmarks) and 0 <= index < walk.stops.size
  claim listed(landmarks, walk.stones).has(walk.stops[index].landmark)

  spec landmark = walk.stops[index].landmark
  prove walk.stops.map(stop => stop.landmark)[index] == landmark
  prove wanted_stops(walk, landmarks).has(landmark)
  prove landmarks.has(landmark) or walk.stones.has(landmark)
}

proof fn added_stone_is_in_order(
  before: Walk,
  after: Walk,
  stone: Landmark,
  position: Int,
  landmarks: [Landmark],
  i: Int,
  j: Int,
) {
  require has_added(before, after, stone, position) and 0 <= i < j < after.stops.size
  require has_the_wanted_stops(before, landmarks) and has_stops_in_order(before, landmarks)
  claim comes_before(
    after.border,
    listed(landmarks, after.stones),
    after.stops[i].landmark,
    after.stops[j].landmark,
  )

  (border, stops, stones) = (before.border, before.stops, before.stones)
  if j == position {
    if i < position - 1 {
      new_stone_keeps_the_order(
        border,
        landmarks,
        stones,
        stone,
        stops[i].landmark,
        stops[position - 1].landmark,
      )
    }

    stops_are_listed(before, landmarks, i)
    new_stone_is_listed_in_its_place(landmarks, stones, stone, stops[i].landmark)
  } else if i == position {
    if j - 1 > position {
      new_stone_keeps_the_order(
        border,
        landmarks,
        stones,
        stone,
        stops[position].landmark,
        stops[j - 1].landmark,
      )
    }

    stops_are_listed(before, landmarks, j - 1)
    new_stone_is_listed_in_its_place(landmarks, stones, stone, stops[j - 1].landmark)
  } else {
    (a, b) =
      (stops[if i < position { i } else { i - 1 }], stops[if j < position { j } else { j - 1 }])
    new_stone_keeps_the_order(border, landmarks, stones, stone, a.landmark, b.landmark)
  }
}

proof fn added_stone_is_spaced(before: Walk, after: Walk, stone: Landmark, position: Int) {
  require has_added(before, after, stone, position) and has_stops_spaced(before)
  claim has_stops_spaced(after)
}

// A walk with a stone added has the stops that the usual rules would give it.
pub proof fn added_stone_keeps_stops_right(
  before: Walk,
  after: Walk,
  stone: Landmark,
  position: Int,
  landmarks: [Landmark],
) {
  require has_added(before, after, stone, position)
  claim if has_right_stops(before, landmarks) { has_right_stops(after, landmarks) }

  if has_right_stops(before, landmarks) {
    added_stone_is_wanted(before, after, stone, position, landmarks)
    added_stone_is_spaced(before, after, stone, position)
    prove every j in 0..after.stops.size {
      every i in 0..j {
        comes_before(
          after.border,
          listed(landmarks, after.stones),
          after.stops[i].landmark,
          after.stops[j].landmark,
        )
      }
    } by {
      added_stone_is_in_order(before, after, stone, position, landmarks, i, j)
    }
  }
}
