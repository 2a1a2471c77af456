import ../rules/walk { Walk }

test "a number always gives the same land, and the next number gives another" {
  expect Land(7) == Land(7)
  expect Land(7).ancient_border != Land(8).ancient_border
}

test "every parish has forty holdings with different names, on both sides of its border" {
  land = Land(each(1..=25))
  expect land.holdings.map(holding => holding.number) == List.filled_by(40, index => index + 1)
  expect Set.of(land.holdings.map(holding => holding.name)).size == 40
  expect Set.of(land.parish_names).size == 5
  expect 15 <= land.holdings.count(it => geometry.encloses(land.ancient_border, it.at)) <= 35
}

test "the first walk passes far more landmarks than can be struck" {
  land = Land(each(1..=25))
  expect Walk(0, land.ancient_border, land.landmarks, []).stops.size >= 24
  expect Set.of(land.landmarks.map(landmark => landmark.id)).size == land.landmarks.size
}

test "the brook shifts, but always runs from one edge of the map to another" {
  land = Land(each(1..=10))
  for generation in 0..=8 {
    course = land.brook(generation)
    expect course.size == land.brook(0).size
    expect not sites.is_on_map(course[0]) and not sites.is_on_map(course[course.size - 1])
  }

  expect land.brook(0) != land.brook(8)
}

test "any parish that an address can name has room for forty holdings" (number: u32) {
  set_time_limit(2m)
  expect Land(1 + number % 999_999).holdings.size == holding_count
}

// This order settles which of two landmarks at one corner comes first on a walk.
test "landmarks are listed with the longer-lasting kinds first" {
  kinds = Land(each(1..=10)).landmarks.map(landmark => landmark.kind)
  expect kinds == kinds.sorted_by(kind => -kind.odds)
}
