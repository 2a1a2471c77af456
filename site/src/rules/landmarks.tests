test "the walks span two centuries" {
  expect (year_of(0), year_of(last_generation)) == (1640, 1840)
}

test "each kind of landmark lasts as often as the player is told" {
  kind = each(LandmarkKind.all)
  var rng = random.new(1)
  untils = List.filled_by(4000, _ => draw_until(edit rng, kind, 0))
  (once, twice) = (untils.count(until => until > 1), untils.count(until => until > 2))
  expect (once * 100 / untils.size - kind.odds).abs() <= 3
  expect (twice * 100 / once - kind.odds).abs() <= 3
}
