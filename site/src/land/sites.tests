fn history_of(kind: LandmarkKind, seed: Int) -> List<Landmark> {
  var rng = random.new(seed)
  site = Site { kind, at: Point { x: 100, y: 100 }, shift: Vector { x: 20.0 } }
  draw_history(edit rng, site, "Gospel", 0)
}

test "a stone stands for the whole two centuries" (seed: Int) {
  expect history_of(:stone, seed).map(it => (it.name, it.since, it.until))
    == [("Gospel Stone", 0, 9)]
}

test "a bend in the brook always has one ford, and each is somewhere new" (seed: Int) {
  fords = history_of(:ford, seed)
  for generation in 0..=8 { expect fords.count(ford => ford.stands_in(generation)) == 1 }
  for i in 1..fords.size { expect distance(fords[i - 1].at, fords[i].at) >= 20.0 }
}

test "a tree's place is empty for a generation after it dies" (seed: Int) {
  thorns = history_of(:thorn, seed)
  for thorn in thorns { expect not thorns.any(other => other.stands_in(thorn.until)) }
}

test "stones are common along the border, but seldom near its corners" {
  var on_border = 0, at_corners = 0
  for seed in 0..40 {
    var rng = random.new(seed), sites = List<Site>()
    shape = outline.draw_outline(edit rng)
    plant_border(edit rng, edit sites, shape)
    stones = sites.filter(site => site.kind == :stone)
    on_border += stones.size
    at_corners += stones.count(stone => shape.corners.any(it => distance(it, stone.at) < 45.0))
  }

  expect on_border > 40 * 5
  expect 0 < at_corners < on_border / 5
}
