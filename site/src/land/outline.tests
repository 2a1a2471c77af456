import ../rules/geometry { encloses }

fn side_of(from: Point, to: Point, point: Point) -> Int {
  ((to.x - from.x) * (point.y - from.y) - (to.y - from.y) * (point.x - from.x)).clamp(-1, 1)
}

fn crosses_itself(border: [Point]) -> Bool {
  for i, a in border {
    b = border[(i + 1) % border.size]
    for j in 0..i {
      (c, d) = (border[j], border[j + 1])
      if side_of(a, b, c) * side_of(a, b, d) < 0 and side_of(c, d, a) * side_of(c, d, b) < 0 {
        return true
      }
    }
  }

  false
}

test "a border goes once round the middle of the map, and keeps clear of its edges" (seed: Int) {
  var rng = random.new(seed)
  border = draw_outline(edit rng).border
  expect encloses(border, middle.rounded())
  expect not crosses_itself(border)
  expect border.all(point => 25 < point.x < map_width - 25 and 25 < point.y < map_height - 25)
}

test "the waves on two sides of a sharp corner don't cross" {
  var rng = random.new(1573638)
  expect not crosses_itself(draw_outline(edit rng).border)
}
