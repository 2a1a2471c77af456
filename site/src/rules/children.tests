fn child(prospect: Prospect, strayings: List<Straying> = []) -> Child {
  Child { name: "Kit", prospect, will_remember: true, strayings }
}

test "a child is doing something else exactly when not watching" (
  strayings: List<Straying>,
  along: Int,
) {
  kit = child(:farm, strayings: strayings)
  expect kit.is_watching(along) == (kit.pastime_at(along) is none)
}

test "each witness makes a spot likelier to be recalled" {
  expect chance_of_recall([]) == 0.0
  expect chance_of_recall([child(:rover)]).is_near(0.4, 1e-9)
  expect chance_of_recall([child(:rover), child(:dairy)]).is_near(0.82, 1e-9)
}

test "children remember as often as the player is told" {
  var rng = random.new(1)
  children = List.filled_by(2000, _ => draw_children(edit rng, 0)).flat_map(party => party)
  for prospect in Prospect.all {
    remembering = children.count(child => child.prospect == prospect and child.will_remember)
    expect (remembering / 20 - prospect.odds).abs() <= 3
  }
}

test "five children with different names set out together" (seed: Int) {
  var rng = random.new(seed)
  children = draw_children(edit rng, 2000)
  expect Set.of(children.map(child => child.name)).size == 5
  expect children.all(child => child.is_watching(0))
}
