import test_tabs { css }
import ../player { has_one, open_yarnbury, path_of, strike }
import ../rules/game { Move, replay }

test "the tiles cover what's behind the last strike, and what's ahead only along its edge" {
  set_time_limit(2m)
  land = Land(each(6, 60))
  later: List<Move> = [
    :strike(0, true), :strike(8, false), :strike(16, false), :strike(24, true), :pass_years,
  ]
  walk = replay(land, each([], later) + [Move.strike(each(0, 4, 12), false)]).walk
  tiles = tiles_behind(walk)
  for y in edge_margin..map_height - edge_margin by 11 {
    for x in edge_margin..map_width - edge_margin by 11 {
      if route.closest_approach(walk.border, Point { x, y }).gap > 120.0 { continue }
      is_shaded = tiles.any(it => it.x <= x < it.x + it.size and it.y <= y < it.y + it.size)
      expect [(0, 0), (-2, -2), (2, -2), (-2, 2), (2, 2)].any(((east, south)) => {
        walk.lies_ahead(Point { x: x + east, y: y + south }) != is_shaded
      })
    }
  }
}

test "the ground is shown only while choosing, by the rules' own measures" with test_tabs {
  tab = open_yarnbury()
  tab.click("Set a stone")
  expect has_one(tab, ".shade[mask='url(#barred)']") and path_of(tab, "#barred .behind") == ""
  expect path_of(tab, "#barred .band[stroke-width='240']") == path_of(tab, ".border")
  expect has_one(tab, "#barred .margin[stroke-width='68']")

  // These are Martlet Oak and Starveacre.
  for place in ["[cx='681'][cy='122']", "[cx='324'][cy='103']"] {
    expect has_one(tab, "#barred circle{place}[r='24']")
  }

  tab.click("Cancel")
  expect not has_one(tab, "#barred")
  strike(tab, 4)
  tab.click("Set a stone")
  expect path_of(tab, "#barred .behind").contains("M480,160h32v32H480Z")
}
