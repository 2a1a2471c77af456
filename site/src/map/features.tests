import test_tabs { BrowserTab, css, role, wait }
import ../land/land { Land }
import ../play/old_saves { open_saved, pudton_game }
import ../player {
  after_a_mixed_walk, any_holding, at, has_one, open_yarnbury, path_of, tab_to, yarnbury_land,
}

with test_tabs

test "every holding is drawn at its own place, as what it is" {
  tab = open_yarnbury()
  for holding in yarnbury_land().holdings {
    // Only a cottage has a wall, only a well has a pool, and only a field is tilled.
    drawn = ".holding[data-tip^=\"{holding.name}, a {holding.kind.name} in \"]"
    place = at(holding.at.x, holding.at.y)
    expect has_one(tab, "{drawn} {place}")
    expect has_one(tab, "{drawn} .wall") == (holding.kind == :cottage)
    expect has_one(tab, "{drawn} .pool") == (holding.kind == :well)
    expect has_one(tab, "{drawn} .tilth") == (holding.kind == :field)
  }
}

test "a holding has the colour and the name of the parish that it's in now, and a ring if it moved" {
  tab = after_a_mixed_walk()
  holdings = [
    ("Starveacre, a field in Wyverwick", "north_west", false),
    ("Crab Cottage, a cottage in King's Yarnbury", "home", false),
    ("Cress Well, a well in King's Yarnbury", "home", true),
    ("Wren Cottage, a cottage in Hartworth", "south_east", true),
    ("Pin Well, a well in Emberfield", "south_west", true),
  ]
  for (tip, parish, has_moved) in holdings {
    drawn = ".holding.in-{parish}[data-tip=\"{tip}\"]"
    expect has_one(tab, drawn) and has_one(tab, "{drawn}.astray .ring") == has_moved
  }

  expect tab.count(css(".holding .ring")) == 16
}

test "a field is drawn a fifth of the way in from its own plot's hedges" {
  // The plot's corners are 142,466, 205,451, 216,530 and 138,520, and its middle is 175,491.
  expect path_of(open_yarnbury(), "[data-tip^='Pease Close'] .tilth")
    == "M148,471L199,459L207,522L145,514Z"
}

test "the scenery is what stands in that year, and a stump for each tree that has just died" {
  tab = after_a_mixed_walk()
  tab.click("Gather the children")
  var drawn = 0
  for landmark in yarnbury_land().landmarks.filter(it => it.kind != :ford) {
    (x, y) = (landmark.at.x, landmark.at.y)
    if landmark.until == 1 {
      expect has_one(tab, ".scenery {at(x, y)} .wood")
      drawn += 1
    } else if landmark.since <= 1 < landmark.until and not has_one(tab, ".stop{at(x, y)}") {
      expect has_one(tab, ".scenery [transform^='translate({x} {y})'] .{landmark.kind.name}")
      drawn += 1
    }
  }

  expect tab.count(css(".scenery .symbol")) == drawn
}

test "the keyboard can find out a holding's name and parish, as the pointer can" {
  set_time_limit(2m)
  tab = open_yarnbury()
  tab_to(tab, any_holding())
  wait(1s)
  expect tab.texts(role(:tooltip)) == [tab.attribute(css(".holding:focus"), "data-tip") else ""]
}

test "on each of the three maps, the keyboard reaches every holding, and Tab then goes past them" {
  set_time_limit(4m)
  (tab, land) = match each("walk", "reckoning", "tithe map") {
    "walk" => (open_yarnbury(), yarnbury_land())
    "reckoning" => (after_a_mixed_walk(), yarnbury_land())
    else => (open_saved(pudton_game), Land(pudton_game.parish))
  }

  tab_to(tab, any_holding())
  for holding in land.holdings {
    expect has_one(tab, ".holding:focus[data-tip^=\"{holding.name}, a \"]")
    tab.press("down")
  }

  expect has_one(tab, ".holding:focus[data-tip^=\"{land.holdings[0].name}, a \"]")
  tab.press("up")
  expect has_one(tab, ".holding:focus[data-tip^=\"{land.holdings[39].name}, a \"]")
  tab.press("shift+tab")
  expect not has_one(tab, ".holding:focus")
}
