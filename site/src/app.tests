import test_tabs { becomes_true, css, open_tab, wait }
import ./map/paths
import ./player { marker, open_yarnbury, path_of, strike, watching, yarnbury_land }

with test_tabs

test "the map shows the ancient border, and every holding in its own parish" {
  tab = open_yarnbury()
  expect path_of(tab, ".border") == paths.ring(yarnbury_land().ancient_border)
  expect tab.count(css(".holding")) == 40
  expect tab.count(css(".holding.in-home")) == 27
  expect tab.count(css(".holding.astray")) == 0
}

test "the procession waits to set out, walks by itself, and halts when it's told" {
  tab = open_yarnbury()
  start = tab.attribute(css(".beadle"), "transform")
  wait(2s)
  expect tab.attribute(css(".beadle"), "transform") == start
  tab.click("Set out")
  expect becomes_true(10s, () => tab.is_visible("Crooked Thorn"))
  tab.click("Halt")
  wait(10s)
  expect tab.is_visible("Crooked Thorn")
  tab.press("h")
  expect becomes_true(3s, () => tab.is_visible("Hangman's Stone"))
}

test "a landmark's card says who is watching, and how its odds come about" {
  tab = open_yarnbury()
  tab.click(marker(9))
  expect tab.texts(css(".leaf h2")) == ["Martlet Elm"]
  expect watching(tab) == ["Hob", "Caleb"]
  expect tab.texts(css(".children .chance")) == ["away", "80%", "away", "away", "40%"]
  expect tab.count(css(".follower.away")) == 3 and tab.count(css(".onlooker.strayed")) == 3

  // Both forget with a chance of 0.2 × 0.6.
  expect tab.texts(css(".sum dd")) == ["78%", "88%", "69%"]
  expect tab.texts(css(".in-hand .odds")) == ["69"]
  expect tab.texts(css(".offer")) == ["69%", "78%"]
}

test "buns bring every child back, and there are only two" {
  tab = open_yarnbury()
  strike(tab, 4, with_buns: true)
  tab.click(marker(16))
  expect tab.texts(css(".sum dd")) == ["100%", "0%", "0%"]
  tab.press("b")
  expect tab.texts(css(".sum dd")) == ["100%", "99%", "99%"]
  expect tab.count(css(".away, .strayed")) == 0 and tab.count(css(".scene .bun")) == 5
  tab.click("Next")
  expect tab.is_disabled("With buns") and tab.is_enabled("Strike")
  tab.press("b")
  expect tab.is_visible("6 strikes left")
}

test "a second press on a landmark strikes it, and a third does nothing" {
  tab = open_yarnbury()
  tab.click(marker(4))
  expect tab.is_visible("8 strikes left") and tab.count(css(".thwack")) == 0
  tab.click(marker(4))
  tab.click(marker(4))
  tab.press("space")
  expect tab.is_visible("7 strikes left")
  expect tab.texts(css(".struck .order")) == ["1"] and tab.count(css(".thwack")) == 1
}

test "the procession can double back, but not past a strike" {
  tab = open_yarnbury()
  strike(tab, 4)
  tab.press("right")
  tab.press("right")
  tab.press("left")
  expect tab.texts(css(".leaf h2")) == ["Monk's Stone"] and tab.is_disabled("Back")
  tab.click(marker(1))
  tab.press("left")
  expect tab.texts(css(".leaf h2")) == ["Monk's Stone"]
}

test "the pencil joins the strikes to the landmark in hand, and marks what it would cut off" {
  tab = open_yarnbury()
  strike(tab, 0)
  tab.click(marker(6))
  expect path_of(tab, ".pencil") == "M283,136L854,261"

  // The Malt House and Rose Cottage are north of that line. Goose Leys, at 563,198, is just south.
  expect tab.count(css(".stake")) == 2 and tab.texts(css(".forecast b")) == ["38 of 40"]
  for place in ["628 189", "695 188"] {
    expect tab.count(css(".stake:not(.returning)[transform='translate({place})']")) == 1
  }
}

test "sound is on at first, and stays off after a reload" {
  set_time_limit(2m)
  tab = open_tab("/")
  strike(tab, 0)
  expect tab.is_visible("7 strikes left")
  tab.click("Turn sound off")
  tab.reload()
  expect tab.is_visible("Turn sound on")
}

test "there's a warning before a first strike near the end of the walk" {
  tab = open_yarnbury()
  tab.click(marker(2))
  expect tab.count(css(".warning-text")) == 0
  tab.click(marker(29))
  expect tab.has_text(css(".warning-text"), "gives up the 29 landmarks before it")
}

test "the help gives each landmark's odds, and takes no strikes while it's open" {
  tab = open_yarnbury()
  tab.click("Set out")
  tab.click("How to play")
  expect tab.texts(css(".help .lifespans b")) == ["100%", "88%", "78%", "68%", "60%"]
  tab.press("b")
  tab.press("escape")
  expect tab.is_visible("8 strikes left") and tab.is_visible("Walk on")
}

test "on a phone, the map and the buttons are on the screen together, and a tap strikes" {
  set_time_limit(2m)
  tab = open_yarnbury()
  tab.resize(390, 700)
  tab.tap(marker(9))
  tab.tap(marker(9))
  expect tab.is_visible("7 strikes left")
  (sheet, buttons) = (tab.bounding_box(css(".sheet")), tab.bounding_box(css(".book footer")))
  expect not sheet.overlaps(buttons) and buttons.y + buttons.height <= 700.5
  expect not tab.overflows_horizontally(css("html"))
}

test "no run of random presses breaks the page" {
  set_time_limit(12m)
  open_yarnbury().run_random_steps(60)
}

test "each neighbour's colour is washed over its own corner of the map" {
  tab = open_yarnbury()
  (parish, half, edge) = each(
    ("north_west", "north", 0),
    ("north_east", "north", 1000),
    ("south_east", "south", 1000),
    ("south_west", "south", 0),
  )
  expect tab.attribute(css(".wash.in-{parish}"), "clip-path") == "url(#{half})"
  expect path_of(tab, ".wash.in-{parish}").ends_with("H{edge}V0Z")
}
