import test_tabs { BrowserTab, css, role, wait }
import ../map/paths
import ../play/old_saves { open_saved, pudton_game }
import ../player { open_yarnbury, path_of, play, yarnbury_land }
import ../rules/game { replay }
import ../rules/geometry { Point, encloses }
import ../rules/players { careful_strikes, careless_strikes, play_out }

with test_tabs

// The corners of the border that the map is showing.
fn drawn_border(tab: BrowserTab) -> List<Point> {
  path_of(tab, ".border").replace("M", "").replace("Z", "").split('L').list().map(pair => {
    (x, y) = pair.cut(',')
    Point { x: x.to_int() else panic("no x"), y: y?.to_int() else panic("no y") }
  })
}

test "the final map and its list agree with the borders that were drawn on the way" {
  set_time_limit(12m)
  (tab, land) = (open_yarnbury(), yarnbury_land())

  // A careless first walk leaves the later ones something to win back.
  moves = play_out(land, walk => {
    if walk.generation == 0 { careless_strikes(walk) } else { careful_strikes(land, walk) }
  })

  play(tab, moves)
  expect tab.texts(css(".cartouche")) == ["1840"]
  expect drawn_border(tab) == replay(land, moves).walk.border

  var moved = Set<Int>(), astray = List<Int>(), tallies = List<Text>()
  for generation in 0..=8 {
    tab.click("Show {1640 + 25 * generation}")
    border = drawn_border(tab)
    astray = land.holdings
      .filter(it => encloses(border, it.at) != encloses(land.ancient_border, it.at))
      .map(it => it.number)
    expect tab.count(css(".holding.astray")) == astray.size
    expect path_of(tab, ".changed-hands") == paths.ring(land.ancient_border) + paths.ring(border)
    tallies.push("{40 - astray.size}")
    for number in astray { moved.add(number) }
  }

  expect 0 < astray.size < moved.size
  expect tab.texts(css(".timeline b")) == tallies
  expect tab.texts(css(".summary")) == [
    "{40 - astray.size} of 40 holdings are in the parish that they began in, counting {moved.size - astray.size} that strayed and came back.",
  ]
  for place in ["svg", "table"] {
    expect tab.count(css("{place} .tag")) == moved.size
    expect tab.texts(css("{place} .tag:not(.returned)")) == astray.map(number => "{number}")
  }
}

test "each line of the list has the holding, its story, and the parish that it ended in" {
  set_time_limit(4m)
  tab = open_saved(pudton_game)
  expect tab.texts(css(".leaf h3, .leaf h2")) == ["The tithe map of 1840", "A stranger to itself"]
  lines = [
    (0, "1", "Pudding Bag", "A field of Nether Pudton: left 1765.", "Cranwick", "north_west"),
    (
      11,
      "21",
      "Pease Close",
      "A field of Hollinstow: left 1665, back 1740, left 1765, back 1790, left 1815.",
      "Nether Pudton",
      "home",
    ),
    (
      15,
      "28",
      "St Anne's Well",
      "A well of Nether Pudton: left 1765, back 1815.",
      "Nether Pudton",
      "home",
    ),
    (18, "35", "The Hayward's", "A cottage of Nether Pudton: left 1790.", "Marley", "south_west"),
  ]

  // The list is of 1840, whichever year the map shows.
  tab.click("Show 1690")
  for (row, number, name, story, now_in, parish) in lines {
    expect tab.texts(css("table .tag"))[row] == number and tab.texts(css("table b"))[row] == name
    expect tab.texts(css("table small"))[row] == story
    expect tab.texts(css("table .now-in"))[row] == now_in
    expect tab.texts(css("table .in-{parish}")).has(now_in)
  }

  expect tab.texts(css(".summary b")) == ["20 of 40"]
}

fn after_losing_the_parish() -> BrowserTab {
  tab = open_yarnbury()
  play(tab, [:strike(0, false), :strike(4, false), :strike(6, false), :pass_years])
  tab
}

test "a parish with two remembered spots is shared out among its neighbours" {
  set_time_limit(4m)
  tab = after_losing_the_parish()
  expect tab.texts(css(".leaf h2")) == ["Swallowed by its neighbours"]
  expect tab.texts(css(".summary")) == [
    "13 of 40 holdings are in the parish that they began in. King's Yarnbury was last walked in 1640.",
  ]
  expect tab.count(css(".holding.in-home")) == 0 and tab.count(css("svg .tag")) == 27
  expect tab.texts(css("table .now-in"))[..3] == ["Wyverwick", "Wyverwick", "Wyverwick"]
  expect tab.texts(css("table small"))[1] == "A field of King's Yarnbury: left 1665."
}

test "the two centuries can be watched, until a year is picked" {
  set_time_limit(4m)
  tab = after_losing_the_parish()
  tab.click("Watch 200 years")
  expect tab.texts(css(".cartouche")) == ["1640"]
  expect path_of(tab, ".border") == paths.ring(yarnbury_land().ancient_border)
  wait(1s)
  expect tab.texts(css(".cartouche")) == ["1665"]
  tab.click("Show 1790")
  wait(5s)
  expect tab.texts(css(".cartouche")) == ["1790"]
}

test "trying again starts from the ancient border, and ends at 1840 again" {
  set_time_limit(4m)
  tab = after_losing_the_parish()
  tab.click("Watch 200 years")
  tab.click("Try again")
  tab.click("Start again")
  expect tab.is_visible("Rogation week, 1640") and tab.texts(css(".timeline b")) == ["40"]
  play(tab, [:strike(0, false), :pass_years])
  expect tab.texts(css(".cartouche")) == ["1840"]
}

test "trying again asks first, and a no keeps the finished game" {
  set_time_limit(4m)
  tab = open_saved(pudton_game)
  tab.click("Try again")
  expect tab.stored(:local, "bounds") == pudton_game.save
    and tab.stored(:local, "bounds/60") is none
  expect tab.has_text(role(:dialog), "Start Nether Pudton again?")
  tab.click("Cancel")
  expect tab.stored(:local, "bounds") == pudton_game.save
    and tab.stored(:local, "bounds/60") is none
  expect tab.texts(css(".cartouche")) == ["1840"]
}
