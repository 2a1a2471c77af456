// The forecast, on the page in parish 6.
import test_tabs { BrowserTab, css }
import ../player {
  at, has_one, hold_stone, marker_named, next_walk, objections, open_after, open_yarnbury, path_of,
  steer_to, strike_named, walk_home, yarnbury_land,
}

with test_tabs

// The figure, and how many holdings are marked.
fn forecast(tab: BrowserTab) -> (Text, Int) {
  (tab.texts(css(".forecast b")).join(""), tab.count(css(".stake")))
}

fn marked(tab: BrowserTab) -> List<Text> {
  holdings = yarnbury_land().holdings.filter(it => has_one(tab, ".stake{at(it.at.x, it.at.y)}"))
  holdings.map(it => it.name).sorted()
}

test "the border before the first strike isn't counted on" {
  set_time_limit(2m)
  tab = open_yarnbury()
  lost: List<Text> = [
    "Goose Leys", "Ivy Cottage", "Rose Cottage", "The Bee House", "The Hayward's", "The Malt House",
    "The Old Forge",
  ]
  tab.click(marker_named("Grey Stone"))
  expect marked(tab) == lost
  tab.click("Back")
  for name in ["Grey Stone", "Palmer's Stone", "Badger Elm", "Grey Elm", "Tinker's Elm"] {
    strike_named(tab, name)
    expect forecast(tab) == ("33 of 40", 7) and marked(tab) == lost
    expect path_of(tab, ".closing") == "M229,154L890,376"
  }

  walk_home(tab)
  expect forecast(tab) == ("33 of 40", 7) and marked(tab) == lost
  expect path_of(tab, ".pencil") == "M890,376L543,724L133,509L79,355L229,154Z"
  expect not has_one(tab, ".closing")
}

test "with the eighth strike in hand, the border ahead isn't counted on" {
  set_time_limit(2m)
  tab = open_after(List.filled_by(7, stop => :strike(stop, false)))
  expect forecast(tab) == ("40 of 40", 0)
  tab.click(marker_named("Palmer's Stone"))
  expect forecast(tab) == ("25 of 40", 15) and path_of(tab, ".closing") == "M543,724L283,136"
  tab.click(marker_named("Lover's Elm"))
  expect forecast(tab) == ("17 of 40", 23)
  for button in ["Strike", "Take back"] {
    tab.click(button)
    expect forecast(tab) == ("17 of 40", 23)
  }
}

test "the line follows the border to where that passes the last stop" {
  set_time_limit(2m)
  tab = open_yarnbury()
  steps = [("Weeping Thorn", 40), ("Martlet Oak", 38), ("Grey Stone", 38), ("Grey Elm", 22)]
  for (name, count) in steps {
    strike_named(tab, name)
    expect forecast(tab).0 == "{count} of 40"
  }

  next_walk(tab)
  strike_named(tab, "Weeping Thorn")
  expect forecast(tab) == ("22 of 40", 0)
  tab.click("Take back")
  strike_named(tab, "Grey Stone")
  expect forecast(tab) == ("16 of 40", 10) and path_of(tab, ".closing") == "M249,172L890,376"
}

test "a stone that takes the eighth strike gives the forecast that was shown for it" {
  set_time_limit(2m)
  tab = open_after(List.filled_by(7, stop => :strike(stop, false)))
  hold_stone(tab, 900, 440)
  shown = forecast(tab)
  tab.click("Strike")
  expect tab.is_visible("The walk is done") and forecast(tab) == shown
}

test "a held stone counts wherever it could be set, even as the last stop, and not otherwise" {
  set_time_limit(2m)
  tab = open_yarnbury()
  for name in ["Weeping Thorn", "Martlet Oak", "Grey Stone", "Grey Elm"] { strike_named(tab, name) }

  // Here it would put off Tinker's Elm, which is the last stop.
  hold_stone(tab, 195, 150)
  expect forecast(tab) == ("21 of 40", 19) and path_of(tab, ".closing") == "M229,154L283,136"
  steer_to(tab, 240, 80)
  expect forecast(tab) == ("20 of 40", 20) and path_of(tab, ".closing") == "M240,80L283,136"
  steer_to(tab, 700, 60)
  expect objections(tab) == ["That's behind the last strike."] and forecast(tab) == ("", 18)
  tab.click("Cancel")
  expect forecast(tab) == ("22 of 40", 18)
}

test "with no spot at all, nothing is pencilled or marked" {
  tab = open_yarnbury()
  expect path_of(tab, ".pencil") == "" and not has_one(tab, ".closing")
  expect tab.count(css(".stake")) == 0
}

test "the closing stretch doesn't keep the pointer from a holding that it crosses" {
  set_time_limit(2m)
  tab = open_after([:strike(8, false)])

  // The stretch runs from 229,154 to 890,376. It crosses a field here, and these steps span a dash
  // and a gap.
  for step in 0..5 {
    x = 372.0 + 3.0 * F64(step)
    tab.point_at(css(".map:not(.overlay)"), x, 154.0 + (x - 229.0) * 222.0 / 661.0)
    expect has_one(tab, ".holding:hover")
  }
}
