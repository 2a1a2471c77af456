import test_tabs { BrowserTab, css }
import ../play/old_saves { open_in_year, pudton_game }
import ../player {
  after_a_mixed_walk, at, has_one, marker, marker_named, open_yarnbury, path_of, press_on,
  press_pointer, strike,
}

with test_tabs

test "each stop is drawn at its landmark, with its name, its kind and its odds" {
  tab = open_yarnbury()
  expect tab.count(css(".stop")) == 30

  // player.tests says who is watching. Hob's odds are 80, and Caleb's are 40.
  stops = [
    (0, at(283, 136), "Weeping Thorn", "thorn", "68", "fair"),
    (4, at(681, 122), "Martlet Oak", "oak", "35", "poor"),
    (6, at(854, 261), "Bishop's Ford", "ford", "60", "fair"),
    (8, at(890, 376), "Grey Stone", "stone", "88", "good"),
    (21, at(133, 509), "Badger Elm", "elm", "0", "poor"),
  ]
  for (index, place, name, kind, odds, colour) in stops {
    drawn = ".stop[data-stop='{index}']{place}[data-tip=\"{name}\"]"
    expect has_one(tab, "{drawn} .symbol.{kind}")
    expect tab.texts(css("{drawn} .odds.{colour}")) == [odds]
  }
}

test rating {
  49 => "poor"
  50 => "fair"
  74 => "fair"
  75 => "good"
}

test "strikes are numbered in their order, and only the stops beyond the last show odds" {
  tab = open_yarnbury()
  strike(tab, 4)
  strike(tab, 9)
  tab.click(marker(20))
  expect tab.texts(css(".struck[data-stop='4'] .order")) == ["1"]
  expect tab.texts(css(".struck[data-stop='9'] .order")) == ["2"]
  expect tab.count(css(".struck")) == 2
  expect tab.count(css(".stop.open")) == 20 and tab.count(css(".stop .odds")) == 20
  expect tab.attribute(css(".stop.in-hand"), "data-stop") == "20"
}

test "the arrows point the way that the walk goes, and the flag is just before its start" {
  tab = after_a_mixed_walk()
  tab.click("Gather the children")

  // The legs are 398, 329, 769 and 402 long. The first goes from 283,136 to 681,122, which is two
  // degrees north of east, and the third from 890,376 to 133,509, which is ten south of west.
  expect tab.count(css(".arrow")) == 11
  expect has_one(tab, ".arrow[transform^='translate(367.9,133.0) rotate(-2.0']")
  expect has_one(tab, ".arrow[transform^='translate(685.3,412.0) rotate(170.0']")
  expect tab.attribute(css(".pennant"), "transform") == "translate(277.0,150.8)"
}

test "in parish 6, the flag is clear of the cottage by the start, and is drawn under the holdings" {
  tab = open_yarnbury()
  tab.resize(each(390, 1280), 800)

  // The cottage is 26 to 46 above the flag's foot, and reaches 4 to the east of it.
  expect path_of(tab, ".pennant") == "M0 0L25.0,-62.0 0.0,-54.6 19.0,-47.2"
  expect tab.count(css("g:has(> .pennant) ~ .holding")) == 40
}

test "a holding that would go astray has a warning mark" {
  tab = open_yarnbury()
  strike(tab, 0)
  tab.click(marker(6))
  expect path_of(tab, ".stake{at(628, 189)} .mark") == "M15-19.5v5M15-11v.1"
}

test "a holding that would come back has a tick" {
  tab = after_a_mixed_walk()
  tab.click("Gather the children")
  strike(tab, 0)
  tab.click(marker_named("Drover's Ford"))
  expect path_of(tab, ".stake{at(443, 143)} .mark") == "M11-15l3 3 5-6"
}

test "on a phone, a press on one landmark's number doesn't strike the landmark below it" {
  set_time_limit(2m)
  tab = open_yarnbury()
  tab.resize(390, 700)
  tab.click(marker(7))
  press_on(tab, 6, ".odds")
  expect tab.is_visible("8 strikes left") and tab.texts(css(".leaf h2")) == ["Bishop's Ford"]
}

// On the second of these walks, some trees and fords have shifted toward each other.
fn open_either_walk(is_first: Bool) -> BrowserTab {
  if is_first { open_yarnbury() } else { open_in_year(pudton_game, 1740) }
}

test "a press on any landmark's number goes to that landmark, on a phone or a desktop" {
  set_time_limit(4m)
  tab = open_either_walk(each(true, false))
  tab.resize(each(390, 1280), 700)
  for stop in 0..tab.count(css(".stop")) {
    press_on(tab, stop, ".odds")
    expect tab.attribute(css(".stop.in-hand"), "data-stop") == "{stop}"
  }
}

test "on a phone, the odds are at least 11 pixels high, and no two overlap" {
  set_time_limit(2m)
  tab = open_either_walk(each(true, false))
  tab.resize(390, 800)
  boxes = tab.bounding_boxes(css(".odds text"))
  expect boxes.size == tab.count(css(".stop")) and boxes.all(box => box.height >= 11.0)
  for index, box in boxes { expect not boxes[..index].any(other => other.overlaps(box)) }
}

test "a landmark's halo lights up under the pointer and while it's in hand, and can be pressed" {
  set_time_limit(2m)
  tab = open_yarnbury()
  tab.hover(marker(4))
  expect has_one(tab, ".hovered") and has_one(tab, "{at(681, 122)} .halo.open.hovered")
  tab.point_at(css(".map:not(.overlay)"), 700.0, 115.0)
  press_pointer(tab)
  expect has_one(tab, ".halo.in-hand") and has_one(tab, "{at(681, 122)} .halo.in-hand")
  expect tab.texts(css(".leaf h2")) == ["Martlet Oak"]
}
