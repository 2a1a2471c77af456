// Setting the vestry's stones, and what becomes of them, on the page in parish 6.
import test_tabs { BrowserTab, css, open_tab }
import ../player {
  at, counts, has_one, hold_stone, next_walk, objections, odds, open_yarnbury, order_and_odds,
  pass_years, path_of, saved, set_stone, start_again, steer_to, strike, strike_named, walk_home,
  watching,
}
import ./old_saves { open_in_year, yarnbury_game }

with test_tabs

test "choosing a place shows what it would do, and cancelling costs nothing" {
  tab = open_yarnbury()
  strike_named(tab, "Weeping Thorn")
  before = saved(tab)
  hold_stone(tab, 700, 60)
  expect watching(tab) == ["Caleb"] and odds(tab) == "40%"
  expect tab.texts(css(".offer")) == ["40%", "99%"] and tab.is_visible("3 stones")
  expect path_of(tab, ".pencil") == "M283,136L700,60"

  // That line takes in two of the neighbours' holdings.
  expect tab.count(css(".stake")) == 2 and has_one(tab, ".stake{at(443, 143)}")
  expect tab.texts(css(".forecast b")) == ["38 of 40"]
  tab.click("Cancel")
  for _ in 0..2 {
    expect counts(tab) == [7, 2, 3, 30] and order_and_odds(tab, "Martlet Oak") == (5, "35")
    expect saved(tab) == before
    tab.reload()
  }
}

test "a stone puts off the next stop, is saved and shared, and becomes a corner" {
  set_time_limit(2m)
  (tab, other) = (open_yarnbury(), open_tab("/"))
  strike_named(tab, "Weeping Thorn")
  set_stone(tab, 700, 60)
  expect counts(tab) == [6, 2, 2, 31] and counts(other) == [6, 2, 2, 31]
  expect saved(tab)
    == `{"progress":{"moves":[{"strike":[0,false]},{"set_stone":[700,60,false]}]},"place":1,"revision":1}`
  if each(true, false) { tab.reload() }
  expect counts(tab) == [6, 2, 2, 31]
  tab.click("Next")
  expect tab.texts(css(".leaf h2")) == ["Martlet Oak"] and odds(tab) == "85%"
  expect watching(tab) == ["Jude", "Ned", "Caleb"]
  tab.press("s")
  expect tab.is_disabled("Set a stone") and not has_one(tab, ".picker")
  for name in ["Grey Stone", "Grey Elm"] { strike_named(tab, name) }
  pass_years(tab)
  expect tab.texts(css(".spots li"))[1] == "Vestry Stone of 1640 is remembered by Caleb."
  tab.click("Gather the children")
  expect path_of(tab, ".border") == "M283,136L700,60L890,376L79,355Z"
  expect tab.texts(css(".timeline b")) == ["40", "22"]
  expect counts(tab) == [8, 2, 2, 18] and order_and_odds(tab, "Vestry Stone of 1640") == (5, "70")
}

test "one unit past a limit, the page says what's wrong, and won't set the stone" {
  (x, y, key, words) = each(
    (498, 312, "down", "That's too far from the border."),
    (681, 34, "up", "That's too near the edge of the map."),
    (681, 98, "down", "That's too near Martlet Oak."),
    (348, 103, "left", "That's too near Starveacre."),
  )
  tab = open_yarnbury()
  hold_stone(tab, x, y)
  expect objections(tab) == [] and tab.is_enabled("Strike") and tab.is_enabled("With buns")
  tab.press("shift+{key}")
  expect objections(tab) == [words] and tab.is_disabled("Strike") and tab.is_disabled("With buns")
  tab.press("space")
  expect counts(tab) == [8, 2, 3, 30]
}

test "a stone can't go behind the last strike, but can be set from the way home" {
  set_time_limit(2m)
  tab = open_yarnbury()
  strike_named(tab, "Martlet Oak")
  tab.click("Set a stone")
  for (x, y) in [(620, 120), (700, 60)] {
    steer_to(tab, x, y)
    expect objections(tab) == ["That's behind the last strike."] and tab.is_disabled("Strike")
  }

  tab.click("Cancel")
  strike_named(tab, "Tinker's Elm")
  walk_home(tab)
  hold_stone(tab, 240, 80)
  expect watching(tab) == ["Hob"] and odds(tab) == "80%"
  tab.click("Strike")
  expect counts(tab) == [5, 2, 2, 31]
  pass_years(tab)
  expect tab.texts(css(".spots b")) == ["Martlet Oak", "Tinker's Elm", "Vestry Stone of 1640"]
}

test "no stone can be set once eight strikes are made" {
  tab = open_yarnbury()
  for stop in 0..8 { strike(tab, stop) }
  tab.press("s")
  expect tab.is_disabled("Set a stone") and not has_one(tab, ".picker")
}

// Only Hob sees this stone struck, unless it has buns, and he forgets it.
fn after_a_walk_with_a_stone(with_buns: Bool = false) -> BrowserTab {
  tab = open_yarnbury()
  for name in ["Weeping Thorn", "Martlet Oak", "Grey Stone"] { strike_named(tab, name) }
  set_stone(tab, 150, 600, with_buns: with_buns)
  strike_named(tab, "Grey Elm")
  pass_years(tab)
  tab
}

test "a forgotten stone stays standing, and isn't given back" {
  set_time_limit(2m)
  tab = after_a_walk_with_a_stone()
  expect tab.texts(css(".spots li"))[3]
    == "Vestry Stone of 1640 is forgotten, as only Hob saw it struck."
  tab.click("Gather the children")
  expect path_of(tab, ".border") == "M283,136L681,122L890,376L79,355Z"
  expect tab.texts(css(".timeline b")) == ["40", "22"] and counts(tab) == [8, 2, 2, 16]
  expect has_one(tab, ".set-stone{at(150, 600)}") and tab.count(css(".stop .vestry")) == 0
}

test "an elm comes up on a stone, all three become corners, and a fresh start clears them" {
  set_time_limit(4m)
  tab = after_a_walk_with_a_stone(with_buns: true)
  tab.click("Gather the children")
  expect path_of(tab, ".border") == "M283,136L681,122L890,376L150,600L79,355Z"
  expect tab.texts(css(".timeline b")) == ["40", "30"]
  for name in ["Weeping Thorn", "Martlet Oak"] { strike_named(tab, name) }
  set_stone(tab, 860, 329, with_buns: true)
  strike_named(tab, "Vestry Stone of 1640", with_buns: true)
  strike_named(tab, "Grey Elm")
  next_walk(tab)
  expect tab.count(css(".stop{at(860, 329)}")) == 2
  expect order_and_odds(tab, "Vestry Stone of 1665") == (7, "97")
  expect order_and_odds(tab, "New Lover's Elm") == (8, "76")

  strike_named(tab, "Weeping Thorn")
  set_stone(tab, 700, 60, with_buns: true)
  strike_named(tab, "Vestry Stone of 1665")
  strike_named(tab, "Vestry Stone of 1640", with_buns: true)
  strike_named(tab, "Grey Elm")
  next_walk(tab)
  expect path_of(tab, ".border").contains("700,60L860,329L150,600")
  tab.press("s")
  expect tab.is_visible("0 stones")
    and tab.is_disabled("Set a stone")
    and not has_one(tab, ".picker")
  start_again(tab)
  expect counts(tab) == [8, 2, 3, 30] and tab.count(css(".vestry")) == 0
}

test "a game under way gets its stones, and one of them betters its best" {
  set_time_limit(4m)
  tab = open_in_year(yarnbury_game, 1815, best: 37)
  expect tab.is_visible("Rogation week, 1815") and tab.is_visible("3 stones")
  strike_named(tab, "Hangman's Stone")
  strike_named(tab, "Monk's Stone", with_buns: true)
  for name in ["Pedlar's Stone", "Palmer's Stone", "New Puck's Oak"] { strike_named(tab, name) }
  hold_stone(tab, 110, 480)
  expect odds(tab) == "95%" and has_one(tab, ".stake.returning{at(175, 491)}")
  tab.click("Strike")
  expect saved(tab)?.contains(`"best":37`) == true
  strike_named(tab, "Sexton's Stone")
  strike_named(tab, "Lover's Stone", with_buns: true)
  pass_years(tab)
  expect tab.has_text(css(".changes .returned"), "Pease Close")
  tab.click("See the final map")
  expect tab.texts(css(".summary b")) == ["38 of 40"]
  expect tab.texts(css("table .tag:not(.returned)")) == ["35", "39"]
  for year in [1790, 1815, 1840] {
    tab.click("Show {year}")
    expect has_one(tab, ".set-stone{at(110, 480)} .vestry") == (year > 1790)
  }

  tab.click("Parishes")
  expect tab.has_text(css("a[href='?parish=6']"), "Best: 38 of 40")
}
