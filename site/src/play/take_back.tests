// Taking back a strike, on the page in parish 6.
import test_tabs { BrowserTab, becomes_true, css, open_tab, wait }
import ../player {
  at, counts, has_one, hold_stone, in_hand, marker_named, next_walk, objections, odds, open_after,
  open_yarnbury, order_and_odds, own_save, pass_years, path_of, saved, set_stone, strike,
  strike_named, walk_home,
}

with test_tabs

fn expect_u_does_nothing(tab: BrowserTab) {
  before = (tab.screen(), saved(tab))
  tab.press("u")
  expect (tab.screen(), saved(tab)) == before
  expect not tab.is_visible("Take back") or tab.is_disabled("Take back")
}

test "a slip on the last stop is taken back, and the whole walk is open again" {
  tab = open_yarnbury()
  expect_u_does_nothing(tab)
  tab.click(marker_named("Tinker's Elm"))
  expect_u_does_nothing(tab)
  tab.click(marker_named("Tinker's Elm"))
  expect counts(tab) == [7, 2, 3, 30] and tab.count(css(".stop.open")) == 0
  if each(true, false) { tab.click("Take back") } else { tab.press("u") }
  wait(3s)
  expect counts(tab) == [8, 2, 3, 30] and tab.count(css(".stop.open")) == 30
  expect in_hand(tab) == "Tinker's Elm" and odds(tab) == "62%" and tab.is_visible("Walk on")
  strike_named(tab, "Weeping Thorn")
  expect counts(tab) == [7, 2, 3, 30] and has_one(tab, ".stop.struck{at(283, 136)}")
}

test "what's taken back is no part of the border, and a past walk stays as it was" {
  set_time_limit(2m)
  (tab, other) = (open_yarnbury(), open_tab("/"))
  for name in ["Weeping Thorn", "Martlet Oak", "Martlet Elm"] { strike_named(tab, name) }
  tab.click("Take back")
  if each(true, false) { tab.reload() }
  for it in [tab, other] {
    expect counts(it) == [6, 2, 3, 30] and in_hand(it) == "Martlet Elm"
  }

  for name in ["Grey Stone", "Grey Elm"] { strike_named(tab, name) }
  pass_years(tab)
  expect tab.texts(css(".spots b")) == ["Weeping Thorn", "Martlet Oak", "Grey Stone", "Grey Elm"]
  expect_u_does_nothing(tab)
  tab.click("Gather the children")
  border = "M283,136L681,122L890,376L79,355Z"
  expect path_of(tab, ".border") == border and tab.texts(css(".timeline b")) == ["40", "22"]

  expect_u_does_nothing(tab)
  strike_named(tab, "Weeping Thorn")
  tab.press("u")
  expect_u_does_nothing(tab)
  expect tab.attribute(css(".map:not(.overlay)"), "aria-label") == "King's Yarnbury in 1665"
  expect path_of(tab, ".border") == border and counts(tab) == [8, 2, 3, 16]
}

test "a strike that nobody saw is made afresh with buns" {
  tab = open_yarnbury()
  for name in ["Weeping Thorn", "Martlet Oak", "Grey Stone", "Palmer's Stone"] {
    strike_named(tab, name)
  }

  expect odds(tab) == "0%"
  tab.click("Take back")
  tab.click("With buns")
  expect in_hand(tab) == "Palmer's Stone" and odds(tab) == "99%" and counts(tab) == [4, 1, 3, 30]
  strike_named(tab, "Grey Elm")
  next_walk(tab)
  expect path_of(tab, ".border") == "M283,136L681,122L890,376L543,724L79,355Z"
  expect tab.texts(css(".timeline b")) == ["40", "33"]
}

test "each press takes back one strike with its buns, however long it's held" {
  tab = open_yarnbury()
  for name in ["Weeping Thorn", "Martlet Oak"] { strike_named(tab, name, with_buns: true) }
  strike_named(tab, "Grey Stone")
  tab.key_down("u")
  for _ in 0..3 { tab.key_repeat("u") }
  tab.key_up("u")
  expect counts(tab) == [6, 0, 3, 30]
  tab.press("u")
  expect counts(tab) == [7, 1, 3, 30] and in_hand(tab) == "Martlet Oak" and odds(tab) == "35%"
  tab.press("u")
  expect counts(tab) == [8, 2, 3, 30]
  expect_u_does_nothing(tab)
}

test "the eighth strike is taken back from home, and they have to go home again" {
  tab = open_yarnbury()
  for stop in 0..8 { strike(tab, stop) }
  walk_home(tab)
  expect tab.is_focused("Let 25 years pass")
  if each(true, false) { tab.click("Take back") } else { tab.press("u") }
  wait(5s)
  expect counts(tab) == [1, 2, 3, 30] and in_hand(tab) == "Lover's Elm" and odds(tab) == "73%"
  expect not tab.is_visible("Let 25 years pass")
  strike_named(tab, "Grey Elm")
  wait(800ms)
  expect counts(tab) == [0, 2, 3, 30] and tab.is_disabled("Let 25 years pass")
  expect becomes_true(10s, () => tab.is_focused("Let 25 years pass"))
}

test "nothing is taken back while choosing, and taking back opens ground for a stone" {
  set_time_limit(2m)
  tab = open_yarnbury()
  for name in ["Weeping Thorn", "Martlet Oak"] { strike_named(tab, name) }
  hold_stone(tab, 700, 60)
  expect objections(tab) == ["That's behind the last strike."]
  expect_u_does_nothing(tab)
  tab.click("Cancel")
  tab.click("Take back")
  hold_stone(tab, 700, 60)
  expect objections(tab) == [] and odds(tab) == "40%" and tab.is_enabled("Strike")
}

test "it's the strike that counted that's taken back, and not one that was passed over" {
  tab = open_after([:strike(4, false), :strike(2, false)])
  expect order_and_odds(tab, "Crooked Thorn").0 == 3 and counts(tab) == [7, 2, 3, 30]
  tab.click("Take back")
  for _ in 0..2 {
    expect in_hand(tab) == "Martlet Oak" and counts(tab) == [8, 2, 3, 30]
    expect tab.count(css(".stop.struck")) == 0
    tab.reload()
  }
}

test "taking back halts a stroll, and the pencil, the stakes and the odds follow" {
  tab = open_after([:strike(0, false), :strike(6, true)])
  tab.click("Walk on")
  expect becomes_true(10s, () => in_hand(tab) == "Grey Stone")
  expect path_of(tab, ".pencil") == "M283,136L854,261L890,376"
  tab.press("u")
  wait(5s)
  expect in_hand(tab) == "Bishop's Ford" and path_of(tab, ".pencil") == "M283,136L854,261"
  expect tab.count(css(".stake")) == 2 and tab.texts(css(".forecast b")) == ["38 of 40"]
  expect order_and_odds(tab, "Martlet Oak") == (5, "35") and tab.count(css(".stop.open")) == 29
  tab.press("u")
  expect path_of(tab, ".pencil") == "M283,136" and tab.count(css(".stake")) == 0
}

test "a stone whose strike is taken back stays, in hand, and the strikes before it can go too" {
  set_time_limit(2m)
  tab = open_after([:strike(0, false)])
  set_stone(tab, 700, 60, with_buns: true)
  tab.press("u")
  if each(true, false) { tab.reload() }
  expect counts(tab) == [7, 2, 2, 31] and tab.is_disabled("Set a stone")
  expect in_hand(tab) == "Vestry Stone of 1640" and odds(tab) == "40%" and tab.is_enabled("Strike")
  expect order_and_odds(tab, "Martlet Oak") == (6, "85")
  tab.press("u")
  expect counts(tab) == [8, 2, 2, 31] and in_hand(tab) == "Weeping Thorn"
}

// Without the stone, reckoning.tests finds all five remembered, and 31 in place.
test "a stone whose strike is taken back still puts off the next stop, which can lose that spot" {
  set_time_limit(2m)
  tab = open_yarnbury()
  for name in ["Weeping Thorn", "Martlet Oak", "Grey Stone"] { strike_named(tab, name) }
  expect order_and_odds(tab, "Cuckoo Elm").1 == "69"
  set_stone(tab, 626, 725)
  tab.click("Take back")
  expect order_and_odds(tab, "Cuckoo Elm").1 == "62" and counts(tab) == [5, 2, 2, 31]
  for name in ["Cuckoo Elm", "Grey Elm"] { strike_named(tab, name) }
  pass_years(tab)
  expect tab.texts(css(".leaf h2")) == ["1665: 4 of 5 spots remembered"]
  expect tab.texts(css(".spots li"))[3] == "Cuckoo Elm is forgotten, as only Hob saw it struck."
  expect tab.texts(css(".timeline b")) == ["40", "22"]
}

test "U does nothing on the tithe map" {
  tab = open_after([:strike(0, false), :pass_years])
  expect has_one(tab, ".summary")
  expect_u_does_nothing(tab)
}

test "in a tab that has fallen behind, a press only brings it up to date" {
  tab = open_after([:strike(0, false), :strike(4, false)])
  (since, now) = each(
    (`{"strike":[8,true]}`, [5, 1, 3, 30]),
    (`"take_back"`, [7, 2, 3, 30]),
    (`"take_back",{"strike":[4,false]}`, [6, 2, 3, 30]),
    (`{"strike":[8,false]},{"strike":[24,false]},"pass_years",{"strike":[0,false]}`, [7, 2, 3, 16]),
  )
  moves = `[{"strike":[0,false]},{"strike":[4,false]},` + since + "]"
  newer = own_save(`{"moves":` + moves + "}", revision: 1)
  tab.store(:local, "bounds/6", newer, is_heard: false)
  tab.press("u")
  expect saved(tab) == newer and counts(tab) == now
}

test "a tab that missed a taking back can't let the years pass with that strike" {
  tab = open_after([:strike(29, false)])
  walk_home(tab)
  newer = own_save(`{"moves":[{"strike":[29,false]},"take_back"]}`, revision: 1)
  tab.store(:local, "bounds/6", newer, is_heard: false)
  tab.click("Let 25 years pass")
  expect saved(tab) == newer and counts(tab) == [8, 2, 3, 30] and in_hand(tab) == "Tinker's Elm"
}
