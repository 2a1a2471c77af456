import test_tabs { css }
import ../player { at, has_one, hold_stone, open_after, open_yarnbury, stone_place, strike_named }

test "the help gives the rules' own numbers" with test_tabs {
  tab = open_yarnbury()
  tab.click("How to play")
  for words in [
    "every 25 years, with 8 strikes to spend",
    "each walk has 2 lots of buns",
    "With fewer than 3, the parish is lost",
    "A game has 3 stones, and at most one can be set on a walk",
    "within 120 units of the border, 34 or more from the map's edge, 24 or more from any landmark",
    "move it by 10 units",
  ] {
    expect tab.has_text(css(".help"), words)
  }

  expect tab.has_text(css(".help .shortcuts"), "Set a stone")
}

test "the help explains Take back and lists its key, which does nothing while the help is open"
    with test_tabs {
  tab = open_after([:strike(0, false)])
  tab.click("How to play")
  expect tab.has_text(css(".help"), "Take back returns this walk's latest strike to you")
  expect tab.has_text(css(".help .shortcuts"), "Take back the latest strike")
  for key in ["u", "escape"] { tab.press(key) }
  expect tab.is_visible("7 strikes left")
}

test "the help takes the keys from a held stone, and Space then sets that and leaves the help shut"
    with test_tabs {
  set_time_limit(2m)
  tab = open_yarnbury()
  strike_named(tab, "Weeping Thorn")
  hold_stone(tab, 700, 60)
  tab.click("How to play")
  expect has_one(tab, ".help")
  for key in ["b", "left", "escape"] { tab.press(key) }
  expect not has_one(tab, ".help") and stone_place(tab) == "at 700,60"
  expect tab.is_visible("7 strikes left") and tab.is_visible("3 stones")
  tab.press("space")
  expect not has_one(tab, ".help") and has_one(tab, ".stop.struck{at(700, 60)} .vestry")
  expect tab.is_visible("6 strikes left") and tab.is_visible("2 stones")
}
