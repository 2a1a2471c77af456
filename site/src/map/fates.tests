import test_tabs { css }
import ../player { after_a_mixed_walk, at, has_one, path_of }

with test_tabs

test "each spot is drawn where it was struck, and is crossed out unless it's remembered" {
  tab = after_a_mixed_walk()
  spots = [
    (at(283, 136), "remembered", ".thorn"),
    (at(681, 122), "remembered", ".oak"),
    (at(854, 261), "landmark_gone", ".gravel"),
    (at(890, 376), "remembered", ".stone"),
    (at(543, 724), "forgotten", ".stone"),
    (at(220, 556), "forgotten", ".stone"),
    (at(133, 509), "remembered", ".elm"),
  ]
  for index, (place, fate, symbol) in spots {
    drawn = ".fate.{fate}{place}"
    expect tab.texts(css(drawn)) == ["{index + 1}"] and has_one(tab, "{drawn} {symbol}")
    expect has_one(tab, "{drawn} .cross") == (fate != "remembered")
  }

  expect tab.attribute(css(".fate{at(220, 556)}"), "data-tip")
    == "Badger Stone is forgotten, as only Hob saw it struck."
  expect tab.count(css(".scenery [transform^='translate(681 122)']")) == 0
}

test "a faint line joins every strike, whatever became of it" {
  expect path_of(after_a_mixed_walk(), ".struck-line")
    == "M283,136L681,122L854,261L890,376L543,724L220,556L133,509Z"
}
