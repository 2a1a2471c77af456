import test_tabs { css, open_tab }
import ../player { marker, open_yarnbury, pass_years, path_of, strike }

with test_tabs

test "a reload takes up the walk at its last strike" {
  tab = open_yarnbury()
  strike(tab, 0)
  strike(tab, 4, with_buns: true)
  tab.click(marker(9))
  tab.reload()
  expect tab.texts(css(".leaf h2")) == ["Martlet Oak"]
  expect tab.is_visible("6 strikes left") and tab.has_text(css(".purse"), "1 bun")
  expect path_of(tab, ".pencil") == "M283,136L681,122"
}

test "a second tab follows the first, even into another generation" {
  (first, second) = (open_yarnbury(), open_yarnbury())
  second.click(marker(29))
  for stop in [0, 4, 24] { strike(first, stop) }
  expect second.is_visible("5 strikes left")
  pass_years(first)
  expect second.is_visible("Rogation week, 1665")
  expect path_of(second, ".border") == "M283,136L681,122L79,355Z"
}

test "two tabs in different parishes leave each other alone" {
  (yarnbury, other) = (open_yarnbury(), open_tab("/?parish=3"))
  yarnbury.click(marker(9))
  strike(other, 2)
  expect yarnbury.texts(css(".leaf h2")) == ["Martlet Elm"]
  yarnbury.click("Strike")
  strike(other, 5)
  yarnbury.reload()
  other.reload()
  expect yarnbury.is_visible("7 strikes left") and other.is_visible("6 strikes left")
}

test "the game goes on when nothing can be saved" {
  tab = open_yarnbury()
  tab.set_storage_full(true)
  strike(tab, 0)
  strike(tab, 4)
  expect tab.is_visible("6 strikes left")
}

test "a save that's damaged, or has impossible moves, gives a fresh walk" {
  tab = open_yarnbury()
  impossible = `{"parishes":[[6,{"moves":[{"strike":[500,false]},{"strike":[-1,true]}]}]]}`
  tab.store(:local, "bounds", each("not JSON", impossible))
  tab.reload()
  expect tab.is_visible("8 strikes left")
  strike(tab, 0)
  expect tab.is_visible("7 strikes left")
}
