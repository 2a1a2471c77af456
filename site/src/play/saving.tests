import test_tabs { BrowserTab, css, open_tab }
import ../player {
  choose_parish, hold_stone, is_warned, marker, open_yarnbury, own_save, pass_years, path_of, play,
  saved, start_again, strike, walk_home,
}

with test_tabs

test "a reload takes up the walk at its last strike" {
  tab = open_yarnbury()
  strike(tab, 0)
  strike(tab, 4, with_buns: true)
  tab.click(marker(9))
  tab.reload()
  expect tab.texts(css(".leaf h2")) == ["Martlet Oak"]
  expect tab.is_visible("6 strikes left") and tab.has_text(css(".purse"), "1 bun")
  expect path_of(tab, ".pencil") == "M283,136L681,122"
}

test "a second tab follows the first, even into another generation" {
  (first, second) = (open_yarnbury(), open_yarnbury())
  second.click(marker(29))
  for stop in [0, 4, 24] { strike(first, stop) }
  expect second.is_visible("5 strikes left")
  pass_years(first)
  expect second.is_visible("Rogation week, 1665")
  expect path_of(second, ".border") == "M283,136L681,122L79,355Z"
}

test "two tabs in different parishes leave each other alone" {
  (tab, other) = (open_yarnbury(), open_tab("/?parish=3"))
  tab.click(marker(9))
  strike(other, 2)
  expect tab.texts(css(".leaf h2")) == ["Martlet Elm"]
  tab.click("Strike")
  strike(other, 5)
  tab.reload()
  other.reload()
  expect tab.is_visible("7 strikes left") and other.is_visible("6 strikes left")
}

test "the game goes on when nothing can be saved" {
  tab = open_yarnbury()
  tab.set_storage_full(true)
  strike(tab, 0)
  strike(tab, 4)
  expect tab.is_visible("6 strikes left")
}

fn after_a_failed_save() -> BrowserTab {
  tab = open_yarnbury()
  tab.set_storage_full(true)
  strike(tab, 0)
  tab.set_storage_full(false)
  tab
}

test "a move that couldn't be saved is saved with the next" {
  tab = after_a_failed_save()
  strike(tab, 4)
  tab.reload()
  expect tab.is_visible("6 strikes left")
}

test "a move that couldn't be saved is saved with the next, though another parish was meanwhile" {
  (tab, other) = (after_a_failed_save(), open_tab("/?parish=3"))
  strike(other, 2)
  expect is_warned(tab)
  strike(tab, 4)
  expect not is_warned(tab)
  tab.reload()
  other.reload()
  expect tab.is_visible("6 strikes left") and other.is_visible("7 strikes left")
}

test "a move in one parish also saves the game that this tab left unsaved in another" {
  tab = after_a_failed_save()
  choose_parish(tab, 3)
  expect is_warned(tab)
  strike(tab, 2)
  expect not is_warned(tab)
  tab.reload()
  expect tab.is_visible("7 strikes left")
  tab.visit("/?parish=6")
  expect tab.is_visible("7 strikes left")
}

test "if another tab saves the same parish first, that's kept, and this game goes on with a warning" {
  (tab, other) = (after_a_failed_save(), open_yarnbury())
  strike(other, 8)
  strike(tab, 4)
  expect tab.is_visible("6 strikes left") and is_warned(tab)
  tab.reload()
  expect tab.texts(css(".leaf h2")) == ["Grey Stone"] and tab.is_visible("7 strikes left")
}

test "another tab's save of the parish is left alone even if it's empty, or wasn't heard of" {
  (tab, other) = (after_a_failed_save(), own_save(`{"moves":[]}`))
  tab.store(:local, "bounds/6", other, is_heard: each(true, false))
  strike(tab, 4)
  expect tab.is_visible("6 strikes left") and is_warned(tab)
  expect saved(tab) == other
}

test "a warning that's dismissed comes back with the next move that isn't saved" {
  tab = open_yarnbury()
  tab.set_storage_full(true)
  strike(tab, 0)
  tab.click("Dismiss")
  expect not is_warned(tab)
  strike(tab, 4)
  expect is_warned(tab)
}

test "a save that's damaged, or has impossible moves, gives a fresh walk" {
  tab = open_yarnbury()
  impossible = `{"parishes":[[6,{"moves":[{"strike":[500,false]},{"strike":[-1,true]}]}]]}`
  tab.store(:local, "bounds", each("not JSON", impossible))
  tab.reload()
  expect tab.is_visible("8 strikes left")
  strike(tab, 0)
  expect tab.is_visible("7 strikes left")
}

test "a save keeps what another tab has only just saved, and its better score" {
  tab = open_yarnbury()
  others = `{"parishes":[[3,{"moves":["pass_years"],"best":9}],[6,{"moves":[],"best":35}]]}`
  tab.store(:local, "bounds", others, is_heard: false)
  strike(tab, 29)
  pass_years(tab)
  expect tab.stored(:local, "bounds") == others
  expect saved(tab)
    == `{"progress":{"moves":[{"strike":[29,false]},"pass_years"],"best":35},"place":0,"revision":1}`
}

test "a tab that's at a reckoning follows another that starts the parish again" {
  tab = open_yarnbury()
  for stop in [0, 4, 24] { strike(tab, stop) }
  pass_years(tab)
  tab.store(:local, "bounds/6", own_save(`{"moves":[]}`))
  expect tab.is_visible("Rogation week, 1640")
}

// A tab that's frozen, or that Back has brought from the cache, misses what the others save.
test "a strike isn't undone by finding that another parish was saved meanwhile" {
  tab = open_yarnbury()
  tab.store(:local, "bounds/3", own_save(`{"moves":["pass_years"]}`), is_heard: false)
  strike(tab, 4)
  expect tab.is_visible("7 strikes left")
}

test "a reckoning isn't skipped by finding that another parish was saved meanwhile" {
  tab = open_yarnbury()
  walk_home(tab)
  tab.store(:local, "bounds/3", own_save(`{"moves":["pass_years"]}`), is_heard: false)
  tab.click("Let 25 years pass")
  expect tab.is_visible("1665: 0 of 0 spots remembered")
}

test "a move in a tab that has fallen behind catches it up, and erases none of the newer game" {
  (tab, is_strike) = (open_yarnbury(), each(true, false))
  if is_strike { tab.click(marker(4)) } else { walk_home(tab) }
  progress = `{"moves":[{"strike":[0,false]},{"strike":[1,true]}]}`
  (key, newer) =
    each(("bounds/6", own_save(progress)), ("bounds", `{"parishes":[[6,` + progress + "]]}"))
  tab.store(:local, key, newer, is_heard: false)
  keys = tab.stored_keys(:local)
  tab.click(if is_strike { "Strike" } else { "Let 25 years pass" })
  expect tab.stored(:local, key) == newer and tab.stored_keys(:local) == keys
  expect tab.is_visible("6 strikes left") and tab.texts(css(".leaf h2")) == ["Weeping Elm"]
}

test "starting again isn't undone by finding that another parish was saved meanwhile" {
  tab = open_yarnbury()
  strike(tab, 4)
  tab.store(:local, "bounds/3", own_save(`{"moves":[]}`), is_heard: false)
  start_again(tab)
  expect tab.is_visible("8 strikes left")
}

test "starting again erases no game but the one that the player was asked about" {
  set_time_limit(4m)
  tab = open_yarnbury()
  play(tab, [:strike(0, false), :pass_years])
  if each(true, false) {
    tab.click("Try again")
  } else {
    tab.click("Parishes")
    tab.click("Start this one again")
  }

  newer = own_save(`{"moves":[{"strike":[0,false]},{"strike":[1,true]}],"best":13}`)
  tab.store(:local, "bounds/6", newer, is_heard: each(false, true))
  if tab.is_visible("Start again") { tab.click("Start again") }
  expect saved(tab) == newer
  expect tab.has_text(css(".purse"), "6 strikes left")
}

test "a stone from a tab that has fallen behind only brings it up to date" {
  tab = open_yarnbury()
  hold_stone(tab, 700, 60)
  elsewhere = own_save(`{"moves":[{"set_stone":[900,440,true]}]}`)
  tab.store(:local, "bounds/6", elsewhere, is_heard: false)
  tab.click("Strike")
  expect saved(tab) == elsewhere and tab.is_visible("2 stones")
  expect tab.attribute(css(".stop.struck"), "transform") == "translate(900 440)"
  expect tab.is_disabled("Set a stone")
}
