import test_tabs { css, wait }
import ../player { after_a_mixed_walk, marker, open_yarnbury, saved }

with test_tabs

test "a press on the landmark in hand halts a stroll, and only the next strikes, without buns" {
  tab = open_yarnbury()
  tab.click("Set out")
  tab.click(marker(0))
  expect tab.is_visible("8 strikes left") and tab.is_visible("Walk on")
  tab.click(marker(0))
  expect tab.is_visible("7 strikes left") and tab.has_text(css(".purse"), "2 buns")
}

test "a strike that's refused isn't saved" {
  tab = open_yarnbury()
  player.strike(tab, 4)
  tab.press(each("space", "b"))
  expect saved(tab) == `{"progress":{"moves":[{"strike":[4,false]}]},"place":1,"revision":0}`
}

test "the eighth strike ends the walk" {
  tab = open_yarnbury()
  for stop in 0..8 { player.strike(tab, stop) }
  expect tab.is_visible("You struck 8 spots.")
}

test "the procession doesn't go on while its tab is hidden" {
  tab = open_yarnbury()
  tab.click("Set out")
  wait(500ms)
  tab.hide()
  wait(60s)
  tab.show()
  wait(500ms)
  expect tab.texts(css(".leaf h2")) == ["Weeping Thorn"]
}

test "starting again goes back to the gathering of 1640, from a reckoning or from a walk" {
  tab = after_a_mixed_walk()
  if each(true, false) {
    tab.click("Gather the children")
    tab.click(marker(3))
  }

  player.start_again(tab)
  expect tab.is_visible("Rogation week, 1640") and tab.is_visible("Set out")
}
