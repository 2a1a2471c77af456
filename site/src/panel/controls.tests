import test_tabs { becomes_true, css, wait }
import ../player { marker, open_yarnbury, strike }

with test_tabs

test "a click that's a moment too late for the last landmark doesn't let the years pass" {
  set_time_limit(2m)
  tab = open_yarnbury()
  strike(tab, 28)
  tab.click("Walk on")
  tab.hover("Strike")
  expect becomes_true(10s, () => not tab.is_visible("Strike"))
  wait(300ms)
  tab.pointer_down()
  tab.pointer_up()
  expect tab.is_visible("The walk is done") and tab.is_enabled("Back")
}

test "pressing Enter on Next a few times too often doesn't let the years pass" {
  set_time_limit(2m)
  tab = open_yarnbury()
  strike(tab, 27)
  tab.focus("Next")
  for _ in 0..12 {
    tab.press("enter")
    wait(250ms)
  }

  expect tab.is_visible("The walk is done") and tab.is_enabled("Back")
}

test "a double click near the top of Set out doesn't strike" {
  set_time_limit(2m)
  tab = open_yarnbury()
  tab.point_at("Set out", 40.0, 3.0)
  for _ in 0..2 {
    tab.pointer_down()
    tab.pointer_up()
  }

  expect tab.is_visible("8 strikes left")
}
