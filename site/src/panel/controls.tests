import test_tabs { becomes_true, css, wait }
import ../player { open_yarnbury, press_pointer, strike, walk_home }

with test_tabs

test "a click that's a moment too late for the last landmark doesn't let the years pass" {
  set_time_limit(2m)
  tab = open_yarnbury()
  strike(tab, 28)
  tab.click("Walk on")
  tab.hover("Strike")
  expect becomes_true(10s, () => not tab.is_visible("Strike"))
  wait(300ms)
  press_pointer(tab)
  expect tab.is_visible("The walk is done") and tab.is_enabled("Back")
}

test "pressing Enter on Next a few times too often doesn't let the years pass" {
  set_time_limit(2m)
  tab = open_yarnbury()
  strike(tab, 27)
  tab.focus("Next")
  for _ in 0..12 {
    tab.press("enter")
    wait(250ms)
  }

  expect tab.is_visible("The walk is done") and tab.is_enabled("Back")
}

test "a double click near the top of Set out doesn't strike" {
  set_time_limit(2m)
  tab = open_yarnbury()
  tab.point_at("Set out", 40.0, 3.0)
  for _ in 0..2 { press_pointer(tab) }

  expect tab.is_visible("8 strikes left")
}

test "while a strike could still be made, no key lets the years pass until the player tabs there" {
  set_time_limit(2m)
  tab = open_yarnbury()
  strike(tab, 27)
  tab.focus("Walk on")
  for key in each("enter", "h", "right right right", "right right h").split(' ') { tab.press(key) }
  expect becomes_true(20s, () => tab.is_enabled("Let 25 years pass"))
  tab.press(each("enter", "space", "b", "h", "right"))
  expect tab.is_visible("The walk is done")
  tab.press_in("Let 25 years pass", "enter")
  expect tab.is_visible("1665: 0 of 1 spot remembered")
}

test "in any window, a double click on a big button can't strike, or skip a reckoning" {
  set_time_limit(2m)
  (tab, (width, height)) = (open_yarnbury(), each((1280, 800), (390, 700), (844, 390), (800, 1200)))
  tab.resize(width, height)
  set_out = tab.bounding_box("Set out")
  tab.click("Set out")
  expect tab.bounding_boxes(css(".strikes button")).all(it => not it.overlaps(set_out))
  walk_home(tab)
  years = tab.bounding_box("Let 25 years pass")
  tab.click("Let 25 years pass")
  expect not tab.bounding_box("See the final map").overlaps(years)
}

test "on a phone, Take back is big, far from Back, keeps still, and hides none of the children" {
  set_time_limit(2m)
  tab = open_yarnbury()
  tab.resize(390, 800)
  for stop in [0, 4] { strike(tab, stop) }
  (button, back) = (tab.bounding_box("Take back"), tab.bounding_box("Back"))
  expect button.width >= 88.0 and button.height >= 44.0 and button.y + button.height <= 800.0
  expect button.x > back.x + back.width + 100.0 and button.y + button.height + 44.0 < back.y
  children = tab.bounding_box(css(".children"))
  expect children.y + children.height <= tab.bounding_box(css(".book footer")).y
  expect not tab.overflows_horizontally(css("html"))
  walk_home(tab)
  for left in [7, 8] {
    tab.tap("Take back")
    expect tab.is_visible("{left} strikes left") and tab.bounding_box("Take back") == button
  }
}
