import test_tabs { css }
import ../player { open_after, open_yarnbury }

test "the help gives the rules' own numbers" with test_tabs {
  tab = open_yarnbury()
  tab.click("How to play")
  for words in [
    "every 25 years, with 8 strikes to spend",
    "each walk has 2 lots of buns",
    "With fewer than 3, the parish is lost",
    "A game has 3 stones, and at most one can be set on a walk",
    "within 120 units of the border, 34 or more from the map's edge, 24 or more from any landmark",
    "move it by 10 units",
  ] {
    expect tab.has_text(css(".help"), words)
  }

  expect tab.has_text(css(".help .shortcuts"), "Set a stone")
}

test "the help explains Take back and lists its key, which does nothing while the help is open"
    with test_tabs {
  tab = open_after([:strike(0, false)])
  tab.click("How to play")
  expect tab.has_text(css(".help"), "Take back returns this walk's latest strike to you")
  expect tab.has_text(css(".help .shortcuts"), "Take back the latest strike")
  for key in ["u", "escape"] { tab.press(key) }
  expect tab.is_visible("7 strikes left")
}
