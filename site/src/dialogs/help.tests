import test_tabs { css }
import ../player { open_yarnbury }

test "the help gives the rules' own numbers" with test_tabs {
  tab = open_yarnbury()
  tab.click("How to play")
  for words in [
    "every 25 years, with 8 strikes to spend",
    "each walk has 2 lots of buns",
    "With fewer than 3, the parish is lost",
  ] {
    expect tab.has_text(css(".help"), words)
  }
}
