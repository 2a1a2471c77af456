import test_tabs { css }
import ../play/old_saves { open_saved, pudton_game }
import ../player { after_a_mixed_walk }

with test_tabs

test "the row of years marks the one that's being played, and has no scores beyond it" {
  tab = after_a_mixed_walk()
  expect tab.texts(css(".timeline span"))
    == ["1640", "1665", "1690", "1715", "1740", "1765", "1790", "1815", "1840"]
  expect tab.texts(css(".timeline [aria-current] span")) == ["1665"]
  expect tab.texts(css(".timeline p")) == ["Of 40 holdings, in their old parishes"]
  expect tab.count(css(".timeline i")) == 7 and tab.count(css(".timeline button")) == 0
}

test "at the end, it marks the year that the map shows" {
  tab = open_saved(pudton_game)
  expect tab.texts(css(".timeline [aria-current] span")) == ["1840"]
  tab.click("Show 1715")
  expect tab.texts(css(".timeline [aria-current] span")) == ["1715"]
}
