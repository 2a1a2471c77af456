import test_tabs { css }
import ../land/land { Land }
import ../play/old_saves { open_saved, pudton }
import ../player { at, has_one }

with test_tabs

test "each holding that moved has its own number on it, which is pale if it came back" {
  tab = open_saved(pudton)
  for holding in Land(pudton.parish).holdings {
    (tag, number) = (".tag{at(holding.at.x, holding.at.y)}", holding.number)
    has_moved = pudton.astray.has(number) or pudton.returned.has(number)
    expect tab.texts(css(tag)).join("") == if has_moved { "{number}" } else { "" }
    expect has_one(tab, "{tag}.returned") == pudton.returned.has(number)
  }
}

test "the borders before the year that's shown are drawn faintly, and none after it" {
  tab = open_saved(pudton)
  expect tab.count(css(".earlier")) == 7
  tab.click("Show 1715")
  expect tab.count(css(".earlier")) == 2
  for border in pudton.borders[..2] { expect has_one(tab, ".earlier[d='{border}']") }
  expect has_one(tab, ".changed-hands[fill-rule='evenodd'][d$='{pudton.borders[2]}']")
}
