import test_tabs { css, open_tab }
import ./map/paths

with test_tabs

test "the map shows the ancient border, and every holding in its own parish" {
  tab = open_tab("/")
  expect tab.attribute(css(".border"), "d") == paths.ring(Land(6).ancient_border)
  expect tab.count(css(".holding")) == 40
  expect tab.count(css(".holding.in-home")) == 27
  expect tab.count(css(".holding.astray")) == 0
}
