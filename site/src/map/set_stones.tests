// How the stones of a saved game are drawn.
import test_tabs { css }
import ../player { at, has_one, open_after, open_yarnbury, pass_years }
import ../rules/game { Move }

with test_tabs

// Only Hob sees this stone, and he forgets it.
const forgotten: List<Move> = [
  :strike(0, false), :strike(4, false), :strike(8, false), :set_stone(150, 600, false),
  :strike(25, false),
]

test "the purse has three stones at first, and shows those that have been set as spent" {
  tab = open_yarnbury()
  expect tab.is_visible("3 stones") and tab.count(css(".purse .pillar:not(.spent)")) == 3
  later = open_after(forgotten)
  expect later.is_visible("2 stones") and later.count(css(".purse .pillar.spent")) == 1
}

test "a set stone looks unlike the land's own, as a stop, as a spot and once it's forgotten" {
  tab = open_after(forgotten)
  expect has_one(tab, ".map .vestry") and has_one(tab, ".stop.struck{at(150, 600)} .vestry")
  pass_years(tab)
  expect has_one(tab, ".map .vestry") and has_one(tab, ".fate.forgotten{at(150, 600)} .vestry")
  tab.click("Gather the children")
  expect has_one(tab, ".map .vestry")
  expect has_one(tab, ".set-stone{at(150, 600)}[data-tip='Vestry Stone of 1640'] .vestry")
}

test "a saved stone with any whole numbers at all for its place is passed over, with no notice" {
  (x, y) = each((681, 99), (-5, 60), (700, 4_000_000_000), (-9_000_000_000_000_000, 60))
  tab = open_after([:strike(0, false), :set_stone(x, y, false), :strike(4, false)])
  expect tab.is_visible("6 strikes left") and tab.is_visible("3 stones")
  expect tab.count(css(".map .vestry, .save-notice")) == 0
}
