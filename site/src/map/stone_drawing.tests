// How the stones of a saved game are drawn.
import test_tabs { BrowserTab, css, wait }
import ../player { at, has_one, open_after, open_yarnbury, pass_years, press_on, strike }
import ../rules/game { Move }

with test_tabs

// Only Hob sees this stone, and he forgets it.
const forgotten: List<Move> = [
  :strike(0, false), :strike(4, false), :strike(8, false), :set_stone(150, 600, false),
  :strike(25, false),
]

test "the purse has three stones at first, and shows those that have been set as spent" {
  tab = open_yarnbury()
  expect tab.is_visible("3 stones") and tab.count(css(".purse .pillar:not(.spent)")) == 3
  later = open_after(forgotten)
  expect later.is_visible("2 stones") and later.count(css(".purse .pillar.spent")) == 1
}

test "a set stone looks unlike the land's own, as a stop, as a spot and once it's forgotten" {
  tab = open_after(forgotten)
  expect has_one(tab, ".map .vestry") and has_one(tab, ".stop.struck{at(150, 600)} .vestry")
  pass_years(tab)
  expect has_one(tab, ".map .vestry") and has_one(tab, ".fate.forgotten{at(150, 600)} .vestry")
  tab.click("Gather the children")
  expect has_one(tab, ".map .vestry")
  expect has_one(tab, ".set-stone{at(150, 600)}[data-tip='Vestry Stone of 1640'] .vestry")
}

test "a saved stone with any whole numbers at all for its place is passed over, with no notice" {
  (x, y) = each((681, 99), (-5, 60), (700, 4_000_000_000), (-9_000_000_000_000_000, 60))
  tab = open_after([:strike(0, false), :set_stone(x, y, false), :strike(4, false)])
  expect tab.is_visible("6 strikes left") and tab.is_visible("3 stones")
  expect tab.count(css(".map .vestry, .save-notice")) == 0
}

// In 1690, stop 6 is the stone at 860,329, and stop 7 is an elm there too.
const elm_on_a_stone: List<Move> = [
  :strike(0, false), :strike(4, false), :strike(8, false), :set_stone(150, 600, true),
  :strike(25, false), :pass_years, :strike(0, false), :strike(3, false), :set_stone(860, 329, true),
  :strike(14, true), :strike(17, false), :pass_years,
]

fn expect_apart(tab: BrowserTab, selectors: [Text]) {
  boxes = selectors.map(it => tab.bounding_box(css(it)))
  for index, box in boxes { expect not boxes[..index].any(other => other.overlaps(box)) }
}

test "a stone and an elm in one place can each be read and pressed, on a phone or a desktop" {
  set_time_limit(2m)
  tab = open_after(elm_on_a_stone)
  tab.resize(each(390, 1280), 800)
  (stone, elm) = (".stop[data-stop='6']", ".stop[data-stop='7']")
  expect has_one(tab, ".tether") and has_one(tab, ".tether{at(860, 329)}")
  expect_apart(tab, ["{stone} .wall", "{stone} .odds", "{elm} .leaves", "{elm} .odds"])
  for part in [".symbol", ".odds"] {
    for (stop, name) in [(6, "Vestry Stone of 1665"), (7, "New Lover's Elm")] {
      press_on(tab, stop, part)
      expect tab.texts(css(".leaf h2")) == [name]
    }
  }

  for stop in [6, 7] { strike(tab, stop) }
  pass_years(tab)
  wait(3s)
  (first, second) = (".fate[data-tip^='Vestry']", ".fate[data-tip^='New Lover']")
  expect_apart(tab, ["{first} .wall", "{first} circle", "{second} .wood", "{second} circle"])
  tab.click("See the final map")
  tab.click("Show 1690")
  expect_apart(tab, [
    ".set-stone{at(860, 329)} .wall",
    ".scenery [transform^='translate(860 329)']",
  ])
}
