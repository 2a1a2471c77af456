import test_tabs { BrowserTab, becomes_true, css, open_tab, wait }
import ../player {
  after_a_mixed_walk, at, choose_parish, has_one, hold_stone, marker, odds, open_after, open_parish,
  open_yarnbury, saved, start_again, steer_to, stone_place, strike, strike_named, walk_home,
}

with test_tabs

// The test's pointer counts in the map's own units, whatever its size on the screen.
fn point_to(tab: BrowserTab, x: Int, y: Int) { tab.point_at(css(".picker"), F64(x), F64(y)) }

test "the pointer picks a place and drags it, and leaves it there when it lets go" {
  set_time_limit(2m)
  tab = open_yarnbury()
  tab.click(marker(4))
  tab.click("Set a stone")

  // This is the landmark that was in hand, which a press would otherwise strike.
  point_to(tab, 681, 112)
  tab.pointer_down()
  expect stone_place(tab) == "at 681,112" and has_one(tab, ".sights.refused{at(681, 112)}")
  point_to(tab, 700, 60)
  tab.pointer_up()
  point_to(tab, 500, 500)
  expect stone_place(tab) == "at 700,60" and has_one(tab, ".sights:not(.refused){at(700, 60)}")
  expect tab.is_visible("8 strikes left")
  tab.press("space")
  expect has_one(tab, ".stop.struck{at(700, 60)}") and tab.is_visible("7 strikes left")
}

test "on a phone, a finger picks a place, and the buttons adjust it, with the map still in view" {
  set_time_limit(2m)
  tab = open_yarnbury()
  tab.resize(390, 800)
  tab.tap("Set a stone")
  tab.finger_down(css(".picker"), 600.0, 200.0)
  tab.finger_move(css(".picker"), 700.0, 100.0)
  tab.finger_up()
  expect stone_place(tab) == "at 700,100"
  for way in ["north", "north", "west"] { tab.tap("Move {way}") }
  tab.tap("Fine")
  for way in ["south", "east", "east"] { tab.tap("Move {way}") }
  expect stone_place(tab) == "at 692,81" and tab.bounding_box(css(".picker")).y >= 0.0
  expect not tab.overflows_horizontally(css("html"))
  tab.tap("With buns")
  expect has_one(tab, ".stop.struck{at(692, 81)}") and tab.has_text(css(".purse"), "1 bun")
}

test "the keys alone set a stone, from the gathering, a stroll, a holding or the way home" {
  set_time_limit(2m)
  tab = open_yarnbury()
  match each("gathering", "stroll", "holding", "home") {
    "stroll" => tab.press("space")
    "holding" => tab.focus(css("#holding-1"))
    "home" => {
      strike(tab, 29)
      walk_home(tab)
    }
    else => {}
  }

  tab.press("s")
  steer_to(tab, 240, 80)
  tab.press(each("space", "b"))
  expect has_one(tab, ".stop.struck{at(240, 80)}") and tab.is_visible("2 stones")
}

test "Space sets the stone after Tab has come back to the map, which isn't a button" {
  set_time_limit(2m)
  tab = open_yarnbury()
  tab.press("s")
  steer_to(tab, 300, 200)
  for key in ["tab", "shift+tab"] { tab.press(key) }
  expect has_one(tab, ".picker:focus")
  tab.press("space")
  expect tab.is_visible("2 stones")
}

test "a stone starts where the procession stands, and Cancel forgets its place and Fine" {
  tab = open_yarnbury()
  strike_named(tab, "Martlet Oak")
  for button in ["Set a stone", "Move north"] { tab.click(button) }
  expect stone_place(tab) == "at 681,122"
  for button in ["Fine", "Move north"] { tab.click(button) }
  expect stone_place(tab) == "at 681,121" and tab.attribute("Fine", "aria-pressed") == "true"
  for button in ["Cancel", "Set a stone"] { tab.click(button) }
  expect stone_place(tab) == "" and tab.attribute("Fine", "aria-pressed") == "false"
  for place in ["at 681,122", "at 681,112"] {
    tab.click("Move north")
    expect stone_place(tab) == place
  }
}

test "the stone can't be steered off the map" {
  tab = open_yarnbury()
  tab.press("s")
  for _ in 0..20 { tab.press("up") }
  expect stone_place(tab) == "at 283,0"
}

test "choosing halts the procession, and nothing else can be struck until it's over" {
  tab = open_yarnbury()
  tab.click("Set out")
  wait(500ms)
  tab.press("s")
  beadle = tab.attribute(css(".beadle"), "transform")
  for key in ["space", "b", "h"] { tab.press(key) }
  expect tab.is_disabled("Strike") and tab.is_disabled("With buns")
  wait(5s)
  tab.press("escape")
  wait(5s)
  expect tab.attribute(css(".beadle"), "transform") == beadle
  expect tab.is_visible("8 strikes left") and saved(tab) is none
  expect tab.texts(css(".leaf h2")) == ["Weeping Thorn"] and tab.is_visible("Walk on")
}

test "the years can't pass while a place is being chosen, or for a second afterward" {
  tab = open_after([:strike(29, false)])
  walk_home(tab)
  tab.click("Set a stone")
  wait(3s)
  expect not tab.is_visible("Let 25 years pass")
  tab.click("Cancel")
  wait(800ms)
  expect tab.is_disabled("Let 25 years pass")
  expect becomes_true(2s, () => tab.is_enabled("Let 25 years pass"))
}

test "a second press after a stone is set strikes nothing more" {
  tab = open_after([:strike(0, false)])
  tab.press("s")
  steer_to(tab, 400, 100)
  for _ in 0..2 { tab.press("space") }
  expect tab.is_visible("6 strikes left")
}

test "a choice ends when another tab moves, the parish changes, or the game starts again" {
  tab = open_after([:strike(0, false)])
  tab.press("s")
  steer_to(tab, 400, 100)
  match each("tab", "parish", "again") {
    "tab" => strike(open_tab("/"), 8)
    "parish" => choose_parish(tab, 3)
    else => start_again(tab)
  }

  expect not has_one(tab, ".picker") and not has_one(tab, ".vestry") and tab.is_visible("3 stones")
}

test "a choice outlasts another tab's move in another parish, and both games are saved" {
  set_time_limit(2m)
  tab = open_yarnbury()
  strike_named(tab, "Weeping Thorn")
  hold_stone(tab, 700, 60)
  other = open_parish(3)
  strike_named(other, "Raven Stone")
  expect stone_place(tab) == "at 700,60" and odds(tab) == "40%"
  tab.click("Strike")
  for it in [tab, other] { it.reload() }
  expect tab.is_visible("6 strikes left") and tab.is_visible("2 stones")
  expect other.is_visible("7 strikes left") and other.is_visible("3 stones")
}

test "S does nothing in a reckoning" {
  tab = after_a_mixed_walk()
  tab.press("s")
  tab.click("Gather the children")
  expect tab.is_visible("Rogation week, 1665")
}
