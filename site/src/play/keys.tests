import test_tabs { BrowserTab, becomes_true, css, role, wait }
import ../player {
  any_holding, has_one, marker, open_after, open_yarnbury, pass_years, press_pointer, saved,
  steer_to, stone_place, strike, tab_to, walk_home,
}
import ../rules/game { Move }

with test_tabs

test "a walk can be played with the keys alone" {
  set_time_limit(2m)
  tab = open_yarnbury()
  tab.press("space")
  for _ in 0..8 {
    tab.press("space")
    tab.press("right")
  }

  for stop in 0..8 {
    expect tab.texts(css(".struck[data-stop='{stop}'] .order")) == ["{stop + 1}"]
  }

  expect becomes_true(10s, () => tab.is_focused("Let 25 years pass"))
  tab.press("space")
  tab.press("space")
  expect tab.is_visible("Rogation week, 1665")
}

test "before setting out, only S and Space do anything, and a cancelled stone saves nothing" {
  tab = open_yarnbury()
  for key in ["b", "h", "right", "left", "u", "escape"] {
    tab.press(key)
    expect tab.is_visible("Rogation week, 1640")
  }

  for key in ["s", "up"] { tab.press(key) }
  expect stone_place(tab) == "at 283,136"
  tab.press("escape")
  expect tab.is_visible("Rogation week, 1640") and tab.is_focused("Set out")
  tab.press("space")
  expect tab.is_visible("Halt") and tab.is_visible("8 strikes left")
  expect tab.stored_keys(:local) == ["bounds-muted"]
}

test "Space strikes, and doesn't also press the button that was last clicked" {
  set_time_limit(2m)
  tab = open_yarnbury()
  tab.click("Set out")
  tab.click("Next")
  tab.press("space")
  expect tab.is_visible("7 strikes left") and tab.texts(css(".leaf h2")) == ["Weeping Elm"]
}

test "holding Space down strikes only once" {
  tab = open_yarnbury()
  tab.click("Set out")
  tab.key_down("space")
  wait(6s)
  tab.key_repeat("space")
  tab.key_up("space")
  expect tab.is_visible("7 strikes left")
}

test "a late press of Space doesn't throw away the strikes that are left" {
  tab = open_yarnbury()
  strike(tab, 0)
  walk_home(tab)
  tab.press("space")
  expect tab.is_visible("The walk is done")
}

test "Space on With buns strikes with buns" {
  set_time_limit(2m)
  tab = open_yarnbury()
  tab.click(marker(16))
  tab_to(tab, role(:button, "With buns"))
  tab.press("space")
  expect tab.is_visible("7 strikes left") and tab.has_text(css(".purse"), "1 bun")
}

// Tabs to the page's nth button and presses a key, in a browser of its own. Gives what then shows.
fn after_pressing(key: Str, nth: Int, is_home: Bool) -> Text {
  // A saved strike near the end saves a long walk.
  tab = open_after([:strike(27, false)], browser: key)
  tab.click(marker(29))
  if is_home {
    tab.click("Next")
    wait(2s)
  }

  var passed = 0
  while passed < nth {
    tab.press("tab")
    passed += tab.count(css("button:focus"))
  }

  tab.press(key)
  tab.screen()
}

test "on every button that Tab reaches during a walk, Space does what Enter does" {
  set_time_limit(4m)
  is_home = each(false, true)
  nth = each(1..=(if is_home { 6 } else { 9 }))
  expect after_pressing("space", nth, is_home) == after_pressing("enter", nth, is_home)
}

test "after Tab, Space strikes again once its button has gone, or after a click or a game's key" {
  set_time_limit(2m)
  tab = open_yarnbury()
  tab_to(tab, role(:button, "Set out"))
  tab.press("space")
  if each(false, true) {
    tab_to(tab, role(:button, "How to play"))
    if each(false, true) { tab.click("Next") } else { tab.press("right") }
  }

  tab.press("space")
  expect tab.is_visible("7 strikes left") and tab.count(css("dialog[open]")) == 0
}

test "Space lets the years pass once the last landmark is struck, even with strikes to spare" {
  tab = open_yarnbury()
  strike(tab, 29)
  walk_home(tab)
  tab.press("space")
  expect tab.is_visible("See the final map")
}

test "after a click on Take back, Space strikes, and a doubled press doesn't take that back" {
  set_time_limit(2m)
  tab = open_after(List.filled_by(8, stop => :strike(stop, false)))
  tab.click("Take back")
  for _ in 0..2 { tab.press("space") }
  expect tab.is_visible("0 strikes left")
  expect becomes_true(10s, () => tab.is_focused("Let 25 years pass"))
}

test "on Take back, Enter or Space takes back only one, however long it's held" {
  set_time_limit(2m)
  (tab, key) = (open_yarnbury(), each("enter", "space"))
  for stop in 0..3 { strike(tab, stop) }
  tab_to(tab, role(:button, "Take back"))
  tab.key_down(key)
  for _ in 0..2 { tab.key_repeat(key) }
  tab.key_up(key)
  expect tab.is_visible("6 strikes left")
}

test "the keys still work once a click has left Take back with nothing to take" {
  set_time_limit(2m)
  tab = open_after([:strike(4, false)])

  // This moves the test to Chromium, which has its own way with a disabled button's keys.
  tab.point_at("Take back", 40.0, 20.0)
  press_pointer(tab)
  expect tab.is_disabled("Take back")
  tab.press("space")
  expect tab.is_visible("7 strikes left")
}

// Holds a key down for three seconds, in which it comes 12 times.
fn hold(tab: BrowserTab, key: Str) {
  tab.key_down(key)
  for _ in 0..11 {
    wait(275ms)
    tab.key_repeat(key)
  }

  tab.key_up(key)
}

test "Space that's held on the eighth strike stops at the end of the walk" {
  set_time_limit(2m)
  tab = open_yarnbury()
  for stop in [0, 4, 6, 8, 16, 20, 21] { strike(tab, stop) }
  tab.click(marker(24))
  hold(tab, "space")
  expect tab.is_visible("The walk is done") and tab.is_focused("Let 25 years pass")
  if each(true, false) {
    tab.reload()
    expect tab.is_visible("0 strikes left") and tab.is_enabled("Take back")
    expect tab.texts(css("[aria-current] span")) == ["1640"]
  } else {
    expect tab.is_visible("0 strikes left") and tab.is_enabled("Take back")
    tab.press("space")
    expect tab.is_visible("1665: 4 of 8 spots remembered")
  }
}

type Situation =
  | gathering
  | third_in_hand
  | eighth_in_hand
  | eighth_is_a_stone
  | last_stop_in_hand
  | going_home
  | home
  | reckoning

// Brings a game to that point, in a browser of its own.
fn open_at(situation: Situation, browser: Str) -> BrowserTab {
  count = match situation {
    :gathering => 0
    :third_in_hand | :last_stop_in_hand => 2
    :eighth_in_hand | :eighth_is_a_stone => 7
    :going_home | :home | :reckoning => 8
  }

  tab = open_after(List.filled_by(count, index => Move.strike(3 * index, false)), browser: browser)
  match situation {
    :gathering | :going_home => {}
    :third_in_hand | :eighth_in_hand => tab.click("Next")
    :last_stop_in_hand => tab.click(marker(29))
    :home => walk_home(tab)
    :reckoning => pass_years(tab)
    :eighth_is_a_stone => {
      tab.press("s")
      steer_to(tab, 160, 540)
    }
  }

  tab
}

test "at any point of a walk, a key that's held makes just the move that a tap of it makes" {
  set_time_limit(4m)
  situation = each(Situation.all)
  key = each("space", "enter", "b", "u", "s", "h", "escape")
  (tapped, held) = (open_at(situation, "tapped"), open_at(situation, "held"))
  tapped.press(key)
  hold(held, key)
  expect saved(held) == saved(tapped)
  expect held.is_visible("Halt") == tapped.is_visible("Halt")
}

test "a held arrow repeats, from stop to stop, with a stone, and round the holdings" {
  set_time_limit(2m)
  tab = open_after([:strike(0, false)])
  hold(tab, "right")
  expect tab.attribute(css(".stop.in-hand"), "data-stop") == "12"
  hold(tab, "left")
  expect tab.attribute(css(".stop.in-hand"), "data-stop") == "1"
  tab.focus(css("#holding-1"))
  hold(tab, "down")
  expect tab.is_focused(css("#holding-13"))
  tab.press("s")
  steer_to(tab, 300, 200)
  hold(tab, "right")
  expect stone_place(tab) == "at 420,200"
}

fn with_martlet_oak_in_hand(width: Int, height: Int) -> BrowserTab {
  tab = open_yarnbury()
  tab.resize(width, height)
  strike(tab, 0)
  tab.click(marker(4))
  tab
}

// Presses Space, and expects that to strike Martlet Oak and scroll nothing.
fn expect_space_to_strike(tab: BrowserTab) {
  wait(1s)
  before = tab.bounding_boxes(css(".sheet, .leaf h2"))
  tab.press("space")
  wait(1s)
  expect has_one(tab, ".struck[data-stop='4']") and tab.is_visible("6 strikes left")
  expect tab.bounding_boxes(css(".sheet, .leaf h2")) == before
}

test "Space strikes after Tab has come to a holding, and presses Take back after Tab has come to that" {
  set_time_limit(2m)
  tab = with_martlet_oak_in_hand(each(1280, 390), 800)
  tab_to(tab, any_holding())
  tab.press("down")
  expect_space_to_strike(tab)
  tab_to(tab, role(:button, "Take back"))
  tab.press("space")
  expect tab.is_visible("7 strikes left")
}

test "wherever Tab stops during a walk, Space strikes unless that's a button" {
  set_time_limit(4m)

  // In so short a window the panel scrolls, which makes it a stop for Tab too.
  tab = with_martlet_oak_in_hand(844, 390)
  var struck_from = Set<Text>()
  for _ in 0..14 {
    tab.press("tab")
    if has_one(tab, "button:focus") { continue }
    for part in [".holding", ".leaf"] {
      if has_one(tab, "{part}:focus") { struck_from.add(part) }
    }

    expect_space_to_strike(tab)
    tab.press("u")
  }

  expect struck_from.size == 2
}
