// Helpers for page tests.
import json
import test_tabs { BrowserTab, becomes_true, css, open_tab, role }
import ./land/land { Land }
import ./rules/game { Move }

// The tests' answers are worked out by hand from the first walk of parish 6, King's Yarnbury.
//
//   stop  landmark       place     there in 1665  watching
//   0     Weeping Thorn  283,136   yes            everyone
//   4     Martlet Oak    681,122   yes            Caleb
//   6     Bishop's Ford  854,261   no             Jude, Hob, Ned, Caleb
//   8     Grey Stone     890,376   yes            Hob, Caleb
//   9     Martlet Elm    835,396   yes            Hob, Caleb
//   16    Palmer's Stone 543,724   yes            nobody
//   20    Badger Stone   220,556   yes            Hob
//   21    Badger Elm     133,509   yes            nobody
//   24    Grey Elm       79,355    yes            everyone
//
// Jude, Ned and Caleb will remember the walk, and Hob and Ellen won't.
pub fn yarnbury() -> Land { Land(6) }

// The sound is off, which lets most tests run in the simulated browser.
pub fn open_yarnbury(browser: Str = "tab") -> BrowserTab {
  tab = open_tab("/", browser: browser)
  tab.store(:local, "bounds-muted", "true")
  tab.set_frame_rate(10)
  tab
}

// Opens parish 6 with these moves already saved.
pub fn open_after(moves: [Move], browser: Str = "tab") -> BrowserTab {
  tab = open_yarnbury(browser: browser)
  progress = `{"moves":` + json.encode(moves) + "}"
  tab.store(:local, "bounds/6", `{"progress":` + progress + `,"place":1,"revision":0}`)
  tab
}

pub fn marker(stop: Int) -> Text { css(".stop[data-stop='{stop}']") }

pub fn strike(tab: BrowserTab, stop: Int, with_buns: Bool = false) {
  // If they're halted there already, as after taking back, a press on the landmark would strike it.
  is_halted_there = has_one(tab, ".stop.in-hand[data-stop='{stop}']") and tab.is_visible("Walk on")
  if not is_halted_there { tab.click(marker(stop)) }
  tab.click(if with_buns { "With buns" } else { "Strike" })
}

// Where the stone is being held, as the page tells it.
pub fn stone_place(tab: BrowserTab) -> Text { tab.texts(css(".choosing span")).join("") }

// Takes the stone that's being chosen to a place, by the keys alone.
pub fn steer_to(tab: BrowserTab, x: Int, y: Int) {
  tab.press("up")
  now = stone_place(tab).replace("at ", "").split(',').list().filter_map(it => it.to_int())
  for (gap, less, more) in [(x - now[0], "left", "right"), (y - now[1], "up", "down")] {
    key = if gap < 0 { less } else { more }
    for _ in 0..gap.abs() / 10 { tab.press(key) }
    for _ in 0..gap.abs() % 10 { tab.press("shift+{key}") }
  }

  expect stone_place(tab) == "at {x},{y}"
}

pub fn set_stone(tab: BrowserTab, x: Int, y: Int, with_buns: Bool = false) {
  tab.click("Set a stone")
  steer_to(tab, x, y)
  tab.click(if with_buns { "With buns" } else { "Strike" })
}

pub fn path_of(tab: BrowserTab, selector: Str) -> Text {
  tab.attribute(css(selector), "d") else panic("{selector} has no path")
}

// Selects what has been moved to a place on the map.
pub fn at(x: Int, y: Int) -> Text { "[transform='translate({x} {y})']" }

pub fn has_one(tab: BrowserTab, selector: Str) -> Bool { tab.count(css(selector)) == 1 }

// Goes to another parish by the list, with no reload.
pub fn choose_parish(tab: BrowserTab, parish: Int) {
  tab.click("Parishes")
  tab.click(css("a[href='?parish={parish}']"))
}

pub fn start_again(tab: BrowserTab) {
  tab.click("Parishes")
  tab.click("Start this one again")
  tab.click("Start again")
}

pub fn is_warned(tab: BrowserTab) -> Bool {
  tab.texts(role(:alert)).any(text => text.contains("couldn't be saved"))
}

// Goes to the last landmark and on past it, unless the strikes have run out and it's going anyway.
pub fn walk_home(tab: BrowserTab) {
  last = tab.count(css(".stop")) - 1
  if tab.count(css(".stop.open")) > 0 { tab.click(marker(last)) }
  if tab.is_enabled("Next") { tab.click("Next") }
  expect becomes_true(10s, () => tab.is_enabled("Let 25 years pass"))
}

pub fn pass_years(tab: BrowserTab) {
  walk_home(tab)
  tab.click("Let 25 years pass")
}

// Makes these moves through the page's own controls, and leaves each reckoning.
pub fn play(tab: BrowserTab, moves: [Move]) {
  for move in moves {
    match move {
      :strike(stop, with_buns) => strike(tab, stop, with_buns: with_buns)
      :set_stone(x, y, with_buns) => set_stone(tab, x, y, with_buns: with_buns)
      :take_back => tab.click("Take back")
      :pass_years => {
        pass_years(tab)
        tab.click(css(".book footer .primary"))
      }
    }
  }
}

// This has a spot with each fate.
pub fn after_a_mixed_walk() -> BrowserTab {
  tab = open_yarnbury()
  for stop in [0, 4, 6, 8, 16, 20] { strike(tab, stop) }
  strike(tab, 21, with_buns: true)
  pass_years(tab)
  tab
}
