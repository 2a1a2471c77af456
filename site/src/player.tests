// The helpers that page tests share.
import json
import test_tabs { BrowserTab, becomes_true, css, open_blank_tab, role }
import ./land/land { Land }
import ./rules/game { Move }

// The tests' answers are worked out by hand from the first walk of parish 6, King's Yarnbury.
//
//   stop  landmark       place     there in 1665  watching
//   0     Weeping Thorn  283,136   yes            everyone
//   4     Martlet Oak    681,122   yes            Caleb
//   6     Bishop's Ford  854,261   no             Jude, Hob, Ned, Caleb
//   8     Grey Stone     890,376   yes            Hob, Caleb
//   9     Martlet Elm    835,396   yes            Hob, Caleb
//   16    Palmer's Stone 543,724   yes            nobody
//   20    Badger Stone   220,556   yes            Hob
//   21    Badger Elm     133,509   yes            nobody
//   24    Grey Elm       79,355    yes            everyone
//
// Jude, Ned and Caleb will remember the walk, and Hob and Ellen won't.
pub fn yarnbury_land() -> Land { Land(6) }

// A tab that has yet to load the page. The sound is off, which lets most tests run in the simulated
// browser, and there are few frames, which makes a walk quick.
fn quiet_tab(browser: Str) -> BrowserTab {
  tab = open_blank_tab(browser: browser)
  tab.store(:local, "bounds-muted", "true")
  tab.set_frame_rate(10)
  tab
}

// Parish 6 is the one that an address with no parish gives.
pub fn open_yarnbury(browser: Str = "tab") -> BrowserTab {
  tab = quiet_tab(browser)
  tab.visit("/")
  tab
}

pub fn open_parish(parish: Int) -> BrowserTab {
  tab = quiet_tab("tab")
  tab.visit("/?parish={parish}")
  tab
}

// Opens a parish that has no save of its own, with this as the save that parishes once shared.
pub fn open_with_shared_save(text: Str, parish: Int, browser: Str = "tab") -> BrowserTab {
  tab = quiet_tab(browser)
  tab.store(:local, "bounds", text)
  tab.store(:local, "bounds/{parish}", none)
  tab.visit("/?parish={parish}")
  tab
}

// What a tab would store as a parish's own save.
pub fn own_save(progress: Str, revision: Int = 0) -> Text {
  `{"progress":` + progress + `,"place":1,"revision":` + "{revision}}"
}

// Opens parish 6 with these moves already saved.
pub fn open_after(moves: [Move], browser: Str = "tab") -> BrowserTab {
  tab = open_yarnbury(browser: browser)
  tab.store(:local, "bounds/6", own_save(`{"moves":` + json.encode(moves) + "}"))
  tab
}

pub fn marker(stop: Int) -> Text { css(".stop[data-stop='{stop}']") }
pub fn marker_named(name: Str) -> Text { css(".stop[data-tip=\"{name}\"]") }

fn stop_named(tab: BrowserTab, name: Str) -> Int {
  tab.attribute(marker_named(name), "data-stop")?.to_int() else panic("{name} isn't a stop")
}

pub fn strike(tab: BrowserTab, stop: Int, with_buns: Bool = false) {
  // If they're halted there already, as after taking back, a press on the landmark would strike it.
  is_halted_there = has_one(tab, ".stop.in-hand[data-stop='{stop}']") and tab.is_visible("Walk on")
  if not is_halted_there { tab.click(marker(stop)) }
  tab.click(if with_buns { "With buns" } else { "Strike" })
}

pub fn strike_named(tab: BrowserTab, name: Str, with_buns: Bool = false) {
  strike(tab, stop_named(tab, name), with_buns: with_buns)
}

// Presses Tab, or another key, until the focus is on a target.
pub fn tab_to(tab: BrowserTab, target: Str, key: Str = "tab") {
  for _ in 0..30 {
    tab.press(key)
    if tab.count(target) == 1 and tab.is_focused(target) { return }
  }

  panic("{key} never reached {target}")
}

// A target for `tab_to`.
pub fn any_holding() -> Text { css(".holding:focus") }

// Presses wherever the pointer is.
pub fn press_pointer(tab: BrowserTab) {
  tab.pointer_down()
  tab.pointer_up()
}

// Presses the middle of part of a stop's drawing, whatever may lie over it.
pub fn press_on(tab: BrowserTab, stop: Int, part: Str) {
  box = tab.bounding_box(css(".stop[data-stop='{stop}'] {part}"))
  tab.point_at(css("main"), box.x + box.width / 2.0, box.y + box.height / 2.0)
  press_pointer(tab)
}

// The name of the stop in hand, its odds, and the children who would see it struck.
pub fn in_hand(tab: BrowserTab) -> Text? { tab.attribute(css(".stop.in-hand"), "data-tip") }
pub fn odds(tab: BrowserTab) -> Text { tab.texts(css(".sum dd")).last() else "" }
pub fn watching(tab: BrowserTab) -> List<Text> { tab.texts(css(".children li:not(.away) b")) }

// A stop's place in the walk, counting from 1, and the odds that the map gives for it.
pub fn order_and_odds(tab: BrowserTab, name: Str) -> (Int, Text) {
  stop = stop_named(tab, name)
  (stop + 1, tab.texts(css(".stop[data-stop='{stop}'] .odds")).join(""))
}

// The strikes, buns and stones that are left, and the number of stops.
pub fn counts(tab: BrowserTab) -> List<Int> {
  tab.texts(css(".purse > span")).filter_map(text => text.cut(' ').0.to_int())
    + [tab.count(css(".stop"))]
}

// Parish 6's own save.
pub fn saved(tab: BrowserTab) -> Text? { tab.stored(:local, "bounds/6") }

pub fn objections(tab: BrowserTab) -> List<Text> { tab.texts(css(".objections p")) }

// Where the stone is being held, as the page tells it.
pub fn stone_place(tab: BrowserTab) -> Text { tab.texts(css(".choosing span")).join("") }

// Takes the stone that's being chosen to a place, by the keys alone.
pub fn steer_to(tab: BrowserTab, x: Int, y: Int) {
  tab.press("up")
  now = stone_place(tab).replace("at ", "").split(',').list().filter_map(it => it.to_int())
  for (gap, less, more) in [(x - now[0], "left", "right"), (y - now[1], "up", "down")] {
    key = if gap < 0 { less } else { more }
    for _ in 0..gap.abs() / 10 { tab.press(key) }
    for _ in 0..gap.abs() % 10 { tab.press("shift+{key}") }
  }

  expect stone_place(tab) == "at {x},{y}"
}

pub fn hold_stone(tab: BrowserTab, x: Int, y: Int) {
  tab.click("Set a stone")
  steer_to(tab, x, y)
}

pub fn set_stone(tab: BrowserTab, x: Int, y: Int, with_buns: Bool = false) {
  hold_stone(tab, x, y)
  tab.click(if with_buns { "With buns" } else { "Strike" })
}

pub fn path_of(tab: BrowserTab, selector: Str) -> Text {
  tab.attribute(css(selector), "d") else panic("{selector} has no path")
}

// Selects what has been moved to a place on the map.
pub fn at(x: Int, y: Int) -> Text { "[transform='translate({x} {y})']" }

pub fn has_one(tab: BrowserTab, selector: Str) -> Bool { tab.count(css(selector)) == 1 }

// Whether something is wholly inside the tithe map's frame.
pub fn is_in_frame(tab: BrowserTab, selector: Str) -> Bool {
  (box, frame) = (tab.bounding_box(css(selector)), tab.bounding_box(css(".zoomable-frame")))
  frame.x <= box.x
    and box.x + box.width <= frame.x + frame.width
    and frame.y <= box.y
    and box.y + box.height <= frame.y + frame.height
}

// Goes to another parish by the list, with no reload.
pub fn choose_parish(tab: BrowserTab, parish: Int) {
  tab.click("Parishes")
  tab.click(css("a[href='?parish={parish}']"))
}

pub fn start_again(tab: BrowserTab) {
  tab.click("Parishes")
  tab.click("Start this one again")
  tab.click("Start again")
}

pub fn is_warned(tab: BrowserTab) -> Bool {
  tab.texts(role(:alert)).any(text => text.contains("couldn't be saved"))
}

// Goes to the last landmark and on past it, unless the strikes have run out and it's going anyway.
pub fn walk_home(tab: BrowserTab) {
  last = tab.count(css(".stop")) - 1
  if tab.count(css(".stop.open")) > 0 { tab.click(marker(last)) }
  if tab.is_enabled("Next") { tab.click("Next") }
  expect becomes_true(10s, () => tab.is_enabled("Let 25 years pass"))
}

pub fn pass_years(tab: BrowserTab) {
  walk_home(tab)
  tab.click("Let 25 years pass")
}

pub fn next_walk(tab: BrowserTab) {
  pass_years(tab)
  tab.click("Gather the children")
}

// Makes these moves through the page's own controls, and leaves each reckoning.
pub fn play(tab: BrowserTab, moves: [Move]) {
  for move in moves {
    match move {
      :strike(stop, with_buns) => strike(tab, stop, with_buns: with_buns)
      :set_stone(x, y, with_buns) => set_stone(tab, x, y, with_buns: with_buns)
      :take_back => tab.click("Take back")
      :pass_years => {
        pass_years(tab)
        tab.click(css(".book footer .primary"))
      }
    }
  }
}

// This has a spot with each fate.
pub fn after_a_mixed_walk() -> BrowserTab {
  tab = open_yarnbury()
  for stop in [0, 4, 6, 8, 16, 20] { strike(tab, stop) }
  strike(tab, 21, with_buns: true)
  pass_years(tab)
  tab
}
