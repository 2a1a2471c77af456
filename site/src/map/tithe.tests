import test_tabs { BrowserTab, css, wait }
import ../land/land { Land }
import ../play/old_saves { open_saved, pudton_game }
import ../player {
  at, has_one, is_in_frame, next_walk, open_parish, pass_years, set_stone, strike_named,
}

with test_tabs

test "each holding that moved has its own number on it, which is pale if it came back" {
  tab = open_saved(pudton_game)
  for holding in Land(pudton_game.parish).holdings {
    (tag, number) = (".tag{at(holding.at.x, holding.at.y)}", holding.number)
    has_moved = pudton_game.astray.has(number) or pudton_game.returned.has(number)
    expect tab.texts(css(tag)).join("") == if has_moved { "{number}" } else { "" }
    expect has_one(tab, "{tag}.returned") == pudton_game.returned.has(number)
  }
}

test "the borders before the year that's shown are drawn faintly, and none after it" {
  tab = open_saved(pudton_game)
  expect tab.count(css(".earlier")) == 7
  tab.click("Show 1715")
  expect tab.count(css(".earlier")) == 2
  for border in pudton_game.borders[..2] { expect has_one(tab, ".earlier[d='{border}']") }
  expect has_one(tab, ".changed-hands[fill-rule='evenodd'][d$='{pudton_game.borders[2]}']")
}

fn see_the_final_map(tab: BrowserTab) {
  pass_years(tab)
  tab.click("See the final map")
}

fn is_clear_of_the_year(tab: BrowserTab, selector: Str) -> Bool {
  not tab.bounding_box(css(selector)).overlaps(tab.bounding_box(css(".cartouche")))
}

test "in parish 304, the year is clear of Mount Folly and its number" {
  set_time_limit(2m)
  tab = open_parish(304)
  see_the_final_map(tab)
  tab.resize(each(1280, 390), 800)
  expect tab.texts(css(".cartouche")) == ["1840"] and tab.texts(css(".tag{at(494, 65)}")) == ["4"]
  expect is_clear_of_the_year(tab, ".tag{at(494, 65)}")
  expect is_clear_of_the_year(tab, ".holding[data-tip^='Mount Folly']")

  // The numbers are enlarged on a phone, but not so much that one hides another.
  expect tab.bounding_box(css(".tag{at(494, 65)} text")).height >= 7.0
  tags = tab.bounding_boxes(css(".map .tag"))
  for index, tag in tags { expect not tags[..index].any(other => other.overlaps(tag)) }
}

// The final map of a game in parish 3, whose stone is as far north as one can be.
fn with_a_stone_at_the_top() -> BrowserTab {
  tab = open_parish(3)
  strike_named(tab, "Raven Stone")
  set_stone(tab, 440, 34, with_buns: true)
  strike_named(tab, "Maiden Elm", with_buns: true)
  for name in ["Hermit's Oak", "Beggar's Elm", "Gospel Stone"] { strike_named(tab, name) }
  next_walk(tab)
  see_the_final_map(tab)
  tab
}

test "in parish 3, the year is clear of a set stone, Weaver's Cot and its number, even at full zoom" {
  set_time_limit(8m)
  tab = with_a_stone_at_the_top()
  tab.resize(each(1280, 390), 800)
  tab.click("Show 1665")
  expect tab.texts(css(".summary b")) == ["13 of 40"]
    and tab.texts(css(".tag{at(461, 49)}")) == ["5"]
  if each(false, true) {
    for _ in 0..2 { tab.click("Zoom in") }
    tab.focus(css(".zoomable-frame"))
    for _ in 0..20 { tab.press("up") }
    wait(1s)
  }

  expect tab.texts(css(".cartouche")) == ["1665"]
  for part in [".set-stone", ".holding[data-tip^=\"Weaver's Cot\"]", ".tag{at(461, 49)}"] {
    expect is_clear_of_the_year(tab, part)
    expect tab.bounding_box(css(part)).overlaps(tab.bounding_box(css(".zoomable-frame")))
  }
}

test "on a phone, a stone at the very top is wholly inside the frame, with its tip" {
  set_time_limit(8m)
  tab = with_a_stone_at_the_top()
  tab.resize(390, 800)
  expect is_in_frame(tab, ".set-stone")
}

// A holding or a stone can be almost anywhere, and the zoomed map moves, so no place on it is safe.
test "in any window and at any zoom, the year is large, in view, and outside the map's frame" {
  set_time_limit(2m)
  tab = open_saved(pudton_game)
  (width, height) = each((1280, 800), (1920, 700), (390, 800), (844, 390), (800, 1200))
  tab.resize(width, height)
  for _ in 0..2 {
    (year, frame) = (tab.bounding_box(css(".cartouche")), tab.bounding_box(css(".zoomable-frame")))
    expect not year.overlaps(frame) and year.height >= 18.0
    expect year.y >= 0.0 and 0.0 <= year.x <= F64(width) - year.width

    // The year takes no room that the map or the row of years needs.
    years = tab.bounding_box(css(".timeline"))
    expect years.y + years.height <= F64(height) and not tab.overflows_horizontally(css("html"))
    tab.click("Zoom in")
    wait(1s)
  }
}
