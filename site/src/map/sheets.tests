import test_tabs { BoundingBox, BrowserTab, css, role, wait }
import ../play/old_saves { open_saved, pudton_game }
import ../player { any_holding, has_one, is_in_frame, press_pointer, tab_to }

with test_tabs

fn box_of(tab: BrowserTab, selector: Str) -> BoundingBox { tab.bounding_box(css(selector)) }

fn zoom_in(tab: BrowserTab, times: Int) {
  for _ in 0..times { tab.click("Zoom in") }
  wait(1s)
}

test "the zoomed tithe map shows each holding that the keyboard comes to, at the same zoom" {
  set_time_limit(4m)
  tab = open_saved(pudton_game)
  zoom_in(tab, 2)
  width = box_of(tab, ".map").width
  tab_to(tab, any_holding())
  expect has_one(tab, ".holding:focus[data-tip^='Pudding Bag']")
    and is_in_frame(tab, ".holding:focus")
  for _ in 0..40 {
    tab.press("down")
    expect is_in_frame(tab, ".holding:focus") and (box_of(tab, ".map").width - width).abs() < 0.01
  }
}

// Takes a step that brings the focus to a holding.
fn expect_shown_by(tab: BrowserTab, number: Int, step: fn()) {
  holding = "#holding-{number}"
  (before, was_in_frame) = (box_of(tab, ".map"), is_in_frame(tab, holding))
  step()
  after = box_of(tab, ".map")
  expect has_one(tab, "{holding}:focus") and is_in_frame(tab, holding)
  expect (after.width - before.width).abs() < 0.01
  if was_in_frame { expect after == before }

  // A phone's page can scroll, and mustn't go off after a holding that was out of the frame.
  expect box_of(tab, holding).y >= 0.0
}

test "at any zoom and size, however the keyboard comes to a holding, the map moves only if it must" {
  set_time_limit(16m)
  tab = open_saved(pudton_game)
  (width, times) = each((1280, 0), (1280, 1), (1280, 2), (390, 1), (390, 2))
  tab.resize(width, 800)
  zoom_in(tab, times)
  expect_shown_by(tab, 1, () => tab_to(tab, any_holding()))
  for number in reverse 1..=40 { expect_shown_by(tab, number, () => tab.press("up")) }

  // The arrows pan while the frame has the focus. Tab then comes to the holding from either side.
  for key in ["tab", "shift+tab"] {
    tab.focus(css(".zoomable-frame"))
    for _ in 0..8 { tab.press("right") }
    wait(1s)
    expect is_in_frame(tab, "#holding-1") == (times == 0)
    if key == "shift+tab" { tab.focus("Show 1640") }
    expect_shown_by(tab, 1, () => tab_to(tab, any_holding(), key: key))
  }
}

test "a press on a holding that's half out of the frame leaves the map still, until a key is pressed" {
  set_time_limit(4m)
  tab = open_saved(pudton_game)
  zoom_in(tab, 1)
  (before, holding) = (box_of(tab, ".map"), box_of(tab, "#holding-1"))
  expect not is_in_frame(tab, "#holding-1")
  tab.point_at(css("main"), holding.x + holding.width * 0.8, holding.y + holding.height * 0.8)
  press_pointer(tab)
  wait(1s)
  expect has_one(tab, "#holding-1:focus") and box_of(tab, ".map") == before
  tab.press("up")
  tab.press("down")
  expect is_in_frame(tab, "#holding-1:focus")
}

test "the name of a holding that the map has moved to is beside it" {
  set_time_limit(4m)
  tab = open_saved(pudton_game)
  zoom_in(tab, 2)
  tab_to(tab, any_holding())
  for _ in 0..4 {
    wait(1s)
    (holding, tip) = (box_of(tab, ".holding:focus"), tab.bounding_box(role(:tooltip)))
    expect tip.overlaps(BoundingBox {
      ..holding,
      y: holding.y - 20.0,
      height: holding.height + 40.0,
    })

    tab.press("up")
  }
}
