import test_tabs { BoundingBox, BrowserTab, css, wait }
import ../play/old_saves { open_saved, pudton }
import ../player { has_one }

with test_tabs

fn box_of(tab: BrowserTab, selector: Str) -> BoundingBox { tab.bounding_box(css(selector)) }

fn is_in_frame(tab: BrowserTab, holding: Str) -> Bool {
  (box, frame) = (box_of(tab, holding), box_of(tab, ".zoomable-frame"))
  frame.x <= box.x
    and box.x + box.width <= frame.x + frame.width
    and frame.y <= box.y
    and box.y + box.height <= frame.y + frame.height
}

fn zoom_in(tab: BrowserTab, times: Int) {
  for _ in 0..times { tab.click("Zoom in") }
  wait(1s)
}

fn tab_to_the_holdings(tab: BrowserTab, key: Str) {
  for _ in 0..30 {
    tab.press(key)
    if has_one(tab, ".holding:focus") { return }
  }

  panic("{key} never reached a holding")
}

test "the zoomed tithe map shows each holding that the keyboard comes to, at the same zoom" {
  set_time_limit(4m)
  tab = open_saved(pudton)
  zoom_in(tab, 2)
  width = box_of(tab, ".map").width
  tab_to_the_holdings(tab, "tab")
  expect has_one(tab, ".holding:focus[data-tip^='Pudding Bag']")
    and is_in_frame(tab, ".holding:focus")
  for _ in 0..40 {
    tab.press("down")
    expect is_in_frame(tab, ".holding:focus") and (box_of(tab, ".map").width - width).abs() < 0.01
  }
}
