// The labels that name what's under the pointer, in parish 6.
import test_tabs { BoundingBox, BrowserTab, css, role, wait }
import ../player { marker, open_yarnbury }

with test_tabs

fn middle(box: BoundingBox) -> (F64, F64) { (box.x + box.width / 2.0, box.y + box.height / 2.0) }

// Moves the pointer to a place in the window, whatever is there.
fn move_to(tab: BrowserTab, x: F64, y: F64) { tab.point_at(css("body"), x, y) }

fn press(tab: BrowserTab) {
  tab.pointer_down()
  tab.pointer_up()
}

test "Bishop's Ford's label doesn't keep the pointer or a press from Lover's Elm" {
  set_time_limit(2m)
  tab = open_yarnbury()
  tab.resize(1280, 800)
  (_, from) = middle(tab.bounding_box(css(".stop[data-stop='6'] .symbol")))
  (x, to) = middle(tab.bounding_box(css(".stop[data-stop='7'] .symbol")))
  tab.hover(marker(6))
  wait(1s)
  expect tab.texts(role(:tooltip)) == ["Bishop's Ford"]
  steps = each(1, 12)
  for step in 1..=steps { move_to(tab, x, from + (to - from) * F64(step) / F64(steps)) }
  if each(true, false) {
    wait(1s)
    expect tab.texts(role(:tooltip)) == ["Lover's Elm"]
  }

  press(tab)
  expect tab.texts(css(".leaf h2")) == ["Lover's Elm"] and tab.is_visible("8 strikes left")
  press(tab)
  expect tab.count(css(".struck[data-stop='7']")) == 1 and tab.is_visible("7 strikes left")
}
