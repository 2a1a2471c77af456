// The labels that name what's under the pointer, in parish 6.
import test_tabs { BoundingBox, BrowserTab, css, role, wait }
import ../player {
  after_a_mixed_walk, has_one, marker, open_after, open_yarnbury, press_pointer, stone_place,
}

with test_tabs

fn middle(box: BoundingBox) -> (F64, F64) { (box.x + box.width / 2.0, box.y + box.height / 2.0) }

// Moves the pointer to a place in the window, whatever is there.
fn move_to(tab: BrowserTab, x: F64, y: F64) { tab.point_at(css("body"), x, y) }

test "Bishop's Ford's label doesn't keep the pointer or a press from Lover's Elm" {
  set_time_limit(2m)
  tab = open_yarnbury()
  tab.resize(1280, 800)
  (_, from) = middle(tab.bounding_box(css(".stop[data-stop='6'] .symbol")))
  (x, to) = middle(tab.bounding_box(css(".stop[data-stop='7'] .symbol")))
  tab.hover(marker(6))
  wait(1s)
  expect tab.texts(role(:tooltip)) == ["Bishop's Ford"]
  steps = each(1, 12)
  for step in 1..=steps { move_to(tab, x, from + (to - from) * F64(step) / F64(steps)) }
  if each(true, false) {
    wait(1s)
    expect tab.texts(role(:tooltip)) == ["Lover's Elm"]
  }

  press_pointer(tab)
  expect tab.texts(css(".leaf h2")) == ["Lover's Elm"] and tab.is_visible("8 strikes left")
  press_pointer(tab)
  expect tab.count(css(".struck[data-stop='7']")) == 1 and tab.is_visible("7 strikes left")
}

// What the page shows once the pointer has rested.
fn pointed_at(tab: BrowserTab) -> (List<Text>, Bool) {
  wait(500ms)
  (tab.texts(role(:tooltip)), has_one(tab, ".sheet:hover"))
}

test "on every map, pointing at a place gives the same whether or not a label was lying over it" {
  set_time_limit(4m)
  (tab, labelled) = match each("walk", "reckoning", "tithe map") {
    "walk" => (open_yarnbury(), ".stop, .holding")
    "reckoning" => (after_a_mixed_walk(), ".map [data-tip]")
    else => (open_after([:set_stone(700, 60, false), :pass_years]), ".map [data-tip]")
  }

  tab.resize(each(1280, 390), 800)
  wait(3s)
  boxes = tab.bounding_boxes(css(labelled))
  var tried = 0
  for index in reverse 0..boxes.size by 7 {
    (x, y) = middle(boxes[index])
    move_to(tab, x, y)
    if pointed_at(tab).0.is_empty() { continue }
    (label_x, label_y) = middle(tab.bounding_box(role(:tooltip)))
    move_to(tab, label_x, label_y)
    under_label = pointed_at(tab)
    move_to(tab, 1.0, 1.0)
    expect pointed_at(tab).0.is_empty()
    move_to(tab, label_x, label_y)
    expect under_label == pointed_at(tab)
    tried += 1
  }

  expect tried >= 4
}

test "a press on a label picks the stone's place beneath it" {
  set_time_limit(2m)
  tab = open_yarnbury()
  tab.resize(390, 800)
  tab.click("Set a stone")

  // A holding's label comes with the focus. In a narrow window, the header's fall on the map too.
  if each(true, false) { tab.press("shift+tab") } else { tab.hover("Parishes") }
  wait(1s)
  (x, y) = middle(tab.bounding_box(role(:tooltip)))
  move_to(tab, x, y)
  press_pointer(tab)
  map = tab.bounding_box(css(".picker"))
  (east, south) = ((x - map.x) * 1000.0 / map.width, (y - map.y) * 1000.0 / map.width)
  expect stone_place(tab) == "at {east.to_fixed(0)},{south.to_fixed(0)}"
}
