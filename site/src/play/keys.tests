import test_tabs { BrowserTab, becomes_true, css, wait }
import ../player { marker, open_yarnbury, strike, walk_home }

with test_tabs

test "a walk can be played with the keys alone" {
  set_time_limit(2m)
  tab = open_yarnbury()
  tab.press("space")
  for _ in 0..8 {
    tab.press("space")
    tab.press("right")
  }

  expect tab.texts(css(".struck .order")) == ["1", "2", "3", "4", "5", "6", "7", "8"]
  expect becomes_true(10s, () => tab.is_focused("Let 25 years pass"))
  tab.press("space")
  tab.press("space")
  expect tab.is_visible("Rogation week, 1665")
}

test "Space strikes, and doesn't also press the button that was last clicked" {
  set_time_limit(2m)
  tab = open_yarnbury()
  tab.click("Set out")
  tab.click("Next")
  tab.press("space")
  expect tab.is_visible("7 strikes left") and tab.texts(css(".leaf h2")) == ["Weeping Elm"]
}

test "holding Space down strikes only once" {
  tab = open_yarnbury()
  tab.click("Set out")
  tab.key_down("space")
  wait(6s)
  tab.key_repeat("space")
  tab.key_up("space")
  expect tab.is_visible("7 strikes left")
}

test "a late press of Space doesn't throw away the strikes that are left" {
  tab = open_yarnbury()
  strike(tab, 0)
  walk_home(tab)
  tab.press("space")
  expect tab.is_visible("The walk is done")
}

fn tab_to(tab: BrowserTab, label: Str) {
  for _ in 0..20 {
    tab.press("tab")
    if tab.is_focused(label) { return }
  }

  panic("Tab never reached {label}")
}

test "Space on With buns strikes with buns" {
  set_time_limit(2m)
  tab = open_yarnbury()
  tab.click(marker(16))
  tab_to(tab, "With buns")
  tab.press("space")
  expect tab.is_visible("7 strikes left") and tab.has_text(css(".purse"), "1 bun")
}
