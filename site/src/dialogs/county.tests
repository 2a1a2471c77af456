import test_tabs { BrowserTab, css, role, wait }
import ../play/old_saves { open_saved, pudton_game }
import ../player { has_one, open_yarnbury, path_of, play, strike }

with test_tabs

test "each parish keeps its own game, and Back returns to the last" {
  tab = open_yarnbury()
  strike(tab, 4)
  tab.click("Parishes")
  expect tab.texts(css(".county small"))[..2] == ["Under way, in 1640", "Not yet walked"]
  tab.click(css("a[href='?parish=3']"))
  expect not tab.is_visible(role(:dialog))
  expect tab.texts(css(".name.in-home")) == ["Cold Saxelcombe"] and tab.is_visible("8 strikes left")
  tab.back()
  expect tab.texts(css(".leaf h2")) == ["Martlet Oak"] and tab.is_visible("7 strikes left")
}

test "the county's parishes have different names" {
  tab = open_yarnbury()
  tab.click("Parishes")
  expect Set.of(tab.texts(css(".county b"))).size == 6
}

test "a parish that's found at random joins the list once it's begun" {
  tab = open_yarnbury()
  tab.click("Parishes")
  tab.click("A parish at random")
  expect tab.address().contains("?parish=")
  strike(tab, 0)
  tab.click("Parishes")
  expect tab.texts(css(".county b"))[6..] == tab.texts(css(".name.in-home"))
}

test "starting again asks first" {
  tab = open_yarnbury()
  strike(tab, 4)
  tab.click("Parishes")
  tab.click("Start this one again")
  tab.press("escape")
  expect tab.has_text(css(".purse"), "7 strikes left")
  tab.click("Start this one again")
  tab.click("Start again")
  expect not tab.is_visible(role(:dialog))
  tab.reload()
  expect tab.is_visible("8 strikes left")
}

test "the procession waits while the dialog is open" {
  tab = open_yarnbury()
  tab.click("Set out")
  tab.click("Parishes")
  wait(20s)
  tab.click("Close")
  expect tab.texts(css(".leaf h2")) == ["Weeping Thorn"]
}

test "a game that's under way has no score yet" {
  tab = open_yarnbury()
  play(tab, [:strike(0, false), :strike(4, false), :strike(24, false), :pass_years])
  tab.click("Parishes")
  expect tab.texts(css(".county [aria-current] small")) == ["Under way, in 1665"]
}

test "a finished game's score is kept as the best" {
  set_time_limit(4m)
  tab = open_yarnbury()
  play(tab, [:strike(0, false), :pass_years])
  tab.click("Try again")
  tab.click("Start again")
  tab.click("Parishes")
  expect tab.texts(css(".county [aria-current] small")) == ["Best: 13 of 40"]
}

test "a parish's card has its own name, its first and present borders, and its best score" {
  set_time_limit(4m)
  tab = open_saved(pudton_game)
  tab.click("Parishes")
  card = "a[href='?parish=60'][aria-current]"
  expect tab.texts(css("{card} b, {card} small")) == ["Nether Pudton", "Best: 20 of 40"]
  expect path_of(tab, "{card} .present-shape") == pudton_game.borders[7]
  expect path_of(tab, "{card} .ancient-shape") == path_of(tab, ".ancient")
  expect tab.texts(css("a[href='?parish=6'] b")) == ["King's Yarnbury"]
}

test "after the county come the six other parishes that were most lately begun" {
  set_time_limit(4m)
  tab = open_yarnbury()
  begun = [21, 27, 3, 23, 24, 25, 26, 22].map(number => "[{number},\{\"moves\":[]}]")
  tab.store(:local, "bounds", "\{\"parishes\":[{begun.join(",")}]}")
  tab.click("Parishes")
  expect tab.count(css(".county li")) == 12 and tab.is_disabled("Start this one again")
  for place, number in [6, 12, 3, 11, 16, 2, 22, 26, 25, 24, 23, 27] {
    expect has_one(tab, ".county li:nth-child({place + 1}) [href='?parish={number}']")
  }
}

// Opens the whole list, with a game under way in each of the parishes from 21 on.
fn list_after_beginning(count: Int) -> BrowserTab {
  tab = open_yarnbury()
  begun = List.filled_by(count, index => "[{21 + index}," + `{"moves":[{"strike":[4,false]}]}]`)
  tab.store(:local, "bounds", `{"parishes":[` + begun.join(",") + "]}")
  tab.click("Parishes")
  while tab.is_visible("Older parishes") { tab.click("Older parishes") }
  tab
}

test "a game can still be taken up after six more have been begun at random" {
  set_time_limit(4m)
  tab = list_after_beginning(7)
  tab.click(css("a[href='?parish=21']"))
  expect tab.is_visible("7 strikes left")
}

test "however many parishes have been begun, the list leads to each of them once" {
  set_time_limit(4m)
  count = each(0, 6, 12, 13)
  tab = list_after_beginning(count)
  expect tab.count(css(".county li")) == 6 + count
  for number in 21..21 + count { expect has_one(tab, "a[href='?parish={number}']") }
}

fn expect_after_the_county(tab: BrowserTab, numbers: [Int]) {
  tab.click("Parishes")
  expect tab.count(css(".county li")) == 6 + numbers.size
  for place, number in numbers {
    expect has_one(tab, ".county li:nth-child({place + 7}) [href='?parish={number}']")
  }

  tab.click("Close")
}

test "the parishes of an old save keep their order, behind those that have been begun since" {
  set_time_limit(4m)
  tab = open_yarnbury()
  begun = [500, 100, 300].map(number => "[{number}," + `{"moves":[{"strike":[0,false]}]}]`)
  tab.store(:local, "bounds", `{"parishes":[` + begun.join(",") + "]}")
  expect_after_the_county(tab, [300, 100, 500])
  tab.visit("/?parish=200")
  strike(tab, 0)
  tab.reload()
  expect_after_the_county(tab, [200, 300, 100, 500])

  // Going on with a game doesn't move it.
  for number in [150, 100, 200] {
    tab.visit("/?parish={number}")
    strike(tab, 3)
  }

  tab.reload()
  expect_after_the_county(tab, [150, 200, 300, 100, 500])
}
