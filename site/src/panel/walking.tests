import test_tabs { css }
import ../player { after_a_mixed_walk, has_one, marker, open_yarnbury, steer_to, strike, walk_home }

with test_tabs

test "the first page names the parish, the strikes, the last year and each landmark's odds" {
  tab = open_yarnbury()
  expect tab.has_text(css(".leaf"), "King's Yarnbury has no map")
  expect tab.texts(css(".leaf p b")) == ["Strike up to 8 landmarks"]
  expect tab.is_visible("Keep every cottage, well and field in its own parish until 1840.")
  expect tab.texts(css(".lifespans figcaption")) == ["The chance of lasting 25 years"]
  for place, (kind, noun, odds) in [
    ("stone", "Stone", "100%"),
    ("oak", "Oak", "88%"),
    ("elm", "Elm", "78%"),
    ("thorn", "Thorn", "68%"),
    ("ford", "Ford", "60%"),
  ] {
    item = ".lifespans li:nth-child({place + 1})"
    expect has_one(tab, "{item} .{kind}")
      and tab.texts(css("{item} span, {item} b")) == [noun, odds]
  }
}

test "the first page explains the stones, and on a phone its caption is clear of the buttons" {
  set_time_limit(2m)
  tab = open_yarnbury()
  tab.resize(390, 800)
  tab.visit("/?parish={each(6, 12, 3, 11, 16, 2)}")
  expect tab.has_text(css(".leaf"), "You can also set 3 stones, to make corners of your own.")
  caption = tab.bounding_box(css(".lifespans figcaption"))

  // There's a line to spare, since a phone's own font may be wider.
  expect caption.y + 2.0 * caption.height <= tab.bounding_box(css(".book footer")).y
}

test "on a phone, all that a stone would do is in view between the map and the buttons" {
  set_time_limit(2m)
  tab = open_yarnbury()
  tab.resize(390, 800)
  tab.press("s")
  steer_to(tab, 300, 200)
  forecast = tab.bounding_box(css(".forecast"))
  expect forecast.y + forecast.height <= tab.bounding_box(css(".book footer")).y
  expect tab.bounding_box(css(".picker")).y >= 0.0
}

test "each child is listed with a prospect and its odds, or with what they've gone off to do" {
  tab = open_yarnbury()
  tab.click(marker(9))
  expect tab.texts(css(".children b")) == ["Jude", "Hob", "Ellen", "Ned", "Caleb"]
  expect tab.texts(css(".children span:not(.chance)")) == [
    "chasing a hare", "bound to the smith", "birds'-nesting", "stuck in the mud",
    "talks of the sea",
  ]
  expect tab.texts(css(".children .child-rover b")) == ["Caleb"]
  tab.click(marker(24))
  expect tab.texts(css(".children .chance")) == ["90%", "80%", "70%", "50%", "40%"]
}

test "a later walk begins by showing its own children, with nobody away" {
  tab = after_a_mixed_walk()
  tab.click("Gather the children")
  expect tab.texts(css(".children b")) == ["Hob", "Wat", "Grace", "Noll", "Perkin"]
  expect tab.count(css(".away, .strayed")) == 0 and tab.count(css(".onlooker .figure")) == 5
  expect tab.texts(css(".children .chance")) == ["90%", "80%", "70%", "50%", "40%"]
}

test "the card is coloured for the spot's odds, and not for the landmark's or the children's" {
  tab = open_yarnbury()
  tab.click(marker(4))
  expect tab.texts(css(".sum dt")) == ["still there", "recalled", "survives"]
  expect tab.texts(css(".sum dd")) == ["88%", "40%", "35%"]
  expect tab.texts(css(".sum .poor dd")) == ["35%"]
  tab.click(marker(6))
  expect tab.texts(css(".sum dd")) == ["60%", "99%", "60%"]
  expect tab.texts(css(".sum .fair dd")) == ["60%"]
}

test "the close view has the landmark in hand, and buns only for a strike that had them" {
  tab = open_yarnbury()
  expect has_one(tab, ".scene .slate") and not has_one(tab, ".scene .subject")
  strike(tab, 4)
  expect has_one(tab, ".scene.beaten .subject .oak") and tab.count(css(".scene .bun")) == 0
  tab.click(marker(6))
  expect has_one(tab, ".scene:not(.beaten) .subject .ford") and not has_one(tab, ".thwack")
}

test "the purse shows what has been spent, and a struck landmark has no offer" {
  tab = open_yarnbury()
  for stop in [0, 4] { strike(tab, stop) }
  strike(tab, 6, with_buns: true)
  expect tab.count(css(".purse .wand")) == 8 and tab.count(css(".purse .wand.spent")) == 3
  expect tab.count(css(".purse .bun")) == 2 and tab.count(css(".purse .bun.spent")) == 1
  expect tab.is_disabled("Strike") and tab.count(css(".offer")) == 0
}

test "the hint gives way to the forecast, which ends by counting just the struck spots" {
  tab = open_yarnbury()
  tab.click(marker(0))
  expect has_one(tab, ".hint") and not has_one(tab, ".forecast")
  tab.click("Strike")
  for stop in [4, 8, 21] { strike(tab, stop) }
  expect has_one(tab, ".forecast") and not has_one(tab, ".hint")

  // These are the four that reckoning.tests finds to leave 16 astray.
  walk_home(tab)
  expect tab.is_visible("You struck 4 spots.") and tab.texts(css(".forecast b")) == ["24 of 40"]
  expect tab.is_disabled("Next") and tab.is_disabled("Walk on") and tab.is_enabled("Back")
}

test "the years can't pass until the procession is home, and Back undoes a start for home" {
  tab = open_yarnbury()
  tab.click(marker(29))
  tab.click("Next")
  expect tab.is_disabled("Let 25 years pass")
  tab.click("Back")
  expect tab.texts(css(".leaf h2")) == ["Tinker's Elm"]
}

test "the warning of a late start begins past halfway, and ends with the first strike" {
  tab = open_yarnbury()
  tab.click(marker(15))
  expect not has_one(tab, ".warning-text")
  tab.click(marker(16))
  expect tab.has_text(css(".warning-text"), "gives up the 16 landmarks")
  tab.click("Strike")
  expect not has_one(tab, ".warning-text")
}
