import test_tabs { css }
import ../play/old_saves { emberton_game, open_saved }
import ../player { after_a_mixed_walk, at, has_one, open_yarnbury, path_of, yarnbury_land }

with test_tabs

test "each neighbour's name is in its own corner, and the parish's is by its church" {
  tab = open_yarnbury()
  corners = [
    ("north_west", 24, 40, "Wyverwick"),
    ("north_east", 976, 40, "Cranworth"),
    ("south_east", 976, 776, "Hartworth"),
    ("south_west", 24, 776, "Emberfield"),
  ]
  for (parish, x, y, name) in corners {
    expect tab.texts(css(".name.in-{parish}[x='{x}'][y='{y}']")) == [name]
  }

  expect tab.texts(css("{at(500, 362)} .name.in-home")) == ["King's Yarnbury"]
  expect has_one(tab, ".map {at(500, 362)} .slate")
}

test "a plot is drawn with its own crop, and no other" {
  tab = open_yarnbury()
  pease_close = "M142,466L205,451L216,530L138,520Z"
  expect Crop.all.filter(crop => path_of(tab, ".plots.{crop.name}").contains(pease_close))
    == [:corn]
}

test "the parish's name goes once its church is outside the border" {
  tab = open_saved(emberton_game)
  expect tab.count(css(".name.in-home")) == 0
  tab.click("Show 1765")
  expect tab.texts(css(".name.in-home")) == ["Cold Emberton"]
}

test "the washes follow the even-odd rule, on a border that crosses itself" {
  tab = open_saved(emberton_game)
  border = "M565,61L662,120L776,170L860,237L895,228L785,198L491,126Z"
  expect path_of(tab, ".home-wash[clip-path='url(#inside)']") == border
  expect path_of(tab, "#inside [clip-rule='evenodd']") == border
  expect path_of(tab, "#outside [clip-rule='evenodd']") == "M0,0H1000V800H0Z" + border
  expect tab.count(css("[clip-path='url(#outside)'] .wash")) == 4
}

test "the neighbours' colours meet on the lines that decide whose a holding is" {
  tab = open_yarnbury()
  down = "M500,0L514,50L506,100L484,150L476,200L494,250L518,300L526,350L508,400L490,450L496,500"
    + "L500,550L514,600L506,650L484,700L476,750L494,800"
  across = "M0,400L50,414L100,406L150,384L200,376L250,394L300,418L350,426L400,408L450,390L500,396"
    + "L550,400L600,414L650,406L700,384L750,376L800,394L850,418L900,426L950,408L1000,390"
  expect path_of(tab, ".march") == down + across
  expect path_of(tab, ".wash.in-north_west") == down + "H0V0Z"
  expect path_of(tab, "#north path") == across + "V0H0Z"
  expect path_of(tab, "#south path") == across + "V800H0Z"
}

test "the ancient border is dotted in once it's no longer the border" {
  expect open_yarnbury().count(css(".ancient")) == 0
  tab = after_a_mixed_walk()
  expect path_of(tab, ".ancient") == paths.ring(yarnbury_land().ancient_border)
  expect tab.attribute(css("svg.map[role='group']"), "aria-label") == "King's Yarnbury in 1665"
}

test "the brook runs through every ford that stands, between its banks" {
  tab = after_a_mixed_walk()
  water = path_of(tab, ".water")
  fords = yarnbury_land().landmarks.filter(it => it.kind == :ford and it.since <= 1 < it.until)
  expect fords.all(
    ford => water.contains("{ford.at.x}.0,{ford.at.y}.0")
      or water.starts_with("M{ford.at.x},{ford.at.y}C")
  )
  expect path_of(tab, ".banks") == water
}
