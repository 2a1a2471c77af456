import test_tabs { css, wait }
import ../player { after_a_mixed_walk, has_one, marker, marker_named, open_yarnbury }

with test_tabs

test "the beadle stops just short of the landmark, with the children in line behind" {
  tab = after_a_mixed_walk()
  tab.click("Gather the children")
  tab.click(marker_named("Martlet Oak"))
  wait(3s)

  // They come from 283,136 toward 681,122, and stop 398 along that leg.
  expect tab.attribute(css(".beadle"), "transform") == "translate(663.8,122.6)"
  expect has_one(tab, "[transform='translate(647.8,123.2)'] > .follower.child-farm")
  expect has_one(tab, "[transform='translate(599.8,124.9)'] > .follower.child-rover")
}

test "the children who wander off, on the map and close up, are those who won't see the strike" {
  tab = open_yarnbury()
  tab.click(marker(9))
  for prospect in ["farm", "dairy", "dreamer"] {
    expect has_one(tab, ".follower.away.child-{prospect}")
    expect has_one(tab, ".onlooker.strayed.child-{prospect}")
  }
}
