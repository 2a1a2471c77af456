import test_tabs { becomes_true, css }
import ../play/old_saves { open_before_year, yarnbury_game }
import ../player {
  after_a_mixed_walk, marker_named, open_yarnbury, pass_years, path_of, strike, walk_home,
}

with test_tabs

test "the reckoning says what became of each spot and each child" {
  tab = after_a_mixed_walk()
  expect tab.texts(css(".leaf h2")) == ["1665: 4 of 7 spots remembered"]
  expect tab.texts(css(".spots li")) == [
    "Weeping Thorn is remembered by Jude, Ned and Caleb.",
    "Martlet Oak is remembered by Caleb.",
    "Bishop's Ford was left dry when the brook shifted.",
    "Grey Stone is remembered by Caleb.",
    "Palmer's Stone is forgotten, as no child saw it struck.",
    "Badger Stone is forgotten, as only Hob saw it struck.",
    "Badger Elm is remembered by Jude, Ned and Caleb.",
  ]
  expect tab.texts(css(".fate.remembered")) == ["1", "2", "4", "7"]
  expect tab.texts(css(".lives .lost"))
    == ["Hob followed the army.", "Ellen married two valleys away."]
  expect tab.texts(css(".lives span:not(.lost)"))
    == ["Jude took over the farm.", "Ned remembers it like a song.", "Caleb never did leave."]
  expect tab.texts(css(".spots .forgotten b")) == ["Palmer's Stone", "Badger Stone"]
  expect tab.count(css("p.lost")) == 0
}

// These are the steps of README.md's example.
test "a walk whose five spots are all remembered keeps 31 holdings in place" {
  tab = open_yarnbury()
  for name in ["Weeping Thorn", "Martlet Oak", "Grey Stone", "Cuckoo Elm", "Grey Elm"] {
    for _ in 0..2 { tab.click(marker_named(name)) }
  }

  tab.click("Walk on")
  expect becomes_true(30s, () => tab.is_visible("Let 25 years pass"))
  expect becomes_true(2s, () => tab.is_enabled("Let 25 years pass"))
  tab.click("Let 25 years pass")
  expect tab.texts(css(".leaf h2")) == ["1665: 5 of 5 spots remembered"]
  expect tab.texts(css(".timeline b")) == ["40", "31"]
}

test "the next border joins just the remembered spots, and is the one that's walked next" {
  tab = after_a_mixed_walk()
  expect path_of(tab, ".border") == "M283,136L681,122L890,376L133,509Z"
  tab.click("Gather the children")
  expect path_of(tab, ".border") == "M283,136L681,122L890,376L133,509Z"
  expect tab.is_visible("Rogation week, 1665") and tab.is_visible("8 strikes left")
  tab.click("Set out")
  expect tab.texts(css(".leaf h2")) == ["Weeping Thorn"]
}

test "the holdings that the new border cuts off or takes in are listed, ringed and counted" {
  tab = after_a_mixed_walk()
  expect tab.texts(css(".changes li")) == [
    "Taken from Wyverwick: The Warrener's.",
    "Taken from Cranworth: Cress Well.",
    "Lost to Hartworth: World's End, Wren Cottage, The Wishing Well, Teasel Cottage and Cold Harbour.",
    "Lost to Emberfield: Thatcher's Rest, Pin Well, Barley Furlong, The Glebe, Lantern Cot, Widow Pratt's and Mother Gurney's.",
    "Lost to Wyverwick: Lark Rise and Poor's Piece.",
  ]
  expect tab.count(css(".holding.astray")) == 16
  expect tab.texts(css(".timeline b")) == ["40", "24"]
}

test "at the end of a walk with too few strikes there's a warning, and a way back" {
  tab = open_yarnbury()
  strike(tab, 0)
  strike(tab, 4)
  walk_home(tab)
  expect tab.has_text(css(".warning-text"), "You can still go back")
  strike(tab, 24)
  walk_home(tab)
  expect tab.count(css(".warning-text")) == 0
  expect path_of(tab, ".pencil") == "M283,136L681,122L79,355Z"
}

test "the warning offers no way back once the last landmark is struck" {
  tab = open_yarnbury()
  strike(tab, 29)
  walk_home(tab)
  expect tab.texts(css(".warning-text"))
    == ["With fewer than 3, the neighbours will share out the parish."]
  tab.click("Let 25 years pass")
  expect tab.is_visible("See the final map") and tab.has_text(css("p.lost"), "too few")
}

test "a line that would win holdings back marks them so" {
  tab = after_a_mixed_walk()
  tab.click("Gather the children")
  strike(tab, 0)
  tab.click(marker_named("Drover's Ford"))

  // The Warrener's and Cress Well would go back to the neighbours that they were taken from.
  for place in ["443 143", "506 140"] {
    expect tab.count(css(".stake.returning[transform='translate({place})']")) == 1
  }

  expect tab.count(css(".stake.returning")) == 2
}

test "the brook is drawn where it has shifted to, beside its old bed" {
  tab = after_a_mixed_walk()
  expect path_of(tab, ".old-bed").contains("854.0,261.0")  // This was Bishop's Ford.
  expect not path_of(tab, ".water").contains("854.0,261.0")
}

test "a second reckoning lists only what has changed since the first" {
  tab = after_a_mixed_walk()
  tab.click("Gather the children")
  pass_years(tab)
  changes = tab.texts(css(".changes li"))
  expect changes.has("Given back to Wyverwick: The Warrener's.")
  expect changes.has("Lost to Emberfield: Cobbler's End and Pease Close.")
  expect tab.texts(css(".changes .returned b"))
    == ["Given back to Wyverwick:", "Given back to Cranworth:"]
}

// The old save's borders of 1790 and 1815 are the same.
test "a reckoning says so when nothing has changed, and the eighth leads to the final map" {
  set_time_limit(4m)
  tab = open_before_year(yarnbury_game, 1815)
  pass_years(tab)
  expect tab.texts(css(".changes li")) == ["Nothing has changed parishes."]
  expect tab.is_visible("Gather the children")
  tab.close()

  last = open_before_year(yarnbury_game, 1840)
  pass_years(last)
  expect last.texts(css(".leaf h2")) == ["1840: 7 of 8 spots remembered"]
  expect last.is_visible("See the final map") and last.count(css("p.lost")) == 0
}
