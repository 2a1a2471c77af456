// Saves that can't be read.
import test_tabs { BrowserTab, css, open_tab }
import ../player { is_warned, open_with_shared_save, saved, start_again, strike }

with test_tabs

const parish_notice = "This parish's saved game couldn't be read, so it starts afresh."
const general_notice = "Some saved games couldn't be read, so their parishes start afresh."

const yarnbury_entry = `[6,{"moves":[{"strike":[0,false]},{"strike":[4,true]}],"best":37}]`

// Parish 6's entry is sound, and parish 3's has a misspelled move.
const half_damaged_save =
  `{"parishes":[` + yarnbury_entry + `,[3,{"moves":["pass_yeers"],"best":20}]]}`

fn notices(tab: BrowserTab) -> List<Text> { tab.texts(css(".save-notice")) }

fn is_in_storage(tab: BrowserTab, text: Str) -> Bool {
  tab.stored_keys(:local).any(key => (tab.stored(:local, key) else "").contains(text))
}

// What the list says of a parish.
fn card(tab: BrowserTab, parish: Int) -> List<Text> {
  tab.click("Parishes")
  lines = tab.texts(css("a[href='?parish={parish}'] small"))
  tab.click("Close")
  lines
}

fn expect_yarnbury_intact(tab: BrowserTab) {
  tab.visit("/?parish=6")
  expect tab.texts(css(".leaf h2")) == ["Martlet Oak"]
  expect tab.is_visible("6 strikes left") and tab.has_text(css(".purse"), "1 bun")
  expect card(tab, 6) == ["Under way, in 1640", "Best: 37 of 40"]
}

test "a damaged entry in an old save doesn't cost another parish its game or its best" {
  tab = open_with_shared_save(half_damaged_save, 6)
  expect_yarnbury_intact(tab)
  expect notices(tab).is_empty()
}

test "the damaged parish starts afresh, and says so until a move has been saved there" {
  tab = open_with_shared_save(half_damaged_save, 3)
  expect tab.is_visible("Rogation week, 1640") and tab.is_visible("8 strikes left")
  expect notices(tab) == [parish_notice] and card(tab, 3) == ["Not yet walked"]
  strike(tab, 2)
  expect notices(tab).is_empty()
  tab.reload()
  expect tab.is_visible("7 strikes left") and notices(tab).is_empty()
  expect card(tab, 3) == ["Under way, in 1640"]
  expect_yarnbury_intact(tab)
  expect is_in_storage(tab, "pass_yeers")
}

test "an old game that's started again stays so, and keeps its best" {
  tab = open_with_shared_save(half_damaged_save, 6)
  start_again(tab)
  tab.reload()
  expect tab.is_visible("8 strikes left") and tab.has_text(css(".purse"), "2 buns")
  expect card(tab, 6) == ["Best: 37 of 40"]
}

test "an old save that isn't JSON gets a notice, until a move has been saved" {
  tab = open_with_shared_save("not JSON", 6)
  expect tab.is_visible("8 strikes left") and notices(tab) == [general_notice]
  strike(tab, 0)
  tab.reload()
  expect tab.is_visible("7 strikes left") and notices(tab).is_empty()
  expect is_in_storage(tab, "not JSON")
}

// Each of these leaves an entry that's still JSON, as a part of an old save has to be.
const mishaps = [
  (`"pass_years"`, `"pass_yeers"`),
  (`"moves"`, `"mows"`),
  (`"best"`, `"beast"`),
  (`"best":20`, `"best":"20"`),
  (`"best":20`, `"best":20,"best":21`),
  (`[1,false]`, `[1]`),
  (`"moves":[{"strike":[1,false]},"pass_years"],`, ""),
  (`{"moves":[{"strike":[1,false]},"pass_years"],"best":20}`, "null"),
]

const sound_progress = `{"moves":[{"strike":[1,false]},"pass_years"],"best":20}`

// Parish 3 is the damaged one, and `damaged` is its text.
fn expect_only_one_lost(tab: BrowserTab, damaged: Str) {
  expect tab.is_visible("8 strikes left") and notices(tab) == [parish_notice]
  expect card(tab, 3) == ["Not yet walked"]
  strike(tab, 2)
  tab.reload()
  expect tab.is_visible("7 strikes left") and notices(tab).is_empty()
  expect card(tab, 3) == ["Under way, in 1640"] and is_in_storage(tab, damaged)
  expect_yarnbury_intact(tab)
  expect notices(tab).is_empty()
}

test "whatever is wrong with an entry of an old save, it costs just that parish, and is kept" {
  set_time_limit(2m)
  (word, mishap) = each(mishaps)
  damaged = "[3,{sound_progress.replace(word, mishap)}]"
  expect_only_one_lost(
    open_with_shared_save(`{"parishes":[` + damaged + ",{yarnbury_entry}]}", 3),
    damaged,
  )
}

test "damage to a parish's own save costs just that parish, and its older game doesn't come back" {
  set_time_limit(2m)
  sound = `{"progress":` + sound_progress + `,"place":0,"revision":0}`
  damaged = each(mishaps.map(it => sound.replace(it.0, it.1)) + [sound[..30], "not JSON", ""])
  tab = open_with_shared_save(half_damaged_save.replace(`"pass_yeers"`, `{"strike":[5,false]}`), 3)
  tab.store(:local, "bounds/3", damaged)
  tab.reload()
  expect_only_one_lost(tab, damaged)
}

test "text that's nobody's entry gets the general notice, and costs no parish that can be read" {
  set_time_limit(2m)
  stray = each("7", "[]", "[\"3\",{sound_progress}]", "[0,{sound_progress}]", sound_progress)
  tab = open_with_shared_save(`{"parishes":[` + stray + ",{yarnbury_entry}]}", 3)
  expect tab.is_visible("8 strikes left") and notices(tab) == [general_notice]
  strike(tab, 2)
  expect_yarnbury_intact(tab)
  expect notices(tab).is_empty() and is_in_storage(tab, stray)
}

test "damaged text is kept each time, and a move that can't be saved leaves it and its notice" {
  set_time_limit(2m)
  tab = open_with_shared_save(half_damaged_save, 6)
  for damaged in ["first mishap", "second mishap"] {
    tab.store(:local, "bounds/6", damaged)
    tab.set_storage_full(true)
    strike(tab, 0)
    expect notices(tab)[0] == parish_notice and is_warned(tab)
    expect saved(tab) == damaged
    tab.set_storage_full(false)
    strike(tab, 4)
    expect notices(tab).is_empty() and tab.is_visible("6 strikes left")
  }

  expect is_in_storage(tab, "first mishap") and is_in_storage(tab, "second mishap")
}

fn after_a_failed_save() -> BrowserTab {
  tab = open_with_shared_save(half_damaged_save, 6)
  tab.set_storage_full(true)
  strike(tab, 8)
  tab.set_storage_full(false)
  tab
}

test "an unsaved game doesn't come back over another tab's fresh start that has since been damaged" {
  set_time_limit(2m)
  tab = after_a_failed_save()
  start_again(open_tab("/"))
  tab.store(:local, "bounds/6", "a mishap")
  strike(tab, 9)
  expect is_warned(tab) and saved(tab) == "a mishap"
}

test "an unsaved game is still saved if the old save that it came from is spoiled or cleared" {
  tab = after_a_failed_save()
  tab.store(:local, "bounds", each(some("not JSON"), none))
  strike(tab, 9)
  tab.reload()
  expect tab.is_visible("4 strikes left")
    and card(tab, 6) == ["Under way, in 1640", "Best: 37 of 40"]
}

test "the general notice is given even if moves were saved before the damage, which spares them" {
  tab = open_with_shared_save(half_damaged_save, 6)
  strike(tab, 8)
  tab.store(:local, "bounds", "not JSON")
  tab.reload()
  expect notices(tab) == [general_notice]
    and card(tab, 6) == ["Under way, in 1640", "Best: 37 of 40"]
  strike(tab, 9)
  expect tab.is_visible("4 strikes left") and notices(tab).is_empty()
}

test "a move that's readable but not allowed is passed over with no notice" {
  tab = open_with_shared_save(half_damaged_save.replace("[0,false]", "[500,false]"), 6)
  expect tab.is_visible("7 strikes left") and notices(tab).is_empty()
}
