// Games as the first release saved them. People have such saves, and have shared such addresses, so
// if a test here fails, mend the code and leave the answers alone.
//
// The borders and scores were worked out by a separate program, in exact fractions, from each
// parish's landmarks, holdings and children.
import codec
import json
import sha256 { sha256 }
import test_tabs { BrowserTab, css }
import ../land/land { Land }
import ../map/paths
import ../player { open_with_shared_save, pass_years, path_of }
import ../rules/game { Game, Move, replay }
import ../rules/survey { survey }
import ./ledger { Progress }
import ./saves { SharedSave, read_shared }

// `borders` are those of 1665 to 1840, and `in_place` starts in 1640. `astray` and `returned` are
// the numbers of the holdings that moved, and that didn't or did come back.
pub data OldGame {
  parish: Int,
  save: Text,
  borders: List<Text>,
  in_place: List<Int>,
  astray: List<Int>,
  returned: List<Int>,
}

const save_6: Str = embed "old_saves/6.json"
const save_60: Str = embed "old_saves/60.json"
const save_90: Str = embed "old_saves/90.json"

// A careful game, in the parish that every visitor starts in.
pub const yarnbury_game = OldGame {
  parish: 6,
  save: save_6,
  borders: [
    "M593,148L762,196L817,465L543,724L383,676L132,410L144,246L229,154Z",
    "M593,148L762,196L817,465L543,724L220,556L132,410L144,246L206,231Z",
    "M593,148L762,196L817,465L676,628L543,724L220,556L132,410L206,231Z",
    "M593,148L762,196L835,396L817,465L543,724L383,676L132,410L206,231Z",
    "M593,148L762,196L817,465L620,704L543,724L220,556L132,410L206,231Z",
    "M593,148L762,196L817,465L543,724L220,556L132,410L206,231Z",
    "M593,148L762,196L817,465L543,724L220,556L132,410L206,231Z",
    "M593,148L762,196L817,465L543,724L450,722L132,410L206,231Z",
  ],
  in_place: [40, 39, 38, 37, 37, 37, 37, 37, 37],
  astray: [33, 35, 39],
  returned: [],
}

// In 1740 it strikes two landmarks at one corner, and in 1765 it walks a border that crosses
// itself.
pub const pudton_game = OldGame {
  parish: 60,
  save: save_60,
  borders: [
    "M253,141L899,427L635,736L159,546L133,502Z",
    "M253,141L394,185L899,427L745,604L635,736L272,585L133,502Z",
    "M253,141L394,185L899,427L745,604L635,736L575,745L159,546L133,502Z",
    "M253,141L394,185L899,427L843,441L745,604L635,736L159,546L133,502Z",
    "M253,141L394,185L899,427L917,396L745,604L409,653L159,546Z",
    "M253,141L394,185L899,427L843,441L745,604L409,653Z",
    "M253,141L899,427L745,604L464,687L409,653L308,446L285,351Z",
    "M253,141L899,427L745,604L464,687L409,653L335,569L308,446Z",
  ],
  in_place: [40, 27, 27, 27, 28, 21, 18, 19, 20],
  astray: [1, 2, 3, 6, 7, 8, 9, 10, 13, 14, 15, 21, 23, 26, 27, 35, 36, 37, 39, 40],
  returned: [28, 30, 33],
}

// It strikes two landmarks at one corner on three walks, and its last border crosses itself.
pub const emberton_game = OldGame {
  parish: 90,
  save: save_90,
  borders: [
    "M177,163L565,61L860,237L745,657L546,739L473,710L123,482L126,278Z",
    "M565,61L860,237L795,531L640,687L429,677L123,482L126,278Z",
    "M565,61L860,237L895,228L795,531L429,677L123,482L126,278Z",
    "M565,61L662,120L860,237L866,399L429,677L123,482L126,278L491,126Z",
    "M565,61L708,113L860,237L895,228L866,399L123,482L126,278L491,126Z",
    "M565,61L860,237L123,482L126,278L491,126Z",
    "M565,61L662,120L708,113L860,237L491,126Z",
    "M565,61L662,120L776,170L860,237L895,228L785,198L491,126Z",
  ],
  in_place: [40, 39, 39, 34, 34, 28, 24, 16, 16],
  astray: [
    2, 4, 7, 11, 13, 15, 16, 19, 22, 23, 24, 25, 26, 27, 28, 29, 30, 31, 33, 34, 36, 37, 38, 40,
  ],
  returned: [3],
}

pub fn open_saved(game: OldGame) -> BrowserTab { open_with_shared_save(game.save, game.parish) }

// The moves that bring a game to a year, the last of which lets the years pass.
fn moves_until(game: OldGame, year: Int) -> List<Move> {
  shared = read_shared(game.save) else panic("the save can't be read")
  var moves = List<Move>()
  for move in shared.parishes[game.parish].moves {
    if 1640 + 25 * moves.count(it => it == :pass_years) < year { moves.push(move) }
  }

  moves
}

fn open_unfinished(parish: Int, moves: [Move], best: Int?) -> BrowserTab {
  save = SharedSave { parishes: Map.of([parish], it => (it, Progress { moves, best })) }
  open_with_shared_save(json.encode(save), parish)
}

// Opens a game as it was when that year's walk was about to set out.
pub fn open_in_year(game: OldGame, year: Int, best: Int? = none) -> BrowserTab {
  open_unfinished(game.parish, moves_until(game, year), best)
}

// Opens a game as it was just before the years passed to this one, with no best score yet.
pub fn open_before_year(game: OldGame, year: Int) -> BrowserTab {
  moves = moves_until(game, year)
  open_unfinished(game.parish, moves[..moves.size - 1], none)
}

test "an old save of eight walks gives the same borders, and the same survey" {
  old_game = each(yarnbury_game, pudton_game, emberton_game)
  land = Land(old_game.parish)
  played = replay(land, (try read_shared(old_game.save)).parishes[old_game.parish].moves)
  expect played.past.map(walk => walk.strikes.size) == List.filled(8, 8)
  expect List.filled_by(8, index => paths.ring(played.border_in(index + 1))) == old_game.borders
  entries = survey(played, land.holdings)
  expect entries.filter(it => it.is_astray()).map(it => it.holding.number) == old_game.astray
  expect entries.filter(it => not it.is_astray()).map(it => it.holding.number) == old_game.returned
}

// The page runs as JavaScript, whose floats have to give the same land as a native test's.
test "the page opens an old save of eight walks at the same 1840" with test_tabs {
  set_time_limit(4m)
  old_game = each(yarnbury_game, pudton_game, emberton_game)
  tab = open_saved(old_game)
  expect tab.texts(css(".cartouche")) == ["1840"]
  expect tab.texts(css(".timeline b")) == old_game.in_place.map(count => "{count}")
  expect tab.texts(css("table .tag:not(.returned)")) == old_game.astray.map(number => "{number}")
  expect tab.texts(css("table .tag.returned")) == old_game.returned.map(number => "{number}")
  for index, border in old_game.borders {
    tab.click("Show {1665 + 25 * index}")
    expect path_of(tab, ".border") == border
  }
}

test "finishing an old game saves the moves and the score that the first release did"
    with test_tabs {
  set_time_limit(4m)
  tab = open_before_year(pudton_game, 1840)
  expect tab.texts(css(".timeline b")).size == 8
  pass_years(tab)
  progress = pudton_game.save.trim().replace(`{"parishes":[[60,`, "").replace("]]}", "")
  expect tab.stored(:local, "bounds/60") == `{"progress":` + progress + `,"place":0,"revision":0}`
}

// Sums up all that a parish's number settles before the first strike: the land, each landmark's
// life, and the first walk's children and stops.
fn fingerprint(parish: Int) -> Text {
  land = Land(parish)
  first_walk = Game(land).walk
  var facts = land.parish_names + [paths.ring(land.ancient_border)]
  for it in land.landmarks {
    facts.push("{it.name} {it.kind.name} {it.at.x} {it.at.y} {it.since} {it.until}")
  }

  for it in land.holdings { facts.push("{it.name} {it.kind.name} {it.at.x} {it.at.y}") }
  for plot in land.patchwork.plots { facts.push(paths.ring(plot.corners) + plot.crop.name) }
  for stop in first_walk.stops { facts.push("{stop.landmark.name} {stop.along}") }
  for child in first_walk.children {
    facts.push("{child.name} {child.prospect.name} {child.will_remember}")
    for it in child.strayings { facts.push("{it.from} {it.to} {it.pastime.name}") }
  }

  codec.hex(sha256(facts.join("\n"))[..8])
}

// These were recorded from the first release, for the county and both ends of the range.
test fingerprint {
  6      => "8283b7d5dd69838e"
  12     => "61dee8daaa6798cd"
  3      => "5276bfd01292ca7b"
  11     => "4847f51263c5f954"
  16     => "df72d5d0a07a412d"
  2      => "f29916490f5c0f31"
  1      => "c6e4bac26ec54fe7"
  999999 => "d4cd5bffb259deb4"
}
