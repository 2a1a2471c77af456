// Each parish's game: what the browser keeps between visits, and what this tab has yet to save.
import json { Json }
import ../rules/game { Move }

// `best` is the most holdings that a finished game here has left in their old parishes.
pub data Progress { moves: List<Move> = [], best: Int? = none }

// A parish's own save. A higher `place` was begun later. `revision` differs from one save to the
// next, so a game that was started again and played alike isn't taken for the one before it.
pub data Save { progress: Progress, place: Int, revision: u32 }
pub Save is Json { is_saved = true }

// What storage has for a parish. An inherited game is from the save that all parishes once shared.
pub type Entry = missing | inherited(Progress) | own(Save)

fn Entry.progress(self) -> Progress {
  match self {
    :missing => Progress {}
    :inherited(progress) => progress
    :own(save) => save.progress
  }
}

// `base` is the entry that it was played from.
data Unsaved { progress: Progress = Progress {}, base: Entry }

// `entries` are as this tab last read them, in the order that their parishes were begun.
pub type Ledger { entries: Map<Int, Entry> = Map(), unsaved: Map<Int, Unsaved> = Map() }

pub fn Ledger.new(take entries: Map<Int, Entry>) -> Ledger { Ledger { entries } }

fn Ledger.entry(self, parish: Int) -> Entry { @entries.get(parish) else :missing }

pub fn Ledger.progress(self, parish: Int) -> Progress {
  claim if @unsaved.get(parish) is some(game) {
    result == game.progress
  } else {
    match @entries.get(parish) {
      some(:own(save)) => result == save.progress
      some(:inherited(progress)) => result == progress
      else => result.moves.is_empty() and result.best is none
    }
  }

  @unsaved.get(parish)?.progress else @entry(parish).progress()
}

// The parishes that have been begun, earliest first.
pub fn Ledger.begun(self) -> List<Int> {
  @entries.keys() + @unsaved.keys().filter(parish => not @entries.has(parish))
}

pub fn Ledger.unsaved_parishes(self) -> List<Int> { @unsaved.keys() }

// Takes in what storage has now.
pub fn Ledger.catch_up(edit self, take entries: Map<Int, Entry>) {
  claim identical(@entries, entries) and identical(@unsaved, old @unsaved)

  @entries = entries
}

// Whether a game has all of an earlier one's moves.
pub spec fn goes_on_from(later: [Move], earlier: [Move]) -> Bool {
  earlier.size <= later.size and later[..earlier.size] == earlier
}

// Puts `moves` in the place of `seen`, which is the game that the player was looking at. Returns
// false if the parish's game is no longer that one. `score` is none until the game is over.
pub fn Ledger.record(
  edit self,
  parish: Int,
  seen: [Move],
  take moves: List<Move>,
  score: Int?,
) -> Bool {
  // A game that the player hasn't seen is never written over.
  claim result == (old @progress(parish).moves == seen)
  claim if result { @progress(parish).moves == moves } else { identical(self, old self) }

  claim if old @progress(parish).best is some(best) {
    @progress(parish).best is some(now) and now >= best
  }

  // A finished game's score is never lost, and the best is never a score that nobody earned.
  claim if result and score is some(earned) {
    @progress(parish).best is some(now) and now >= earned
  }

  claim @progress(parish).best == old @progress(parish).best or @progress(parish).best == score

  claim every other: Int { other == parish or @progress(other) == old @progress(other) }

  // However many moves go unsaved, the game is still tied to the entry that it was played from.
  claim identical(@entries, old @entries)
  claim if result {
    @unsaved.get(parish)?.base == (old @unsaved.get(parish)?.base else old @entry(parish))
  }

  claim every other: Int {
    other == parish or @unsaved.get(other) == old @unsaved.get(other)
  }

  if @progress(parish).moves != seen { return false }
  var best = @progress(parish).best
  if score is some(latest) { best = max(latest, best else latest) }
  edit game = @unsaved.get_or_insert(parish, Unsaved { base: @entry(parish) })
  game.progress = Progress { moves, best }
  true
}

// What to store for a parish's unsaved game. That's none if another tab has saved the parish since.
pub fn Ledger.next_save(self, parish: Int) -> Save? {
  // The whole game is saved, and only this parish's own entry can stand in its way.
  claim if result is some(save) { save.progress == @progress(parish) }
  claim match @unsaved.get(parish) {
    some(game) =>
      (result is not none) == (@entry(parish) == game.base or @entry(parish) == :missing)
    none => result is none
  }

  // Other tabs can tell that it has been saved, even if its moves are as they were.
  claim if result is some(save) { @entry(parish) != :own(save) }

  game = try @unsaved.get(parish)
  entry = @entry(parish)
  if entry != game.base and entry != :missing { return none }
  match entry {
    :own(save) => Save { ..save, progress: game.progress, revision: save.revision +% 1 }
    :inherited(_) => Save { progress: game.progress, place: 0, revision: 0 }
    :missing => {
      place = 1 + @entries.count((_, other) => other is not :inherited(_))
      Save { progress: game.progress, place, revision: 0 }
    }
  }
}

pub fn Ledger.note_saved(edit self, parish: Int, take save: Save) {
  claim @progress(parish) == save.progress and not @unsaved.has(parish)
  claim every other: Int {
    other == parish
      or (@entry(other) == old @entry(other) and @unsaved.get(other) == old @unsaved.get(other))
  }

  @entries[parish] = :own(save)
  @unsaved.retain((other, _) => other != parish)
}

// The parishes that everyone is offered. A visitor starts in the first.
pub const county = [6, 12, 3, 11, 16, 2]
pub const highest_parish = 999_999

// Reads the parish from an address. Anything but a parish's number gives the first of the county.
pub fn parish_in(query: Str?) -> Int {
  claim 1 <= result <= 999_999
  claim if query?.to_int() is some(named) and 1 <= named <= 999_999 { result == named }

  number = query?.to_int() else return county[0]
  if 1 <= number <= highest_parish { number } else { county[0] }
}
