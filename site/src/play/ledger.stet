// Each parish's game: what the browser keeps between visits, and what this tab has yet to save.
import json { Json }
import ../rules/game { Move }

// `best` is the most holdings that a finished game here has left in their old parishes.
pub data Progress { moves: List<Move> = [], best: Int? = none }

// How much of the save that parishes once shared is damaged, with no telling whose games it had.
pub type Loss = entries(Int) | everything

// A parish's own save. A higher `place` was begun later. `revision` differs from one save to the
// next, so a game that was started again and played alike isn't taken for the one before it.
// `known_loss` is the loss that there was at the time.
pub data Save { progress: Progress, place: Int, revision: u32, known_loss: Loss? = none }
pub Save is Json { is_saved = true }

// What storage has for a parish. An inherited game is from the shared save.
pub type Entry = missing | damaged | inherited(Progress) | own(Save)

fn Entry.progress(self) -> Progress {
  match self {
    :missing | :damaged => Progress {}
    :inherited(progress) => progress
    :own(save) => save.progress
  }
}

// `entries` are in the order that their parishes were begun.
pub data Stored { entries: Map<Int, Entry> = Map(), loss: Loss? = none }

// `base` is the entry that it was played from.
data Unsaved { progress: Progress = Progress {}, base: Entry }

// `stored` is as this tab last read it.
pub type Ledger { stored: Stored = Stored {}, unsaved: Map<Int, Unsaved> = Map() }

pub fn Ledger.new(take stored: Stored) -> Ledger { Ledger { stored } }

fn Ledger.entry(self, parish: Int) -> Entry { @stored.entries.get(parish) else :missing }

pub fn Ledger.progress(self, parish: Int) -> Progress {
  claim if @unsaved.get(parish) is some(game) {
    result == game.progress
  } else {
    match @stored.entries.get(parish) {
      some(:own(save)) => result == save.progress
      some(:inherited(progress)) => result == progress
      else => result.moves.is_empty() and result.best is none
    }
  }

  @unsaved.get(parish)?.progress else @entry(parish).progress()
}

// The parishes that have been begun, earliest first.
pub fn Ledger.begun(self) -> List<Int> {
  @stored.entries.keys() + @unsaved.keys().filter(parish => not @stored.entries.has(parish))
}

pub fn Ledger.unsaved_parishes(self) -> List<Int> { @unsaved.keys() }

pub fn Ledger.is_damaged(self, parish: Int) -> Bool { @entry(parish) == :damaged }

// Whether games have been lost that can't be named, with no move saved since.
pub fn Ledger.has_new_loss(self) -> Bool {
  @stored.loss is not none
    and not @stored.entries.any(
      (_, entry) => entry is :own(save) and save.known_loss == @stored.loss
    )
}

// Takes in what storage has now.
pub fn Ledger.catch_up(edit self, take stored: Stored) {
  claim identical(@stored, stored) and identical(@unsaved, old @unsaved)

  @stored = stored
}

// Whether a game has all of an earlier one's moves.
pub spec fn goes_on_from(later: [Move], earlier: [Move]) -> Bool {
  earlier.size <= later.size and later[..earlier.size] == earlier
}

// Puts `moves` in the place of `seen`, which is the game that the player was looking at. Returns
// false if the parish's game is no longer that one. `score` is none until the game is over.
pub fn Ledger.record(
  edit self,
  parish: Int,
  seen: [Move],
  take moves: List<Move>,
  score: Int?,
) -> Bool {
  // A game that the player hasn't seen is never written over.
  claim result == (old @progress(parish).moves == seen)
  claim if result { @progress(parish).moves == moves } else { identical(self, old self) }

  claim if old @progress(parish).best is some(best) {
    @progress(parish).best is some(now) and now >= best
  }

  // A finished game's score is never lost, and the best is never a score that nobody earned.
  claim if result and score is some(earned) {
    @progress(parish).best is some(now) and now >= earned
  }

  claim @progress(parish).best == old @progress(parish).best or @progress(parish).best == score

  claim every other: Int { other == parish or @progress(other) == old @progress(other) }

  // However many moves go unsaved, the game is still tied to the entry that it was played from.
  claim identical(@stored, old @stored)
  claim if result {
    @unsaved.get(parish)?.base == (old @unsaved.get(parish)?.base else old @entry(parish))
  }

  claim every other: Int {
    other == parish or @unsaved.get(other) == old @unsaved.get(other)
  }

  if @progress(parish).moves != seen { return false }
  var best = @progress(parish).best
  if score is some(latest) { best = max(latest, best else latest) }
  edit game = @unsaved.get_or_insert(parish, Unsaved { base: @entry(parish) })
  game.progress = Progress { moves, best }
  true
}

// What to store for a parish's unsaved game. That's none if another tab has saved the parish since,
// or may have, as when the entry has been damaged.
pub fn Ledger.next_save(self, parish: Int) -> Save? {
  // The whole game is saved, and only this parish's own entry can stand in its way.
  claim if result is some(save) {
    save.progress == @progress(parish) and save.known_loss == @stored.loss
  }

  claim match @unsaved.get(parish) {
    some(game) =>
      (result is not none) == (@entry(parish) == game.base or @entry(parish) == :missing)
    none => result is none
  }

  // Other tabs can tell that it has been saved, even if its moves are as they were.
  claim if result is some(save) { @entry(parish) != :own(save) }

  game = try @unsaved.get(parish)
  entry = @entry(parish)
  if entry != game.base and entry != :missing { return none }
  place = match entry {
    :own(save) => save.place
    :inherited(_) | :damaged => 0
    :missing => 1 + @stored.entries.count((_, other) => other is not :inherited(_))
  }

  revision: u32 = if entry is :own(save) { save.revision +% 1 } else { 0 }
  Save { progress: game.progress, place, revision, known_loss: @stored.loss }
}

pub fn Ledger.note_saved(edit self, parish: Int, take save: Save) {
  claim @progress(parish) == save.progress and not @unsaved.has(parish)
  claim not @is_damaged(parish) and (save.known_loss != @stored.loss or not @has_new_loss())
  claim every other: Int {
    other == parish
      or (@entry(other) == old @entry(other) and @unsaved.get(other) == old @unsaved.get(other))
  }

  @stored.entries[parish] = :own(save)
  @unsaved.retain((other, _) => other != parish)
}

// The parishes that everyone is offered. A visitor starts in the first.
pub const county = [6, 12, 3, 11, 16, 2]
pub const highest_parish = 999_999

// Reads the parish from an address. Anything but a parish's number gives the first of the county.
pub fn parish_in(query: Str?) -> Int {
  claim 1 <= result <= 999_999
  claim if query?.to_int() is some(named) and 1 <= named <= 999_999 { result == named }

  number = query?.to_int() else return county[0]
  if 1 <= number <= highest_parish { number } else { county[0] }
}
