// What the browser keeps between visits.
import json { Json }
import ../rules/game { Move }

// `best` is the most holdings that a finished game here has left in their old parishes.
pub data Progress { moves: List<Move> = [], best: Int? = none }

pub data Ledger { parishes: Map<Int, Progress> = Map() }
pub Ledger is Json

pub fn Ledger.progress(self, parish: Int) -> Progress {
  claim if @parishes.has(parish) { @parishes.get(parish) == result }
  claim if not @parishes.has(parish) { result.moves.is_empty() and result.best is none }

  @parishes.get(parish) else Progress {}
}

// Whether a game has all of an earlier one's moves.
pub spec fn goes_on_from(later: [Move], earlier: [Move]) -> Bool {
  earlier.size <= later.size and later[..earlier.size] == earlier
}

// Puts `moves` in the place of `seen`, which is the game that the player was looking at. Returns
// false if the parish's game is no longer that one. `score` is none until the game is over.
pub fn Ledger.record(
  edit self,
  parish: Int,
  seen: [Move],
  take moves: List<Move>,
  score: Int?,
) -> Bool {
  // A game that the player hasn't seen is never written over.
  claim result == (old @progress(parish).moves == seen)
  claim if result { @progress(parish).moves == moves } else { identical(self, old self) }

  claim if old @progress(parish).best is some(best) {
    @progress(parish).best is some(now) and now >= best
  }

  // A finished game's score is never lost, and the best is never a score that nobody earned.
  claim if result and score is some(earned) {
    @progress(parish).best is some(now) and now >= earned
  }

  claim @progress(parish).best == old @progress(parish).best or @progress(parish).best == score

  claim every other: Int { other == parish or @progress(other) == old @progress(other) }

  if @progress(parish).moves != seen { return false }
  var best = @progress(parish).best
  if score is some(latest) { best = max(latest, best else latest) }
  @parishes[parish] = Progress { moves, best }
  true
}

// The parishes that everyone is offered. A visitor starts in the first.
pub const county = [6, 12, 3, 11, 16, 2]
pub const highest_parish = 999_999

// Reads the parish from an address. Anything but a parish's number gives the first of the county.
pub fn parish_in(query: Str?) -> Int {
  claim 1 <= result <= 999_999
  claim if query?.to_int() is some(named) and 1 <= named <= 999_999 { result == named }

  number = query?.to_int() else return county[0]
  if 1 <= number <= highest_parish { number } else { county[0] }
}
