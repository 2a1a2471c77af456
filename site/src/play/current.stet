// The game that's on the screen: its parish, its moves, and what they have led to.
import router
import ../land/land { Land }
import ../rules/game { Move, replay }
import ../rules/survey { final_score }
import ./ledger { parish_in }
import ./saving

pub live parish_in_address = parish_in(router.query("parish"))

pub var parish = @parish_in_address
pub var moves: List<Move> = saving.records.progress(@parish).moves

// The game on the screen is the ledger's.
tested claim saving.records.progress(@parish).moves == @moves

pub live land = Land(@parish)
pub live game = replay(@land, @moves)
pub live walk = @game.walk

// Shows a parish's game as the ledger has it.
pub fn load(parish: Int) {
  @parish = parish
  @moves = saving.records.progress(parish).moves
}

// Puts `moves` in the place of `seen`, and saves them. A frozen tab misses what the others save, so
// the game may have gone on from `seen` elsewhere. This then returns false, and it needs loading.
pub fn record(seen: [Move], moves: [Move]) -> Bool {
  is_accepted = saving.record(@parish, seen, moves, final_score(@land, replay(@land, moves)))
  if is_accepted { @moves = moves }
  is_accepted
}

// The stop whose strike the last move took back, if that's what it did.
pub fn stop_taken_back() -> Int? {
  if @moves.last() != :take_back { return none }
  replay(@land, @moves[..@moves.size - 1]).walk.strikes.last()?.stop
}
