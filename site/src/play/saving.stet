// Keeps this tab's ledger and the browser's storage in step.
import storage
import ../rules/game { Move }
import ./ledger { Ledger }
import ./saves { SharedSave, shared_key }

live shared_save = storage.slot(shared_key, SharedSave {}, from_text: saves.read_shared)

pub var records = Ledger(saves.load(@shared_save.value))

// A warning that has been dismissed comes back with the next move that leaves a game unsaved.
pub var is_warning = false

pub fn dismiss_warning() { @is_warning = false }

pub fn catch_up() {
  @shared_save.read_again()
  @records.catch_up(saves.load(@shared_save.value))
}

// Records a game as `Ledger.record` does, and then saves each of this tab's games that it can.
pub fn record(parish: Int, seen: [Move], moves: [Move], score: Int?) -> Bool {
  catch_up()
  if not @records.record(parish, seen, moves, score) { return false }
  saves.store_unsaved(edit @records)
  @is_warning = not @records.unsaved_parishes().is_empty()
  true
}
