// How games are kept in storage. Each parish has a key of its own. Earlier releases kept them all
// under one, which is still read for a parish that has no save of its own, but is never written.
import json { Json }
import ./ledger { Entry, Ledger, Progress, Save, highest_parish }

// Every parish's key begins with this too.
pub const shared_key = "bounds"

fn key_of(parish: Int) -> Text { "{shared_key}/{parish}" }

fn parish_of(key: Str) -> Int? {
  parish = try key.strip_prefix("{shared_key}/")?.to_int()
  if 1 <= parish <= highest_parish and key == key_of(parish) { parish } else { none }
}

// No two parishes share a key, and none has the shared save's.
pub proof fn keys_are_apart(parish: Int, other: Int) {
  claim key_of(parish) != shared_key
  claim if parish != other { key_of(parish) != key_of(other) }
}

pub data SharedSave { parishes: Map<Int, Progress> = Map() }
pub SharedSave is Json

// Every parish's entry, in the order that they were begun.
pub fn load(shared: SharedSave) -> Map<Int, Entry> {
  var entries = Map<Int, Entry>()
  for parish, progress in shared.parishes { entries[parish] = :inherited(progress) }

  var own = List<(Int, Save)>()
  for key in Storage.keys(:local) {
    parish = parish_of(key) else continue
    text = Storage.get(:local, key) else continue
    own.push((parish, json.try_decode<Save>(text) else continue))
  }

  own.sort_by(it => it.1.place)
  for (parish, save) in take own { entries[parish] = :own(save) }
  entries
}

pub fn store_unsaved(edit records: Ledger) {
  // A parish's save is only ever what the ledger has just allowed, and counts once it's stored.
  claim never uses Storage.set except [store]
  claim before store(parish, save) {
    last Ledger.next_save(_, parish) returned allowed and allowed == save
  }

  claim before Ledger.note_saved(_, parish, save) { last store(parish, save) returned true }

  for parish in records.unsaved_parishes() {
    save = records.next_save(parish) else continue
    if store(parish, save) { records.note_saved(parish, save) }
  }
}

fn store(parish: Int, save: Save) -> Bool {
  claim before Storage.set(_, key, _) { key == key_of(parish) }
  claim if result { last Storage.set returned true }

  Storage.set(:local, key_of(parish), json.encode(save))
}
