// How games are kept in storage. Each parish has a key of its own. Earlier releases kept them all
// under one, which is still read for a parish that has no save of its own, but is never written.
import json { Json, RawJson }
import ./ledger { Entry, Ledger, Loss, Progress, Save, Stored, highest_parish }

// Every parish's key begins with this too.
pub const shared_key = "bounds"

fn key_of(parish: Int) -> Text { "{shared_key}/{parish}" }
fn unread_key(parish: Int, number: Int) -> Text { "{shared_key}/{parish}/unread/{number}" }

fn parish_of(key: Str) -> Int? {
  parish = try key.strip_prefix("{shared_key}/")?.to_int()
  if 1 <= parish <= highest_parish and key == key_of(parish) { parish } else { none }
}

// No two parishes share a key, and nothing has the shared save's.
pub proof fn keys_are_apart(parish: Int, other: Int, number: Int) {
  claim key_of(parish) != shared_key and unread_key(parish, number) != shared_key
  claim unread_key(parish, number) != key_of(other)
  claim if parish != other { key_of(parish) != key_of(other) }
}

// A damaged parish keeps its place in `parishes`.
pub data SharedSave {
  parishes: Map<Int, Progress> = Map(),
  damaged: Set<Int> = Set(),
  loss: Loss? = none,
}

pub SharedSave is Json {
  is_saved = true
  skip damaged
  skip loss
}

// The same text, with each entry left to be read by itself, so that it can't spoil the others.
data RawEntries is Json { parishes: List<RawJson> }

// A field that's misspelled mustn't pass for one that was left out, and the moves never are.
fn read_game<T: Json + Owned>(text: Str) -> T? {
  if not text.contains(`"moves"`) { return none }
  json.decode_strict<T>(text) catch _ { none }
}

// Reads as much as it can, so it never gives none.
pub fn read_shared(text: Str) -> SharedSave? {
  raw = json.try_decode<RawEntries>(text) else return SharedSave { loss: :everything }
  var shared = SharedSave {}
  for entry in raw.parishes {
    (parish, progress) = read_entry(entry.text()) else continue

    // Of two entries for one parish, either could be another's with a damaged number.
    if progress is none or shared.parishes.has(parish) { shared.damaged.add(parish) }
    shared.parishes[parish] = progress else Progress {}
  }

  strays = raw.parishes.size - shared.parishes.size
  if strays > 0 { shared.loss = :entries(strays) }
  shared
}

// Reads an entry as a save that has no other. Gives none if there's no telling whose it is.
fn read_entry(text: Str) -> (Int, Progress?)? {
  parts = try json.try_decode<List<RawJson>>(text)
  parish = try json.try_decode<Int>(try parts.first()?.text())
  if not (1 <= parish <= highest_parish) { return none }
  alone = read_game<SharedSave>(`{"parishes":[` + text + "]}") else return (parish, none)
  (parish, alone.parishes[parish])
}

// Lays each parish's own save over the shared one.
pub fn load(shared: SharedSave) -> Stored {
  var entries = Map<Int, Entry>()
  for parish, progress in shared.parishes {
    entries[parish] = if shared.damaged.has(parish) { :damaged } else { :inherited(progress) }
  }

  var own = List<(Int, Save?)>()
  for key in Storage.keys(:local) {
    parish = parish_of(key) else continue
    own.push((parish, read_game<Save>(Storage.get(:local, key) else continue)))
  }

  // Even a damaged save hides the inherited game, which may have been started again since.
  own.sort_by(it => it.1?.place else 0)
  for (parish, found) in take own {
    entries[parish] = if found is some(save) { :own(save) } else { :damaged }
  }

  Stored { entries, loss: shared.loss }
}

pub fn store_unsaved(edit records: Ledger) {
  // A parish's save is only ever what the ledger has just allowed, and counts once it's stored.
  claim never uses Storage.set except [store]
  claim before store(parish, save) {
    last Ledger.next_save(_, parish) returned allowed and allowed == save
  }

  claim before Ledger.note_saved(_, parish, save) { last store(parish, save) returned true }

  for parish in records.unsaved_parishes() {
    save = records.next_save(parish) else continue
    if store(parish, save) { records.note_saved(parish, save) }
  }
}

fn store(parish: Int, save: Save) -> Bool {
  claim if result {
    last Storage.set(_, key, text) returned true
      and key == key_of(parish)
      and text == json.encode(save)
  }

  // It writes nothing of another parish's, and no damaged text goes until there's a copy of it.
  claim before Storage.set(_, key, _) {
    key == key_of(parish) or any number: Int { key == unread_key(parish, number) }
  }

  claim before Storage.set(_, key, _) {
    key != key_of(parish)
      or any Storage.get(_, read_key) returned found {
        read_key == key
          and if found is some(text) and read_game<Save>(text) is none {
            set_aside(parish, text) returned true
          }
      }
  }

  key = key_of(parish)
  if Storage.get(:local, key) is some(text) and read_game<Save>(text) is none {
    if not set_aside(parish, text) { return false }
  }

  Storage.set(:local, key, json.encode(save))
}

// Keeps a copy of a parish's damaged save, beside any earlier ones.
fn set_aside(parish: Int, text: Str) -> Bool {
  claim before Storage.set(_, key, kept) { last Storage.get(_, key) returned none and kept == text }
  claim if result {
    last Storage.set returned true or last Storage.get returned found and found == text
  }

  var number = 1
  while Storage.get(:local, unread_key(parish, number)) is some(kept) {
    if kept == text { return true }
    number += 1
  }

  Storage.set(:local, unread_key(parish, number), text)
}
