// How to read the entries that a relay saved before it took reports.
part of routes

pub Entry is store.Row {
  version = 2

  fn upgrade(take old: EntryV1) -> Entry {
    // Canceling a stop used to overwrite the update that first listed it, so that may be any.
    listed_from = if old.change is :added { old.update } else { 1 }
    Entry {
      stop: old.stop,
      change: old.change,
      update: old.update,
      listed_from,
      tried_from: listed_from,
      outcome: none,
    }
  }
}

// An entry as it was saved before there were reports.
data EntryV1 { stop: Stop, change: Change, update: Size }

pub EntryV1 is store.Row
