// What staff have closed. It's the only data that the server saves.
import server/saved_state
import server/store
import ./terminal { Terminal }

pub data Closure { by: Text, since: Moment }

pub type State {
  pub readonly version: Int = 0,  // how many batches have been committed
  // The key is the id of a link or a shop, which stays the same when the map is edited.
  pub readonly closures: store.Table<Text, Closure> = store.Table(),
}

pub State is store.Tables

pub const database = saved_state.Database<State>.new()

pub State is saved_state.Stored {
  fn rules(before: State, after: State, edit tx: saved_state.Tx) {
    tx.guard_rule("the version never goes back", after.version >= before.version)
  }
}

// The ids that were closed at one version.
pub data Snapshot { version: Int, closed: Set<Text> }

pub fn State.snapshot(self) -> Snapshot {
  Snapshot { version: @version, closed: Set.of(@closures.all().keys()) }
}

pub data Batch { close: List<Text>, reopen: List<Text> }

pub type Rejection =
  | unknown_id(Text)  // It's not a link or a shop.
  | conflict(Text)    // The batch both closes and reopens it.

// Applies a batch, and returns the new version. Closing what's closed, or reopening what's open,
// does nothing, so it's safe to send a batch again.
pub fn State.apply(edit self, airport: Terminal, batch: Batch, closure: Closure) -> Int {
  to_close = Set.of(batch.close)
  for id in batch.close {
    if not airport.can_close(id) { fail Rejection.unknown_id(id) }
  }

  for id in batch.reopen {
    if to_close.has(id) { fail Rejection.conflict(id) }

    // A closure may be left from an earlier map.
    if not airport.can_close(id) and not @closures.has(id) { fail Rejection.unknown_id(id) }
  }

  for id in batch.reopen { @closures.remove(id) }
  for id in batch.close {
    if not @closures.has(id) { @closures.insert(id, closure) }
  }

  @version += 1
  @version
}
