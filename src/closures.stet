// What staff have closed. It's the only data that the server saves.
import server/saved_state
import server/store

pub data Closure { by: Text, since: Moment }

pub type State {
  pub readonly version: Int = 0,  // how many batches have been committed
  // The key is the id of a link or a shop, which stays the same when the map is edited.
  pub readonly closures: store.Table<Text, Closure> = store.Table(),
}

pub State is store.Tables

pub const database = saved_state.Database<State>.new()

pub State is saved_state.Stored {
  fn rules(before: State, after: State, edit tx: saved_state.Tx) {
    tx.guard_rule("the version never goes back", after.version >= before.version)
  }
}
