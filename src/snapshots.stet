// Kiosks share one snapshot of each version, since thousands of them may ask for it at once.
import server/saved_state
import ./closures { Snapshot, State, database }
import ./terminal { Terminal }

pub type Cache { snapshot: Snapshot? = none }
pub shared port Snapshots = Cache { get, put }

pub fn new_cache() -> Cache { Cache {} }

fn Cache.get(self) -> Snapshot? { @snapshot }
fn Cache.put(edit self, take snapshot: Snapshot) { @snapshot = snapshot }

// The store's rules make sure that two states with one version have the same closures and waits.
pub fn latest(airport: Terminal) -> Snapshot {
  claim last saved_state.Database<State>.state returned state
    and result.version == state.version
    and (result.is_of(state, airport)
      or last Snapshots.get returned some(kept) and identical(kept, result))
  claim before Snapshots.put(snapshot) {
    last saved_state.Database<State>.state returned state and snapshot.is_of(state, airport)
  }

  state = database.state()
  if Snapshots.get() is some(kept) and kept.version == state.version { return kept }
  snapshot = state.snapshot(airport)
  Snapshots.put(snapshot)
  snapshot
}
