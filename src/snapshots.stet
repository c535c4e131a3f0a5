// The saved state, in the form that sessions use. Kiosks share one snapshot of each version, since
// thousands of them may ask for it at once.
import server/saved_state
import ./conditions { Conditions }
import ./state { State, database }
import ./terminal { Terminal }
import ./waits { Waits }

// How things stood at one version.
pub data Snapshot { version: Int, conditions: Conditions }

// It leaves out the ids that the map has retired.
fn Snapshot.new(state: State, airport: Terminal) -> Snapshot {
  claim result.is_of(state, airport)

  closed = Set.of(state.closures.all().keys().filter_map(id => airport.serials.get(id)))
  var waits = Waits()
  rows = state.waits.all().to_list()
  for at, (id, wait) in rows {
    invariant every known, serial in airport.serials {
      is_done = rows[..at].any(row => row.0 == known)
      waits.at(serial) == if is_done { state.waits.row(known)?.seconds else 0 } else { 0 }
    }

    if airport.serials.get(id) is some(serial) { waits.set(serial, u32(wait.seconds)) }
  }

  conditions = Conditions { closed: Frozen.of(closed), waits: Frozen.of(waits) }
  Snapshot { version: state.version, conditions }
}

pub type Cache { snapshot: Snapshot? = none }
pub shared port Snapshots = Cache { get, put }

pub fn new_cache() -> Cache { Cache {} }

fn Cache.get(self) -> Snapshot? { @snapshot }
fn Cache.put(edit self, take snapshot: Snapshot) { @snapshot = snapshot }

// The store's rules make sure that two states with one version have the same closures and waits.
pub fn latest(airport: Terminal) -> Snapshot {
  claim last saved_state.Database<State>.state returned state
    and result.version == state.version
    and (result.is_of(state, airport)
      or last Snapshots.get returned some(kept) and identical(kept, result))
  claim before Snapshots.put(snapshot) {
    last saved_state.Database<State>.state returned state and snapshot.is_of(state, airport)
  }

  state = database.state()
  if Snapshots.get() is some(kept) and kept.version == state.version { return kept }
  snapshot = Snapshot(state, airport)
  Snapshots.put(snapshot)
  snapshot
}

// ## The rules, as the claims state them

// It has the state's version. Each link and shop is closed just if it is there, and has its wait.
spec fn Snapshot.is_of(self, state: State, airport: Terminal) -> Bool {
  @version == state.version and every id, serial in airport.serials {
    @conditions.closed.has(serial) == (state.closures.row(id) is not none)
      and @conditions.wait_at(serial) == (state.waits.row(id)?.seconds else 0)
  }
}
