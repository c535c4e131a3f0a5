// The saved state, in the form that sessions use. Kiosks share one snapshot of each version, since
// thousands of them may ask for it at once.
import server/saved_state
import ./conditions { Conditions }
import ./state { State, database }
import ./terminal { Terminal }
import ./waits { Waits }

// How things stood at one version.
pub data Snapshot { version: Int, conditions: Conditions }

// It leaves out the ids that the map has retired.
fn Snapshot.new(state: State, airport: Terminal) -> Snapshot {
  claim result.is_of(state, airport)

  closed = Set.of(state.closures.all().keys().filter_map(id => airport.serials.get(id)))
  var waits = Waits()
  rows = state.waits.all().to_list()
  for at, (id, wait) in rows {
    invariant every known, serial in airport.serials {
      is_done = rows[..at].any(row => row.0 == known)
      waits.at(serial) == if is_done { state.waits.row(known)?.seconds else 0 } else { 0 }
    }

    if airport.serials.get(id) is some(serial) { waits.set(serial, u32(wait.seconds)) }
  }

  conditions = Conditions { closed: Frozen.of(closed), waits: Frozen.of(waits) }
  Snapshot { version: state.version, conditions }
}

// The copy that kiosks share, and what it was made from. No code can make it say anything else.
type SharedCopy { snapshot: Snapshot, state: ProofOnly<State>, airport: ProofOnly<Terminal> }
  claim @snapshot.is_of(@state, @airport)

pub type Cache { kept: SharedCopy? = none }
pub shared port Snapshots = Cache { get, put }

pub fn new_cache() -> Cache { Cache {} }

fn Cache.get(self) -> SharedCopy? { @kept }
fn Cache.put(edit self, take kept: SharedCopy) { @kept = kept }

// The shared copy is right because there's one map, and because the store's rules give two states
// with one version the same closures and waits. The prover can't use that, since it takes each read
// of the store to give any state at all, and to compare the two would slow every request down. So
// the claim stops at the version, and snapshots.tests checks the rest.
pub fn latest(airport: Terminal) -> Snapshot {
  claim last saved_state.Database<State>.state returned state
    and result.version == state.version
    and (result.is_of(state, airport)
      or (last Snapshots.get returned some(kept)
        and identical(kept.snapshot, result)
        and result.is_of(kept.state, kept.airport)))

  // What's shared is made from the state that was just read, and from this map.
  claim before Snapshots.put(made) {
    last saved_state.Database<State>.state returned state and made.snapshot.is_of(state, airport)
  }

  state = database.state()
  if Snapshots.get() is some(kept) and kept.snapshot.version == state.version {
    return kept.snapshot
  }

  snapshot = Snapshot(state, airport)
  Snapshots.put(SharedCopy { snapshot, state: proof_only(state), airport: proof_only(airport) })
  snapshot
}

// ## The rules, as the claims state them

// It has the state's version. Each link and shop is closed just if it is there, and has its wait.
spec fn Snapshot.is_of(self, state: State, airport: Terminal) -> Bool {
  @version == state.version and every id, serial in airport.serials {
    @conditions.closed.has(serial) == (state.closures.row(id) is not none)
      and @conditions.wait_at(serial) == (state.waits.row(id)?.seconds else 0)
  }
}
