// A kiosk's connection waits for two things, its next line and a search. A closure can't wait for
// either, so here they're done in a way that a batch can interrupt.
import tasks
import server/listener
import server/saved_state
import ./kiosk { Kiosk }
import ./protocol
import ./snapshots { Snapshot }
import ./state { database }
import ./terminal { Terminal }

// Returns none if a batch after `seen_version` is committed first.
pub fn read_line_or_batch(edit connection: listener.Connection, seen_version: Int) -> List<u8>? {
  batch = watch_for_batch(seen_version)
  connection.mark_idle()  // A shutdown doesn't wait for a connection that is between requests.
  connection.read_line_or(protocol.max_line_size, batch.key, () => batch.is_due())
}

// Between requests, any batch ends the search, which is made again for that batch if it's still
// needed.
pub fn catch_up_until_batch(edit kiosk: Kiosk, airport: Terminal, snapshot: Snapshot) {
  proved require kiosk.is_on(airport)
  claim kiosk.is_on(airport) and kiosk.trip() == (old kiosk).trip()
  claim before catch_up_until(_, _, given, _) { identical(given, snapshot) }

  if not kiosk.is_behind(snapshot.conditions) { return }
  _ = catch_up_until(edit kiosk, airport, snapshot, () => _ = wait_for_batch(snapshot.version))
}

// Returns the snapshot to answer from. A batch that marks the session ends the wait at once. Any
// other is left until after the answer, or a stream of reports could keep it from ever coming.
pub fn catch_up_for_request(edit kiosk: Kiosk, airport: Terminal) -> Snapshot {
  proved require kiosk.is_on(airport)
  claim kiosk.is_on(airport) and kiosk.trip() == (old kiosk).trip()

  loop {
    snapshot = snapshots.latest(airport)
    if not kiosk.is_behind(snapshot.conditions) { return snapshot }

    before = copy kiosk
    has_caught_up =
      catch_up_until(edit kiosk, airport, snapshot, () => wait_until_stale(before, airport))
    if has_caught_up and not kiosk.goes_stale(snapshots.latest(airport).conditions) {
      return snapshot
    }
  }
}

fn wait_until_stale(kiosk: Kiosk, airport: Terminal) {
  loop {
    snapshot = snapshots.latest(airport)
    if kiosk.goes_stale(snapshot.conditions) { return }
    if not wait_for_batch(snapshot.version) { return }
  }
}

// Many kiosks may be in line to search, so `wait` watches the later batches meanwhile. If it
// returns first, this gives up and returns false.
fn catch_up_until(
  edit kiosk: Kiosk,
  airport: Terminal,
  snapshot: Snapshot,
  wait: concurrent fn(),
) -> Bool {
  proved require kiosk.is_on(airport) and kiosk.is_behind(snapshot.conditions)
  claim kiosk.is_on(airport) and kiosk.trip() == (old kiosk).trip()

  // A search that's dropped fails with :draining, whether `wait` ended it or a shutdown did. But
  // short of a shutdown, `wait` only returns after a later batch, and every batch raises the
  // version. So with the same version, it's a shutdown. With a later one it may be both, and then
  // the connection finds out at its next search or read.
  tasks.cancel_when(() => kiosk.catch_up(airport, snapshot.conditions), wait) catch :draining {
    if database.state().version == snapshot.version { fail listener.EndReason.draining }
    return false
  }

  true
}

// Returns false if it's canceled first.
fn wait_for_batch(seen_version: Int) -> Bool {
  batch = watch_for_batch(seen_version) catch _ { panic("a closure might go unnoticed") }
  batch.key.wait_until(test: () => batch.is_due())
}

fn watch_for_batch(seen_version: Int) -> saved_state.Watch {
  database.watch(state => state.version != seen_version) catch e {
    Log.line("can't watch for closures: {e}")
    fail listener.EndReason.aborted
  }
}
