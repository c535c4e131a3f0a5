// What staff have closed, and the waits that they've reported. It's all that the server saves.
import server/saved_state
import server/store
import ./conditions { Conditions }
import ./terminal { Seconds, Terminal }
import ./waits { Waits }

pub data Closure { by: Text, since: Moment }

// A queue at a link or a shop, on top of the map's time.
pub data Wait { seconds: Seconds, by: Text, since: Moment }

pub type State {
  pub readonly version: Int = 0,  // how many batches have been committed
  // The key is the id of a link or a shop, which stays the same when the map is edited.
  pub readonly closures: store.Table<Text, Closure> = store.Table(),
  pub readonly waits: store.Table<Text, Wait> = store.Table(),
}

pub State is store.Tables

pub const database = saved_state.Database<State>.new()

pub State is saved_state.Stored {
  fn rules(before: State, after: State, edit tx: saved_state.Tx) {
    moves_on = tx.keeps_rule("the version never goes back", after.version >= before.version)
    proved require moves_on

    // Kiosks watch only the version, so they'd never hear of a change that left it alone.
    is_new = after.version > before.version
    is_announced = tx.keeps_rule(
      "a change to the closures raises the version",
      is_new or after.closures.all_changes(before.closures, (_, was, now) => was == now),
    )
    proved require is_announced

    are_waits_announced = tx.keeps_rule(
      "a change to the waits raises the version",
      is_new or after.waits.all_changes(before.waits, (_, was, now) => was == now),
    )
    proved require are_waits_announced
  }
}

// The ids that are closed or have a wait, but that this map neither has nor retires, in order.
pub fn State.missing_from(self, airport: Terminal) -> List<Text> {
  claim result.is_empty() == @fits(airport)

  ids = @closures.all().keys() + @waits.all().keys().filter(id => not @closures.has(id))
  ids.filter(id => not airport.has_link_or_shop(id) and not airport.retired.has(id)).sorted()
}

// The version that a batch is meant for. One that's `too_large` for an Int is never reached.
pub type Expected = any_version | version(Int) | too_large

// A wait to set. One with no `seconds` is cleared.
pub data Report { id: Text, seconds: Seconds? }

pub data Batch {
  close: List<Text>,
  reopen: List<Text>,
  waits: List<Report> = [],
  expected: Expected = :any_version,
}

// Who committed a batch, and when.
pub data Stamp { by: Text, at: Moment }

pub type Rejection =
  | changed(Int)      // This is the version, and the batch is meant for another.
  | unknown_id(Text)  // It's not a link or a shop.
  | conflict(Text)    // The batch both closes and reopens it, or gives it two different waits.

// Applies a batch, and returns the new version. Closing what's closed, or reopening what's open,
// does nothing.
pub fn State.apply(edit self, airport: Terminal, batch: Batch, stamp: Stamp) -> Int {
  claim succeeds == (old self).accepts(airport, batch)
  claim if fails { identical(self, old self) }
  claim if succeeds { result == @version and @version == old @version + 1 }
  claim if (old self).fits(airport) { @fits(airport) }

  // It changes just what it names, and what's already closed keeps its first name and time.
  claim if succeeds {
    every id: Text {
      was = (old self).closures.row(id)
      if batch.reopen.has(id) {
        @closures.row(id) is none
      } else if batch.close.has(id) {
        @closures.row(id) == some(was else Closure { by: stamp.by, since: stamp.at })
      } else {
        @closures.row(id) == was
      }
    }
  }

  // A wait replaces the one before, along with its name and time. The others are left alone.
  claim if succeeds {
    every report in batch.waits { @waits.row(report.id) == report.to_wait(stamp) }
  }

  claim if succeeds {
    every id: Text {
      batch.waits.any(report => report.id == id) or @waits.row(id) == (old self).waits.row(id)
    }
  }

  @check(airport, batch)
  for id in batch.reopen { @closures.remove(id) }
  for id in batch.close {
    if not @closures.has(id) {
      @closures.insert(id, Closure { by: stamp.by, since: stamp.at })
    }
  }

  for report in batch.waits {
    match report.seconds {
      some(seconds) => @waits.put(report.id, Wait { seconds, by: stamp.by, since: stamp.at })
      none => @waits.remove(report.id)
    }
  }

  @version += 1
  @version
}

fn State.check(self, airport: Terminal, batch: Batch) {
  claim succeeds == @accepts(airport, batch)

  // The wrong version is reported before any other mistake, along with the right one.
  claim (fails :changed(_)) == not @is_as_expected(batch)
  claim if fails :changed(current) { current == @version }

  if batch.expected != :any_version and batch.expected != :version(@version) {
    fail Rejection.changed(@version)
  }

  to_close = Set.of(batch.close)
  for id in batch.close {
    if not airport.has_link_or_shop(id) { fail Rejection.unknown_id(id) }
  }

  for id in batch.reopen {
    if to_close.has(id) { fail Rejection.conflict(id) }

    // A closure may be of something that the map has retired.
    if not airport.has_link_or_shop(id) and not @closures.has(id) { fail Rejection.unknown_id(id) }
  }

  @check_waits(airport, batch.waits)
}

fn State.check_waits(self, airport: Terminal, reports: [Report]) {
  claim succeeds == @accepts_waits(airport, reports)
  claim never (fails :changed(_))

  var reported = Map<Text, Seconds?>()
  for at, report in reports {
    invariant every earlier in reports[..at] { reported.get(earlier.id) == some(earlier.seconds) }
    invariant every id, seconds in reported { reports[..at].has(Report { id, seconds }) }

    Report { id, seconds } = report

    // A wait at something that the map has retired can only be cleared.
    is_cleared = seconds is none and @waits.has(id)
    if not airport.has_link_or_shop(id) and not is_cleared { fail Rejection.unknown_id(id) }
    if reported.get(id) is some(earlier) and earlier != seconds { fail Rejection.conflict(id) }
    reported[id] = seconds
  }
}

// ## The rules, as the claims state them

// Whatever is closed or has a wait is a link or a shop of this map, unless the map retires it.
pub spec fn State.fits(self, airport: Terminal) -> Bool {
  every id: Text {
    if @closures.row(id) is not none or @waits.row(id) is not none {
      airport.has_link_or_shop(id) or airport.retired.has(id)
    }
  }
}

spec fn State.is_as_expected(self, batch: Batch) -> Bool {
  match batch.expected {
    :any_version => true
    :version(named) => named == @version
    :too_large => false
  }
}

spec fn State.accepts(self, airport: Terminal, batch: Batch) -> Bool {
  @is_as_expected(batch)
    and (every id in batch.close { airport.has_link_or_shop(id) and not batch.reopen.has(id) })
    and (every id in batch.reopen {
      airport.has_link_or_shop(id) or @closures.row(id) is not none
    })
    and @accepts_waits(airport, batch.waits)
}

spec fn State.accepts_waits(self, airport: Terminal, reports: [Report]) -> Bool {
  every report in reports {
    clears_one = report.seconds is none and @waits.row(report.id) is not none
    (airport.has_link_or_shop(report.id) or clears_one)
      and every other in reports { other.id != report.id or other.seconds == report.seconds }
  }
}

spec fn Report.to_wait(self, stamp: Stamp) -> Wait? {
  Wait { seconds: try @seconds, by: stamp.by, since: stamp.at }
}
