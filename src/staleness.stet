// What a batch means for a session. There are three possibilities:
//
// - The session `goes_stale`, which takes no search to tell. `notice` then marks it.
// - It `is_behind`, and has to search before it gives another answer. `caught_up` does that, and
//   what it finds may make the session go stale after all.
// - Neither, and its answers stand.
//
// A change of wait is measured from the session's first search. It's small if it's within the quiet
// seconds, and otherwise it's larger.
part of session

// ## Going stale

// Marks the session as out of date if the conditions affect it. Returns true if that's news. Call
// it with the latest conditions before asking for directions.
pub fn Session.notice(edit self, airport: Terminal, conditions: Conditions) -> Bool {
  proved require @is_on(airport)
  claim @is_stale == (old @is_stale or @is_affected_by(conditions))
  claim result == (@is_stale and not old @is_stale)
  claim @listing == old @listing

  // Closing any of its stops marks it, whether or not that stop has been shown.
  claim every stop in @search.stops {
    if conditions.closed.has(stop.shop) { @is_stale }
  }

  // So does closing any leg of a route that it has given.
  claim every way: Route {
    if @watches(way) and any leg in way.legs { conditions.closed.has(leg.serial()) } { @is_stale }
  }

  // So does any change to the wait at one of those stops or legs, unless it's small.
  claim every stop in @search.stops {
    if conditions.wait_at(stop.shop) != @search.counted.wait_at(stop.shop) {
      @is_stale or @has_small_change(stop.shop, conditions)
    }
  }

  claim every way: Route {
    if @watches(way) and way.has_waits_of(@search.counted) and not @is_stale {
      every leg in way.legs {
        leg.wait == conditions.wait_at(leg.serial()) or @has_small_change(leg.serial(), conditions)
      }
    }
  }

  // With no quiet seconds, no change is small.
  claim every serial: Serial {
    if @quiet_seconds == 0 and @has_small_change(serial, conditions) {
      conditions.wait_at(serial) == @search.counted.wait_at(serial)
    }
  }

  // A wait that's raised elsewhere, or set to what it was, is never the cause.
  claim if result and not @minds_wait_on_routes(conditions) {
    @has_larger_fall(conditions) or @was_found_stale or @minds_closures(conditions)
  }

  // Nor are small changes in themselves, however many there are.
  claim if result and every serial: Serial { @has_small_change(serial, conditions) } {
    @was_found_stale or @minds_closures(conditions)
  }

  if not @goes_stale(conditions) { return false }
  @is_stale = true
  true
}

// Whether `notice` would return true.
pub fn Session.goes_stale(self, conditions: Conditions) -> Bool {
  claim result == (not @is_stale and @is_affected_by(conditions))

  if @is_stale { return false }
  @was_found_stale
    or has_reopening_for(@first_search, conditions)
    or has_closure_on_routes(@search, conditions)
    or @has_larger_change_on_routes(conditions)
    or @knows_way_to_lowered_wait(conditions)
}

fn has_reopening_for(search: Search, conditions: Conditions) -> Bool {
  not conditions.closed.has_all(search.blocked_by)
}

fn has_closure_on_routes(search: Search, conditions: Conditions) -> Bool {
  conditions.closed.any(serial => search.watches(serial))
}

fn Session.has_larger_change_on_routes(self, conditions: Conditions) -> Bool {
  claim result == @minds_wait_on_routes(conditions)

  changed_waits(@first_search, @quiet_seconds, conditions).any(serial => {
    @search.watches(serial) and conditions.wait_at(serial) != @search.counted.wait_at(serial)
  })
}

// Where the wait is further than `quiet` from the one that the search counted.
fn changed_waits(search: Search, quiet: QuietSeconds, conditions: Conditions) -> List<Serial> {
  conditions.waits.changed_since(search.counted.waits, quiet)
}

// ## Lowered waits
//
// A wait that falls off the routes might give a quicker one, or let a stop fit, but only if the
// traveler can still get to it. The first search knows one way there. If that has been closed
// since, it takes a check, which is another search, to tell whether there's a second.

// It only tries the first lowered wait, and leaves the others to a check.
fn Session.knows_way_to_lowered_wait(self, conditions: Conditions) -> Bool {
  claim if result { @has_larger_fall(conditions) }

  if not has_any_fallen(@first_search, @quiet_seconds, conditions) { return false }
  queue = @first_search.queues.first_where(each => @is_lowered(each, conditions)) else return false
  @first_search.links_around(queue).all(link => not conditions.closed.has(link))
}

// A wait that was of no use at the last check stays so, until it falls further or something
// reopens.
fn Session.has_lowered_wait_to_check(self, conditions: Conditions) -> Bool {
  if not has_any_fallen(@first_search, @quiet_seconds, conditions) { return false }
  has_reopened = not conditions.closed.has_all(@checked.closed)
  @first_search.queues.any(queue => {
    @is_lowered(queue, conditions)
      and (has_reopened or conditions.wait_at(queue.serial) < @checked.wait_at(queue.serial))
  })
}

// Searches the map. Returns true if there's any open way to a lowered wait.
fn Session.check_lowered_waits(self, airport: Terminal, conditions: Conditions) -> Bool {
  claim if result { @has_larger_fall(conditions) }

  reachable = @first_search.with_closures(airport, conditions.closed)
  reachable.queues.any(queue => @is_lowered(queue, conditions))
}

fn Session.is_lowered(self, queue: Queue, conditions: Conditions) -> Bool {
  has_fallen(@first_search, queue.serial, @quiet_seconds, conditions)
    and could_help(queue, conditions)
}

fn could_help(queue: Queue, conditions: Conditions) -> Bool {
  conditions.wait_at(queue.serial) < queue.limit and not conditions.closed.has(queue.serial)
}

// This is seldom so, and is quicker to tell than going through the queues.
fn has_any_fallen(search: Search, quiet: QuietSeconds, conditions: Conditions) -> Bool {
  changed_waits(search, quiet, conditions)
    .any(serial => has_fallen(search, serial, quiet, conditions))
}

fn has_fallen(search: Search, serial: Serial, quiet: QuietSeconds, conditions: Conditions) -> Bool {
  conditions.wait_at(serial) + quiet < search.counted.wait_at(serial)
}

// ## Catching up

// Whether the conditions leave it unmarked, but it takes a search to be sure of that, or of its
// answers. Then it has to be `caught_up` before it gives any.
pub fn Session.is_behind(self, conditions: Conditions) -> Bool {
  // Unless it's marked or behind, the search has counted the wait in force all along its routes.
  claim if not result and not @is_stale and not @is_affected_by(conditions) {
    every serial: Serial {
      if @search.watches(serial) {
        conditions.wait_at(serial) == @search.counted.wait_at(serial)
      }
    }
  }

  if @is_stale or @goes_stale(conditions) { return false }
  @behind_since is not none
    or @has_lowered_wait_to_check(conditions)
    or (@quiet_seconds > 0 and answers_may_differ(@search, conditions))
}

// Whether a new search might give other answers than this one. Here no change is too small to
// count.
fn answers_may_differ(search: Search, conditions: Conditions) -> Bool {
  if has_reopening_for(search, conditions) or has_closure_on_routes(search, conditions) {
    return true
  }

  if changed_waits(search, 0, conditions).any(serial => search.watches(serial)) { return true }
  has_any_fallen(search, 0, conditions)
    and search.queues.any(
      queue => has_fallen(search, queue.serial, 0, conditions) and could_help(queue, conditions)
    )
}

// Call this before waiting for `caught_up`. While reports keep coming, that can take so long that
// the clock would hide their having made the traveler late.
pub fn Session.fallen_behind(self, now: Moment) -> Session {
  claim result.has_only_fallen_behind(self)

  Session { ..self, behind_since: @behind_since else now }
}

// The session once it has made the searches that it's behind with. Call `notice` afterward, to mark
// it if they found it stale.
pub fn Session.caught_up(self, airport: Terminal, conditions: Conditions, now: Moment) -> Session {
  proved require @is_on(airport)
  claim result.is_on(airport) and result.follows(self, conditions)

  // With no quiet seconds, it's found stale only if some wait has fallen.
  claim if @quiet_seconds == 0 and result.was_found_stale { @has_larger_fall(conditions) }

  // No traveler who could have reached the gate in time is left unable to.
  claim if @search.direct_total is some(before) and result.search.direct_total is some(after) {
    if before <= @trip.seconds_left(now) < after { result.was_found_stale }
  }

  // Nor with a route on their screen that was in time, and now isn't.
  claim if @quiet_seconds > 0 and @latest_route is some(given) {
    before = given.total_with(@search.counted)
    if before <= @trip.seconds_left(now) < given.total_with(conditions) { result.was_found_stale }
  }

  // No traveler is left with an offer that the new waits have made too late.
  claim every offer in @search.stops {
    if @offered.has(offer.shop) and @trip.has_time_for(offer.total, now) {
      result.was_found_stale or any stop in result.search.stops {
        stop.shop == offer.shop and @trip.has_time_for(stop.total, now)
      }
    }
  }

  // Nor do the pages go on, or stay ended, with a stop left behind them.
  claim if @quiet_seconds > 0 and @listing is some(before) and not result.was_found_stale {
    stops = result.search.stops
    every i in 0..stops.size {
      if fits(stops[i], airport, @trip, before, now) {
        not before.has_ended and every later in stops[i..] {
          not (before.shown.has(later.shop) and @trip.has_time_for(later.total, now))
        }
      }
    }
  }

  // Short of a larger fall, a kiosk that has only opened is found stale only if the quickest way
  // has got longer, and is too late.
  claim if @offered.is_empty()
      and @listing is none
      and @latest_route is none
      and not @has_larger_fall(conditions)
      and result.was_found_stale {
    @search.direct_total is some(before)
      and result.search.direct_total is some(after)
      and before < after
      and @trip.seconds_left(now) < after
      and (@behind_since is not none or before <= @trip.seconds_left(now))
  }

  var session = @with_lowered_waits_checked(airport, conditions)
  if @quiet_seconds > 0 { session = session.searched_again(airport, conditions, now) }
  Session { ..session, behind_since: none }
}

// It's found stale if the traveler can get to a lowered wait.
fn Session.with_lowered_waits_checked(self, airport: Terminal, conditions: Conditions) -> Session {
  claim if result.was_found_stale { @has_larger_fall(conditions) }

  was_found_stale =
    @has_lowered_wait_to_check(conditions) and @check_lowered_waits(airport, conditions)
  Session { ..self, checked: conditions, was_found_stale }
}

// The session with a search that counts these waits, and its pages where they were. It's found
// stale if the traveler can't rely on what they've been sent.
fn Session.searched_again(
  take self,
  airport: Terminal,
  conditions: Conditions,
  now: Moment,
) -> Session {
  proved require @is_on(airport) and @quiet_seconds > 0

  search = Frozen.of(@search.again(airport, conditions))
  was_found_stale = @was_found_stale
    or @misses_gate(search, now)
    or @has_late_route(conditions, now)
    or @loses_offer(search.stops, now)
    or (@listing is some(listing) and @has_passed_over(listing, search.stops, airport, now))
  listing = @listing.map(before => Listing { ..before, next: 0 })
  Session { ..self, search, listing, was_found_stale }
}

fn Session.misses_gate(self, search: Search, now: Moment) -> Bool {
  @search.direct_total is some(before)
    and search.direct_total is some(after)
    and @is_made_late(before, after, now)
}

// The search has counted the waits along that route, even if it has since found a quicker one.
fn Session.has_late_route(self, conditions: Conditions, now: Moment) -> Bool {
  given = @latest_route else return false
  @is_made_late(given.total_with(@search.counted), given.total_with(conditions), now)
}

// Whether a way that was in time when the waits began to change is now longer, and too late.
fn Session.is_made_late(self, before: Int, after: Int, now: Moment) -> Bool {
  began = min(@behind_since else now, now)
  before <= @trip.seconds_left(began) and before < after and @trip.seconds_left(now) < after
}

// Whether a stop that was offered is in time by its search, but not among these.
fn Session.loses_offer(self, stops: [Stop], now: Moment) -> Bool {
  in_time = Set.of(stops.filter(stop => @trip.has_time_for(stop.total, now)).map(stop => stop.shop))
  @search.stops.any(stop => {
    @offered.has(stop.shop) and @trip.has_time_for(stop.total, now) and not in_time.has(stop.shop)
  })
}

// Whether one of these stops is still to be shown, though the pages have gone past its place.
fn Session.has_passed_over(
  self,
  listing: Listing,
  stops: [Stop],
  airport: Terminal,
  now: Moment,
) -> Bool {
  next = stops.find_where(stop => @is_to_show(listing, stop, airport, now)) else return false
  listing.has_ended
    or stops[next..].any(
      stop => listing.shown.has(stop.shop) and @trip.has_time_for(stop.total, now)
    )
}

// ## The rules, as the claims state them

// The closures affect it, a wait on its routes has had more than a small change, a queue that held
// it back is shorter by as much, or catching up has found it stale.
pub spec fn Session.is_affected_by(self, conditions: Conditions) -> Bool {
  @minds_closures(conditions)
    or @minds_wait_on_routes(conditions)
    or @knows_way_to_lowered_wait(conditions)
    or @was_found_stale
}

// Something on its routes is closed, or something that turned its first search away has reopened.
spec fn Session.minds_closures(self, conditions: Conditions) -> Bool {
  (any serial in @first_search.blocked_by { not conditions.closed.has(serial) })
    or any serial in conditions.closed { @search.watches(serial) }
}

// A wait on one of its routes isn't the one that its search counted, and has had more than a small
// change.
spec fn Session.minds_wait_on_routes(self, conditions: Conditions) -> Bool {
  any serial: Serial {
    @search.watches(serial)
      and conditions.wait_at(serial) != @search.counted.wait_at(serial)
      and not @has_small_change(serial, conditions)
  }
}

// The wait is within the quiet seconds, up or down, of the one that its first search counted.
spec fn Session.has_small_change(self, serial: Serial, conditions: Conditions) -> Bool {
  first = @first_search.counted.wait_at(serial)
  first - @quiet_seconds <= conditions.wait_at(serial) <= first + @quiet_seconds
}

// Some wait is shorter than the one that its first search counted, by more than the quiet seconds.
spec fn Session.has_larger_fall(self, conditions: Conditions) -> Bool {
  any serial: Serial {
    conditions.wait_at(serial) + @quiet_seconds < @first_search.counted.wait_at(serial)
  }
}

// It's the same session, and if it has quiet seconds, its search counts these waits. It still
// watches every route that it did, and knows what it has shown and given.
pub spec fn Session.follows(self, before: Session, conditions: Conditions) -> Bool {
  @trip == before.trip
    and @is_stale == before.is_stale
    and @quiet_seconds == before.quiet_seconds
    and identical(@first_search, before.first_search)
    and (every serial: Serial {
      if before.search.watches(serial) { @search.watches(serial) }
    })
    and @offered == before.offered
    and identical(@latest_route, before.latest_route)
    and if @quiet_seconds == 0 {
      @listing == before.listing
    } else {
      identical(@search.counted.waits, conditions.waits)
        and @listing == before.listing.map(listing => Listing { ..listing, next: 0 })
    }
}

pub spec fn Session.has_only_fallen_behind(self, before: Session) -> Bool {
  identical(self, Session { ..before, behind_since: @behind_since })
}
