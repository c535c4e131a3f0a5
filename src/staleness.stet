// What a batch means for a session.
part of session

// Marks the session as out of date if the conditions affect it. Returns true if that's news. Call
// it with the latest conditions before asking for directions.
pub fn Session.notice(edit self, airport: Terminal, conditions: Conditions) -> Bool {
  proved require @is_on(airport)
  claim @is_stale == (old @is_stale or @is_affected_by(conditions))
  claim result == (@is_stale and not old @is_stale)
  claim @listing == old @listing

  // Closing any of its stops marks it, whether or not that stop has been shown.
  claim every stop in @search.stops {
    if conditions.closed.has(airport.shops[stop.shop].serial) { @is_stale }
  }

  // So does closing any leg of a route that it has given.
  claim every way: Route {
    if @watches(way) and any leg in way.legs { conditions.closed.has(leg.serial()) } { @is_stale }
  }

  // So does any change to the wait at one of those stops or legs, unless it's small.
  claim every stop in @search.stops {
    serial = airport.shops[stop.shop].serial
    if conditions.wait_at(serial) != @search.counted.wait_at(serial) {
      @is_stale or @has_small_change(serial, conditions)
    }
  }

  claim every way: Route {
    if @watches(way) and way.has_waits_of(@search.counted) and not @is_stale {
      every leg in way.legs {
        leg.wait == conditions.wait_at(leg.serial()) or @has_small_change(leg.serial(), conditions)
      }
    }
  }

  // With no quiet seconds, no change is small.
  claim every serial: Serial {
    if @quiet_seconds == 0 and @has_small_change(serial, conditions) {
      conditions.wait_at(serial) == @search.counted.wait_at(serial)
    }
  }

  // A wait that's raised elsewhere, or set to what it was, is never the cause.
  claim if result and not @search.watches_new_wait(@quiet_seconds, @first_search, conditions) {
    @first_search.counts_more_than(@quiet_seconds, conditions)
      or @found_shorter_queue
      or @has_misled
      or @minds_closures(conditions)
  }

  // Nor are small changes in themselves, however many there are.
  claim if result and every serial: Serial { @has_small_change(serial, conditions) } {
    @found_shorter_queue or @has_misled or @minds_closures(conditions)
  }

  if @is_stale { return false }
  @is_stale = @must_be_marked(conditions)
  @is_stale
}

pub fn Session.must_be_marked(self, conditions: Conditions) -> Bool {
  claim result == @is_affected_by(conditions)

  @has_misled
    or @found_shorter_queue
    or @search.is_affected_beyond(@quiet_seconds, @first_search, conditions)
}

// Whether the conditions leave it unmarked, but it takes a search to be sure of that, or of its
// answers. Then it has to be `caught_up` before it gives any.
pub fn Session.is_behind(self, conditions: Conditions) -> Bool {
  // Unless it's marked or behind, the search has counted the wait in force all along its routes.
  claim if not result and not @is_stale and not @is_affected_by(conditions) {
    every serial: Serial {
      if @search.watches(serial) {
        conditions.wait_at(serial) == @search.counted.wait_at(serial)
      }
    }
  }

  if @is_stale or @must_be_marked(conditions) { return false }
  @behind_since is not none
    or @may_have_shorter_queue(conditions)
    or (@quiet_seconds > 0 and @search.is_affected_by(conditions))
}

fn Session.may_have_shorter_queue(self, conditions: Conditions) -> Bool {
  @first_search.may_have_shorter_queue(@quiet_seconds, @checked, conditions)
}

// Call this before waiting for `caught_up`. While reports keep coming, that can take so long that
// the clock would hide their having made the traveler late.
pub fn Session.fallen_behind(self, now: Moment) -> Session {
  claim result.has_only_fallen_behind(self)

  Session { ..self, behind_since: @behind_since else now }
}

// The session with a new search if it has quiet seconds, and its pages where they were. If the
// traveler can use a shorter queue, or can't rely on what they've been sent, `notice` then marks
// it.
pub fn Session.caught_up(self, airport: Terminal, conditions: Conditions, now: Moment) -> Session {
  proved require @is_on(airport)
  claim result.is_on(airport) and result.follows(self, conditions)
  claim if result.found_shorter_queue { @first_search.counts_more_than(@quiet_seconds, conditions) }

  // No traveler who could have reached the gate in time is left unable to.
  claim if @search.direct_total is some(before) and result.search.direct_total is some(after) {
    if before <= @trip.seconds_left(now) < after { result.has_misled }
  }

  // Nor with a route on their screen that was in time, and now isn't.
  claim if @quiet_seconds > 0 and @latest_route is some(given) {
    before = given.total_with(@search.counted)
    if before <= @trip.seconds_left(now) < given.total_with(conditions) { result.has_misled }
  }

  // No traveler is left with an offer that the new waits have made too late.
  claim every offer in @search.stops {
    if @offered.has(offer.shop) and @trip.has_time_for(offer.total, now) {
      result.has_misled or any stop in result.search.stops {
        stop.shop == offer.shop and @trip.has_time_for(stop.total, now)
      }
    }
  }

  // Nor do the pages go on, or stay ended, with a stop left behind them.
  claim if @quiet_seconds > 0 and @listing is some(before) and not result.has_misled {
    stops = result.search.stops
    every i in 0..stops.size {
      if fits(stops[i], airport, @trip, before, now) {
        not before.has_ended and every later in stops[i..] {
          not (before.shown.has(later.shop) and @trip.has_time_for(later.total, now))
        }
      }
    }
  }

  // A kiosk that has only opened is misled just if the quickest way has got longer, and is too
  // late.
  claim if @offered.is_empty()
      and @listing is none
      and @latest_route is none
      and result.has_misled {
    @search.direct_total is some(before)
      and result.search.direct_total is some(after)
      and before < after
      and @trip.seconds_left(now) < after
      and (@behind_since is not none or before <= @trip.seconds_left(now))
  }

  found_shorter_queue = @may_have_shorter_queue(conditions)
    and @first_search.finds_shorter_queue(@quiet_seconds, airport, conditions)
  session = Session { ..self, behind_since: none, checked: conditions, found_shorter_queue }
  if @quiet_seconds == 0 { return session }

  search = Frozen.of(@search.again(airport, conditions))
  has_misled = @misses_gate(search, now)
    or @has_late_route(conditions, now)
    or @loses_offer(search.stops, now)
    or (@listing is some(listing) and @has_passed_over(listing, search.stops, airport, now))
  listing = @listing.map(before => Listing { ..before, next: 0 })
  Session { ..session, search, listing, has_misled }
}

fn Session.misses_gate(self, search: Search, now: Moment) -> Bool {
  @search.direct_total is some(before)
    and search.direct_total is some(after)
    and @is_made_late(before, after, now)
}

// The search has counted the waits along that route, even if it has since found a quicker one.
fn Session.has_late_route(self, conditions: Conditions, now: Moment) -> Bool {
  given = @latest_route else return false
  @is_made_late(given.total_with(@search.counted), given.total_with(conditions), now)
}

// Whether a way that was in time when the waits began to change is now longer, and too late.
fn Session.is_made_late(self, before: Int, after: Int, now: Moment) -> Bool {
  began = min(@behind_since else now, now)
  before <= @trip.seconds_left(began) and before < after and @trip.seconds_left(now) < after
}

// Whether a stop that was offered is in time by its search, but not among these.
fn Session.loses_offer(self, stops: [Stop], now: Moment) -> Bool {
  in_time = Set.of(stops.filter(stop => @trip.has_time_for(stop.total, now)).map(stop => stop.shop))
  @search.stops.any(stop => {
    @offered.has(stop.shop) and @trip.has_time_for(stop.total, now) and not in_time.has(stop.shop)
  })
}

// Whether one of these stops is still to be shown, though the pages have gone past its place.
fn Session.has_passed_over(
  self,
  listing: Listing,
  stops: [Stop],
  airport: Terminal,
  now: Moment,
) -> Bool {
  next = stops.find_where(stop => @is_to_show(listing, stop, airport, now)) else return false
  listing.has_ended
    or stops[next..].any(
      stop => listing.shown.has(stop.shop) and @trip.has_time_for(stop.total, now)
    )
}

// ## The rules, as the claims state them

// The closures affect it, a wait on its routes has had more than a small change, a queue that held
// it back is shorter by as much, or what the kiosk was sent won't do.
pub spec fn Session.is_affected_by(self, conditions: Conditions) -> Bool {
  @minds_closures(conditions)
    or @search.watches_new_wait(@quiet_seconds, @first_search, conditions)
    or @first_search.has_shorter_queue(@quiet_seconds, conditions)
    or @found_shorter_queue
    or @has_misled
}

// Something on its routes is closed, or something that turned its first search away has reopened.
spec fn Session.minds_closures(self, conditions: Conditions) -> Bool {
  @first_search.was_blocked_outside(conditions.closed)
    or any serial in conditions.closed { @search.watches(serial) }
}

spec fn Session.has_small_change(self, serial: Serial, conditions: Conditions) -> Bool {
  @first_search.sees_small_change(@quiet_seconds, serial, conditions)
}

// It's the same session, and if it has quiet seconds, its search counts these waits. It still
// watches every route that it did, and knows what it has shown and given.
pub spec fn Session.follows(self, before: Session, conditions: Conditions) -> Bool {
  @trip == before.trip
    and @is_stale == before.is_stale
    and @quiet_seconds == before.quiet_seconds
    and identical(@first_search, before.first_search)
    and (every serial: Serial {
      if before.search.watches(serial) { @search.watches(serial) }
    })
    and @offered == before.offered
    and identical(@latest_route, before.latest_route)
    and if @quiet_seconds == 0 {
      @listing == before.listing
    } else {
      identical(@search.counted.waits, conditions.waits)
        and @listing == before.listing.map(listing => Listing { ..listing, next: 0 })
    }
}

pub spec fn Session.has_only_fallen_behind(self, before: Session) -> Bool {
  identical(self, Session { ..before, behind_since: @behind_since })
}
