// One traveler's time at a kiosk. It searches once, and answers from that search. The search only
// proposes: each route is followed again, with the closures, the waits and the time as they are,
// before it's given out.
import ./conditions { Conditions }
import ./route { Activity, Route, Step }
import ./search { Search, Stop, is_in_order }
import ./terminal { Shop, Terminal }
import ./trip { Trip }

// Why a request was refused. The kiosk gets "ERR" and the case's name.
pub type Refusal =
  | unknown_kiosk
  | unknown_gate
  | unknown_shop
  | no_session
  | stale       // A batch has affected the session, so it has to be refreshed.
  | no_listing  // There has been no FIND since the session was opened or refreshed.
  | no_route    // There's no permitted way to the gate.
  | no_stop     // The shop is closed or out of reach, or there's no time for it.

pub type PageSize = Int where 1 <= it <= 50

// `next` is a position in the search's stops, whose order never changes. So when time runs out for
// some of them between two pages, none of the others is skipped or repeated.
pub data Listing { page_size: PageSize, category: Text?, next: Size = 0 }

pub type Session {
  pub readonly trip: Trip,
  pub readonly search: Search,
  pub readonly is_stale: Bool = false,
  pub readonly listing: Listing? = none,
}
  // A session is for one trip, and once it's out of date, it stays so.
  claim every method { @trip == old @trip and (@is_stale or not old @is_stale) }
  // All its answers come from one search.
  claim every method { identical(@search, old @search) }
  claim if @listing is some(listing) { listing.next <= @search.stops.size }

pub fn Session.new(airport: Terminal, trip: Trip, conditions: Conditions, now: Moment) -> Session {
  claim result.trip == trip and result.is_on(airport)
  claim not result.is_stale and result.listing is none

  Session { trip, search: Search(airport, trip, conditions, now) }
}

// Marks the session as out of date if the conditions affect it. Returns true if that's news. Call
// it with the latest conditions before asking for directions.
pub fn Session.notice(edit self, airport: Terminal, conditions: Conditions) -> Bool {
  proved require @is_on(airport)
  claim @is_stale == (old @is_stale or @is_affected_by(conditions))
  claim result == (@is_stale and not old @is_stale)
  claim @listing == old @listing

  // Closing any of its stops marks it, whether or not that stop has been shown.
  claim every stop in @search.stops {
    if conditions.closed.has(airport.shops[stop.shop].id) { @is_stale }
  }

  // So does closing any leg of a route that it has given.
  claim every way: Route {
    if @watches(way) and any leg in way.legs { conditions.closed.has(leg.id()) } { @is_stale }
  }

  // So does any change to the wait at one of those stops or legs.
  claim every stop in @search.stops {
    id = airport.shops[stop.shop].id
    if conditions.wait_at(id) != @search.counted.wait_at(id) { @is_stale }
  }

  claim every way: Route {
    if @watches(way) and way.has_waits_of(@search.counted) and not way.has_waits_of(conditions) {
      @is_stale
    }
  }

  // A wait that's raised elsewhere, or set to what it was, is never the cause.
  claim if result and not @search.watches_new_wait(0, @search, conditions) {
    @search.counts_more_than(0, conditions)
      or @search.was_blocked_outside(conditions.closed)
      or any id in conditions.closed { @search.watches(id) }
  }

  if @is_stale { return false }
  @is_stale = @search.is_affected_by(airport, conditions)
  @is_stale
}

// A traveler who is late still gets this, since they need it most.
pub fn Session.direct_route(self, airport: Terminal, conditions: Conditions) -> Route {
  proved require @is_on(airport)
  claim if succeeds { @is_direct(result, airport, conditions) }
  claim fails == (@is_stale or @search.direct_total is none)
  claim if @is_stale { fails :stale }

  if @is_stale { fail Refusal.stale }
  steps = @search.direct_steps() else fail Refusal.no_route
  @follow(airport, conditions, steps, @search.direct_total)
}

pub fn Session.route_by(
  self,
  airport: Terminal,
  id: Str,
  conditions: Conditions,
  now: Moment,
) -> Route {
  proved require @is_on(airport)
  claim if succeeds { @is_by(id, result, airport, conditions, now) }
  claim succeeds == (not @is_stale and @has_stop_at(id, airport, now))
  claim if @is_stale { fails :stale }

  if @is_stale { fail Refusal.stale }
  number = airport.shop_numbers.get(id) else fail Refusal.unknown_shop
  stop = @search.stops.first_where(each => each.shop == number) else fail Refusal.no_stop
  if not @trip.has_time_for(stop.total, now) { fail Refusal.no_stop }
  @follow_stop(airport, stop, conditions, now)
}

// A page doesn't show the routes, and on a large map they would take far more memory than it does.
pub data Suggestion { shop: Shop, added: Int, total: Size, route: ProofOnly<Route> }
pub data Page { suggestions: List<Suggestion>, has_more: Bool }

// Starts the pages from the top, for one category or for all.
pub fn Session.find(edit self, page_size: PageSize, category: Text?) {
  claim @listing == some(Listing { page_size, category, next: 0 }) and @is_stale == old @is_stale

  @listing = Listing { page_size, category }
}

pub fn Session.next_page(
  edit self,
  airport: Terminal,
  conditions: Conditions,
  now: Moment,
) -> Page {
  proved require @is_on(airport)
  claim if succeeds { @may_show(result, airport, conditions, now) }
  claim if succeeds {
    old @listing is some(before) and @has_turned(before, result, airport, now)
  }

  claim if @is_stale { fails :stale }
  claim fails == (@is_stale or @listing is none)
  claim @is_stale == old @is_stale

  if @is_stale { fail Refusal.stale }
  listing = @listing else fail Refusal.no_listing
  var suggestions = List<Suggestion>(), next = listing.next
  while next < @search.stops.size {
    // The page is never over its size.
    invariant listing.next <= next <= @search.stops.size and suggestions.size <= listing.page_size

    // It has just those of the stops so far that fit.
    invariant lists_all_that_fit(
      suggestions,
      @search.stops[listing.next..next],
      airport,
      @trip,
      listing,
      now,
    )
    invariant every earlier in suggestions {
      every later in next..@search.stops.size {
        is_in_order(
          earlier.added,
          earlier.shop,
          @search.stops[later].added,
          airport.shops[@search.stops[later].shop],
        )
      }
    }

    stop = @search.stops[next]
    shop = airport.shops[stop.shop]
    is_wanted = listing.category is none or listing.category == shop.category
    if is_wanted and @trip.has_time_for(stop.total, now) {
      if suggestions.size == listing.page_size { break }
      way = @follow_stop(airport, stop, conditions, now)
      suggestions.push(Suggestion {
        shop,
        added: stop.added,
        total: way.total,
        route: proof_only(way),
      })
    }

    next += 1
  }

  @listing = Listing { ..listing, next }
  Page { suggestions, has_more: next < @search.stops.size }
}

fn Session.follow_stop(
  self,
  airport: Terminal,
  stop: Stop,
  conditions: Conditions,
  now: Moment,
) -> Route {
  proved require @is_on(airport)
  proved require now.micros() + stop.total * 1_000_000 <= @trip.boarding.micros()
  claim is_safe_stop(airport, @trip, conditions, now, airport.shops[stop.shop], result)
  claim result.total == stop.total and @watches(result)
  claim stop.wait == conditions.wait_at(airport.shops[stop.shop].id)

  visit = Activity.visit(airport.shops[stop.shop])
  followed = @follow(airport, conditions, @search.steps_by(stop), stop.total)
  if not followed.legs.any(leg => leg.activity == visit and leg.wait == stop.wait) {
    panic("the search's route misses its shop, or has another wait there")
  }

  followed
}

// Every route that a session gives comes from here. `total` is what the search said that it takes.
fn Session.follow(
  self,
  airport: Terminal,
  conditions: Conditions,
  steps: [Step],
  total: Int?,
) -> Route {
  proved require @is_on(airport)
  claim result.trip == @trip and result.is_open(airport, conditions) and total == some(result.total)
  claim result.has_waits_of(conditions) and @watches(result)

  if not steps.all(step => @search.uses_step(step)) {
    panic("the search wouldn't notice if its route were closed")
  }

  followed =
    route.follow(airport, @trip, conditions, steps) else panic("the search found a forbidden route")
  if total != some(followed.total) {
    panic("the search's route doesn't take the time that it said")
  }

  followed
}

// ## The rules, as the claims state them

// The route goes by way of the shop, uses nothing that's closed, and ends by boarding time with
// every wait counted. That it's permitted, and ends at the trip's gate, is true of every Route.
spec fn is_safe_stop(
  airport: Terminal,
  trip: Trip,
  conditions: Conditions,
  now: Moment,
  shop: Shop,
  way: Route,
) -> Bool {
  way.trip == trip
    and way.is_open(airport, conditions)
    and way.has_waits_of(conditions)
    and now.micros() + way.total * 1_000_000 <= trip.boarding.micros()
    and any leg in way.legs { leg.activity == :visit(shop) }
}

spec fn Suggestion.is_safe(
  self,
  airport: Terminal,
  trip: Trip,
  conditions: Conditions,
  now: Moment,
) -> Bool {
  @total == @route.total and is_safe_stop(airport, trip, conditions, now, @shop, @route)
}

// Closing any leg of the route would mark the session.
pub spec fn Session.watches(self, way: Route) -> Bool {
  every leg in way.legs { @search.watches(leg.id()) }
}

// Something on its routes is closed or has a different wait, something that turned its search away
// has reopened, or a queue that held it back is shorter.
pub spec fn Session.is_affected_by(self, conditions: Conditions) -> Bool {
  @search.was_blocked_outside(conditions.closed)
    or (any id in conditions.closed { @search.watches(id) })
    or @search.watches_new_wait(0, @search, conditions)
    or @search.has_shorter_queue(0, @search.airport, conditions)
}

pub spec fn Session.is_on(self, airport: Terminal) -> Bool { identical(@search.airport, airport) }

pub spec fn Session.is_direct(self, way: Route, airport: Terminal, conditions: Conditions) -> Bool {
  way.trip == @trip
    and way.is_open(airport, conditions)
    and way.has_waits_of(conditions)
    and @search.direct_total == some(way.total)
    and @watches(way)
}

// It's a safe route by the shop that has this id.
pub spec fn Session.is_by(
  self,
  id: Str,
  way: Route,
  airport: Terminal,
  conditions: Conditions,
  now: Moment,
) -> Bool {
  @watches(way) and any shop in airport.shops {
    shop.id == id and is_safe_stop(airport, @trip, conditions, now, shop, way)
  }
}

// The search found a stop at this shop, and there's still time for it.
pub spec fn Session.has_stop_at(self, id: Str, airport: Terminal, now: Moment) -> Bool {
  any stop in @search.stops {
    airport.shops.get(stop.shop)?.id == id
      and now.micros() + stop.total * 1_000_000 <= @trip.boarding.micros()
  }
}

// Each stop is safe, is of the kind that was asked for, and adds the time that it says to the
// direct route. They're in order, and there are no more than were asked for.
pub spec fn Session.may_show(
  self,
  page: Page,
  airport: Terminal,
  conditions: Conditions,
  now: Moment,
) -> Bool {
  listing = @listing else return false
  shown = page.suggestions
  are_right = every each in shown {
    each.is_safe(airport, @trip, conditions, now)
      and @watches(each.route)
      and (listing.category is none or listing.category == some(each.shop.category))
      and @search.direct_total == some(
        each.total - conditions.wait_at(each.shop.id) - each.shop.visit_seconds - each.added
      )
  }

  are_in_order = every i in 1..shown.size {
    is_in_order(shown[i - 1].added, shown[i - 1].shop, shown[i].added, shown[i].shop)
  }

  are_right and are_in_order and shown.size <= listing.page_size
}

// The page has each stop that fits, from where the last one ended, and it's full if there's more.
pub spec fn Session.has_turned(
  self,
  before: Listing,
  page: Page,
  airport: Terminal,
  now: Moment,
) -> Bool {
  after = @listing else return false
  stops = @search.stops
  after == Listing { ..before, next: after.next }
    and before.next <= after.next <= stops.size
    and lists_all_that_fit(
      page.suggestions,
      stops[before.next..after.next],
      airport,
      @trip,
      before,
      now,
    )
    and page.has_more == (after.next < stops.size)
    and if page.has_more {
      page.suggestions.size == before.page_size
        and fits(stops[after.next], airport, @trip, before, now)
    }
}

spec fn fits(stop: Stop, airport: Terminal, trip: Trip, listing: Listing, now: Moment) -> Bool {
  shop = airport.shops.get(stop.shop) else return false
  (listing.category is none or listing.category == some(shop.category))
    and now.micros() + stop.total * 1_000_000 <= trip.boarding.micros()
}

spec fn lists_all_that_fit(
  shown: [Suggestion],
  stops: [Stop],
  airport: Terminal,
  trip: Trip,
  listing: Listing,
  now: Moment,
) -> Bool {
  shown.map(each => (some(each.shop), each.added))
    == stops
      .filter(stop => fits(stop, airport, trip, listing, now))
      .map(stop => (airport.shops.get(stop.shop), stop.added))
}
