// One traveler's time at a kiosk. It answers from a search, which only proposes: each route is
// followed again, with the closures, the waits and the time as they are, before it's given out.
//
// A session searches again for two reasons: to count a small change of wait, and to find out
// whether a lowered wait can still be reached after a closure. staleness.stet decides both.
part pages, staleness

import bitset { BitSet }
import ./conditions { Conditions, QuietSeconds }
import ./route { Activity, Outline, Route }
import ./search { Queue, Search, Stop, is_in_order }
import ./terminal { Serial, Shop, Terminal }
import ./trip { Trip }

// Why a request was refused. The kiosk gets "ERR" and the case's name.
pub type Refusal =
  | unknown_kiosk
  | unknown_gate
  | unknown_shop
  | no_session
  | stale       // A batch has affected the session, so it has to be refreshed.
  | no_listing  // There has been no FIND since the session was opened or refreshed.
  | no_route    // There's no permitted way to the gate.
  | no_stop     // The shop is closed or out of reach, or there's no time for it.

pub type Session {
  pub readonly trip: Trip,
  pub readonly quiet_seconds: QuietSeconds,
  pub readonly first_search: Frozen<Search>,  // Changes are measured from this one.
  pub readonly search: Frozen<Search>,        // The answers come from this one.
  pub readonly is_stale: Bool = false,
  pub readonly listing: Listing? = none,
  pub readonly latest_route: Outline? = none,  // the last that ROUTE gave
  offered: BitSet = BitSet(),  // the shops of every page and route so far
  behind_since: Moment? = none,  // when the first change came that it has yet to search for
  checked: Conditions,  // the latest that it has caught up with
  was_found_stale: Bool = false,  // Catching up has shown that `notice` has to mark it.
}
  // A session is for one trip, and once it's out of date, it stays so.
  claim every method { @trip == old @trip and (@is_stale or not old @is_stale) }
  // Only `caught_up` gives it another search.
  claim every method {
    identical(@search, old @search) and @was_found_stale == old @was_found_stale
  }
  claim every method { @offered.has_all(old @offered) }
  claim every method {
    identical(@first_search, old @first_search) and @quiet_seconds == old @quiet_seconds
  }
  claim if @quiet_seconds == 0 { identical(@search, @first_search) }
  claim if @listing is some(listing) { listing.next <= @search.stops.size }

pub fn Session.new(
  airport: Terminal,
  trip: Trip,
  conditions: Conditions,
  now: Moment,
  quiet_seconds: QuietSeconds = 0,
) -> Session {
  claim result.trip == trip and result.is_on(airport)
  claim not result.is_stale and result.listing is none and result.latest_route is none
  claim result.quiet_seconds == quiet_seconds and identical(result.first_search, result.search)
  claim identical(result.search.counted.waits, conditions.waits)

  search = Frozen.of(Search(airport, trip, conditions, now))
  Session { trip, quiet_seconds, first_search: search, search, checked: conditions }
}

// A traveler who is late still gets this, since they need it most.
pub fn Session.direct_route(self, airport: Terminal, conditions: Conditions) -> Route {
  proved require @is_on(airport)
  claim if succeeds { @is_direct(result, airport, conditions) }
  claim fails == (@is_stale or @search.direct_total is none)
  claim if @is_stale { fails :stale }

  if @is_stale { fail Refusal.stale }
  steps = @search.direct_steps() else fail Refusal.no_route
  @follow(airport, conditions, steps, @search.direct_total)
}

// The direct route, for the kiosk to show. An OPEN or a REFRESH gives only its times.
pub fn Session.route_to_gate(edit self, airport: Terminal, conditions: Conditions) -> Route {
  proved require @is_on(airport)
  claim if succeeds {
    @is_direct(result, airport, conditions) and @remembers(result)
  }

  claim fails == (@is_stale or @search.direct_total is none)
  claim if @is_stale { fails :stale }
  claim @is_stale == old @is_stale and @listing == old @listing
  claim if fails { identical(self, old self) and (@is_stale or fails :no_route) }

  way = @direct_route(airport, conditions)
  @latest_route = Outline(way)
  way
}

pub fn Session.route_by(
  edit self,
  airport: Terminal,
  id: Str,
  conditions: Conditions,
  now: Moment,
) -> Route {
  proved require @is_on(airport)
  claim if succeeds {
    @is_by(id, result, airport, conditions, now) and @remembers(result)
  }

  claim if fails { identical(self, old self) }
  claim succeeds == (not @is_stale and @has_stop_at(id, airport, now))
  claim if @is_stale { fails :stale }
  claim @is_stale == old @is_stale and @listing == old @listing
  claim if succeeds { airport.find_shop(id) is some(shop) and @offered.has(shop) }

  if @is_stale { fail Refusal.stale }
  shop = airport.find_shop(id) else fail Refusal.unknown_shop
  stop = @search.stops.first_where(each => each.shop == shop) else fail Refusal.no_stop
  if not @trip.has_time_for(stop.total, now) { fail Refusal.no_stop }
  @offered.add(shop)
  way = @follow_stop(airport, stop, conditions, now)
  @latest_route = Outline(way)
  way
}

fn Session.follow_stop(
  self,
  airport: Terminal,
  stop: Stop,
  conditions: Conditions,
  now: Moment,
) -> Route {
  proved require @is_on(airport)
  proved require now.micros() + stop.total * 1_000_000 <= @trip.boarding.micros()
  claim is_safe_stop(airport, @trip, conditions, now, airport.shop(stop.shop), result)
  claim result.total == stop.total and @watches(result)
  claim stop.wait == conditions.wait_at(stop.shop)

  visit = Activity.visit(airport.shop(stop.shop))
  followed = @follow(airport, conditions, @search.steps_by(stop), stop.total)
  if not followed.legs.any(leg => leg.activity == visit and leg.wait == stop.wait) {
    panic("the search's route misses its shop, or has another wait there")
  }

  followed
}

// Every route that a session gives comes from here. `total` is what the search said that it takes.
fn Session.follow(
  self,
  airport: Terminal,
  conditions: Conditions,
  steps: [Serial],
  total: Int?,
) -> Route {
  proved require @is_on(airport)
  claim result.trip == @trip and result.is_open(airport, conditions) and total == some(result.total)
  claim result.has_waits_of(conditions) and @watches(result)

  if not steps.all(step => @search.watches(step)) {
    panic("the search wouldn't notice if its route were closed")
  }

  followed =
    route.follow(airport, @trip, conditions, steps) else panic("the search found a forbidden route")
  if total != some(followed.total) {
    panic("the search's route doesn't take the time that it said")
  }

  followed
}

// ## The rules, as the claims state them

// The route goes by way of the shop, uses nothing that's closed, and ends by boarding time with
// every wait counted. That it's permitted, and ends at the trip's gate, is true of every Route.
spec fn is_safe_stop(
  airport: Terminal,
  trip: Trip,
  conditions: Conditions,
  now: Moment,
  shop: Shop,
  way: Route,
) -> Bool {
  way.trip == trip
    and way.is_open(airport, conditions)
    and way.has_waits_of(conditions)
    and now.micros() + way.total * 1_000_000 <= trip.boarding.micros()
    and any leg in way.legs { leg.activity == :visit(shop) }
}

// Closing any leg of the route would mark the session.
pub spec fn Session.watches(self, way: Route) -> Bool {
  every leg in way.legs { @search.watches(leg.serial()) }
}

pub spec fn Session.remembers(self, way: Route) -> Bool {
  @latest_route is some(given) and identical(given.route, way)
}

pub spec fn Session.is_on(self, airport: Terminal) -> Bool { identical(@search.airport, airport) }

pub spec fn Session.is_direct(self, way: Route, airport: Terminal, conditions: Conditions) -> Bool {
  way.trip == @trip
    and way.is_open(airport, conditions)
    and way.has_waits_of(conditions)
    and @search.direct_total == some(way.total)
    and @watches(way)
}

// It's a safe route by the shop that has this id.
pub spec fn Session.is_by(
  self,
  id: Str,
  way: Route,
  airport: Terminal,
  conditions: Conditions,
  now: Moment,
) -> Bool {
  @watches(way) and any shop in airport.shops {
    shop.id == id and is_safe_stop(airport, @trip, conditions, now, shop, way)
  }
}

// The search found a stop at this shop, and there's still time for it.
pub spec fn Session.has_stop_at(self, id: Str, airport: Terminal, now: Moment) -> Bool {
  any stop in @search.stops {
    airport.is_shop(stop.shop)
      and airport.shop(stop.shop).id == id
      and now.micros() + stop.total * 1_000_000 <= @trip.boarding.micros()
  }
}
