// One traveler's time at a kiosk. It searches once, and answers from that search. The search only
// proposes: each route is followed again, with the closures and the time as they are, before it's
// given out.
import ./route { Activity, Route }
import ./search { Search, Stop }
import ./terminal { Shop, Terminal }
import ./trip { Trip }

// Why a request was refused. The kiosk gets "ERR" and the case's name.
pub type Refusal =
  | unknown_kiosk
  | unknown_gate
  | unknown_shop
  | no_session
  | stale       // A batch has affected the session, so it has to be refreshed.
  | no_listing  // There has been no FIND since the session was opened or refreshed.
  | no_route    // There's no permitted way to the gate.
  | no_stop     // The shop is closed or out of reach, or there's no time for it.

pub type PageSize = Int where 1 <= it <= 50

// `next` is a position in the search's stops, whose order never changes. So when time runs out for
// some of them between two pages, none of the others is skipped or repeated.
data Listing { page_size: PageSize, category: Text?, next: Size = 0 }

pub type Session {
  pub readonly trip: Trip,
  search: Search,
  pub readonly is_stale: Bool = false,
  listing: Listing? = none,
}
  // A session is for one trip, and once it's out of date, it stays so.
  claim every method { @trip == old @trip and (@is_stale or not old @is_stale) }

pub fn Session.new(airport: Terminal, trip: Trip, closed: Set<Text>, now: Moment) -> Session {
  claim result.trip == trip

  Session { trip, search: Search(airport, trip, closed, now) }
}

// Marks the session as out of date if the closures affect it. Returns true if that's news. Call it
// with the latest closures before asking for directions.
pub fn Session.notice(edit self, airport: Terminal, closed: Set<Text>) -> Bool {
  if @is_stale { return false }
  @is_stale = @search.is_affected_by(airport, closed)
  @is_stale
}

// A traveler who is late still gets this, since they need it most.
pub fn Session.direct_route(self, airport: Terminal, closed: Set<Text>) -> Route {
  claim if succeeds { result.trip == @trip and result.is_open(airport, closed) }
  claim if @is_stale { fails :stale }

  if @is_stale { fail Refusal.stale }
  steps = @search.direct_steps() else fail Refusal.no_route
  route.follow(airport, @trip, closed, steps) else panic("the search found a forbidden route")
}

pub fn Session.route_by(self, airport: Terminal, id: Str, closed: Set<Text>, now: Moment) -> Route {
  claim if succeeds {
    any shop in airport.shops {
      shop.id == id and is_safe_stop(airport, @trip, closed, now, shop, result)
    }
  }

  claim if @is_stale { fails :stale }

  if @is_stale { fail Refusal.stale }
  number = airport.shop_numbers.get(id) else fail Refusal.unknown_shop
  stop = @search.stops.first_where(each => each.shop == number) else fail Refusal.no_stop
  if not @trip.has_time_for(stop.total, now) { fail Refusal.no_stop }
  @follow_stop(airport, stop, closed, now)
}

// A page doesn't show the routes, and on a large map they would take far more memory than it does.
pub data Suggestion { shop: Shop, added: Int, total: Size, route: ProofOnly<Route> }
pub data Page { suggestions: List<Suggestion>, has_more: Bool }

// Starts the pages from the top, for one category or for all.
pub fn Session.find(edit self, page_size: PageSize, category: Text?) {
  @listing = Listing { page_size, category }
}

pub fn Session.next_page(edit self, airport: Terminal, closed: Set<Text>, now: Moment) -> Page {
  claim if succeeds {
    every suggestion in result.suggestions { suggestion.is_safe(airport, @trip, closed, now) }
  }

  claim if @is_stale { fails :stale }

  if @is_stale { fail Refusal.stale }
  listing = @listing else fail Refusal.no_listing
  var suggestions = List<Suggestion>(), next = listing.next
  while next < @search.stops.size {
    stop = @search.stops[next]
    shop = airport.shops[stop.shop]
    is_wanted = listing.category is none or listing.category == shop.category
    if is_wanted and @trip.has_time_for(stop.total, now) {
      if suggestions.size == listing.page_size { break }
      way = @follow_stop(airport, stop, closed, now)
      suggestions.push(Suggestion {
        shop,
        added: stop.added,
        total: way.total,
        route: proof_only(way),
      })
    }

    next += 1
  }

  @listing = Listing { ..listing, next }
  Page { suggestions, has_more: next < @search.stops.size }
}

fn Session.follow_stop(
  self,
  airport: Terminal,
  stop: Stop,
  closed: Set<Text>,
  now: Moment,
) -> Route {
  proved require now.micros() + stop.total * 1_000_000 <= @trip.boarding.micros()
  claim is_safe_stop(airport, @trip, closed, now, airport.shops[stop.shop], result)

  visit = Activity.visit(airport.shops[stop.shop])
  followed = route.follow(airport, @trip, closed, @search.steps_by(stop))
    else panic("the search found a forbidden route")
  if followed.total != stop.total or not followed.legs.any(leg => leg.activity == visit) {
    panic("the search's route isn't the one that it described")
  }

  followed
}

// ## The rules, as the claims state them

// The route goes by way of the shop, uses nothing that's closed, and ends by boarding time. That
// it's permitted, and ends at the trip's gate, is true of every Route.
spec fn is_safe_stop(
  airport: Terminal,
  trip: Trip,
  closed: Set<Text>,
  now: Moment,
  shop: Shop,
  way: Route,
) -> Bool {
  way.trip == trip
    and way.is_open(airport, closed)
    and now.micros() + way.total * 1_000_000 <= trip.boarding.micros()
    and any leg in way.legs { leg.activity == :visit(shop) }
}

spec fn Suggestion.is_safe(
  self,
  airport: Terminal,
  trip: Trip,
  closed: Set<Text>,
  now: Moment,
) -> Bool {
  @total == @route.total and is_safe_stop(airport, trip, closed, now, @shop, @route)
}
