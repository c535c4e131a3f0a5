// Gives out a session's stops a page at a time, for FIND and MORE.
part of session

pub type PageSize = Int where 1 <= it <= 50

// `next` is a position in the search's stops, whose order never changes. So when time runs out for
// some of them between two pages, none of the others is skipped or repeated. A new search may have
// another order, and then the pages go on by the shops that have been `shown`.
pub data Listing {
  page_size: PageSize,
  category: Text?,
  next: Size = 0,
  shown: BitSet = BitSet(),
  has_ended: Bool = false,  // The latest page said that no more would follow.
}

// A page doesn't show the routes, and on a large map they would take far more memory than it does.
pub data Suggestion { shop: Shop, added: Int, total: Size, route: ProofOnly<Route> }
pub data Page { suggestions: List<Suggestion>, has_more: Bool }

// Starts the pages from the top, for one category or for all.
pub fn Session.find(edit self, page_size: PageSize, category: Text?) {
  claim @listing == some(Listing { page_size, category, next: 0 }) and @is_stale == old @is_stale

  @listing = Listing { page_size, category }
}

pub fn Session.next_page(
  edit self,
  airport: Terminal,
  conditions: Conditions,
  now: Moment,
) -> Page {
  proved require @is_on(airport)
  claim if succeeds { @may_show(result, airport, conditions, now) }
  claim if succeeds {
    old @listing is some(before) and @has_turned(before, result, airport, now)
  }

  claim if succeeds and @listing is some(after) and old @listing is some(before) {
    every stop in @search.stops[before.next..after.next] {
      if fits(stop, airport, @trip, before, now) { @offered.has(stop.shop) }
    }
  }

  claim if @is_stale { fails :stale }
  claim fails == (@is_stale or @listing is none)
  claim @is_stale == old @is_stale

  if @is_stale { fail Refusal.stale }
  listing = @listing else fail Refusal.no_listing
  var suggestions = List<Suggestion>(), shops = List<Size>(), next = listing.next
  while next < @search.stops.size {
    // The page is never over its size.
    invariant listing.next <= next <= @search.stops.size and suggestions.size <= listing.page_size

    // It has just those of the stops so far that fit.
    invariant lists_all_that_fit(
      suggestions,
      @search.stops[listing.next..next],
      airport,
      @trip,
      listing,
      now,
    )
    invariant every shop: Size {
      shops.has(shop) == any stop in @search.stops[listing.next..next] {
        stop.shop == shop and fits(stop, airport, @trip, listing, now)
      }
    }

    invariant every earlier in suggestions {
      every later in next..@search.stops.size {
        is_in_order(
          earlier.added,
          earlier.shop,
          @search.stops[later].added,
          airport.shop(@search.stops[later].shop),
        )
      }
    }

    stop = @search.stops[next]
    if @is_to_show(listing, stop, airport, now) {
      if suggestions.size == listing.page_size { break }
      way = @follow_stop(airport, stop, conditions, now)
      shops.push(stop.shop)
      suggestions.push(Suggestion {
        shop: airport.shop(stop.shop),
        added: stop.added,
        total: way.total,
        route: proof_only(way),
      })
    }

    next += 1
  }

  has_more = next < @search.stops.size
  var after = Listing { ..listing, next, has_ended: not has_more }
  on_page = BitSet.of(shops)
  after.shown.add_all(on_page)
  @listing = after
  @offered.add_all(on_page)
  Page { suggestions, has_more }
}

fn Session.is_to_show(self, listing: Listing, stop: Stop, airport: Terminal, now: Moment) -> Bool {
  (listing.category is none or listing.category == airport.shop(stop.shop).category)
    and @trip.has_time_for(stop.total, now)
    and not listing.shown.has(stop.shop)
}

// ## The rules, as the claims state them

// Each stop is safe, is of the kind that was asked for, and adds the time that it says to the
// direct route. They're in order, and there are no more than were asked for.
pub spec fn Session.may_show(
  self,
  page: Page,
  airport: Terminal,
  conditions: Conditions,
  now: Moment,
) -> Bool {
  listing = @listing else return false
  shown = page.suggestions
  are_right = every each in shown {
    each.is_safe(airport, @trip, conditions, now)
      and @watches(each.route)
      and (listing.category is none or listing.category == some(each.shop.category))
      and @search.direct_total == some(
        each.total - conditions.wait_at(each.shop.serial) - each.shop.visit_seconds - each.added
      )
  }

  are_in_order = every i in 1..shown.size {
    is_in_order(shown[i - 1].added, shown[i - 1].shop, shown[i].added, shown[i].shop)
  }

  are_right and are_in_order and shown.size <= listing.page_size
}

spec fn Suggestion.is_safe(
  self,
  airport: Terminal,
  trip: Trip,
  conditions: Conditions,
  now: Moment,
) -> Bool {
  @total == @route.total and is_safe_stop(airport, trip, conditions, now, @shop, @route)
}

// The page has each stop that fits, from where the last one ended, and it's full if there's more.
pub spec fn Session.has_turned(
  self,
  before: Listing,
  page: Page,
  airport: Terminal,
  now: Moment,
) -> Bool {
  after = @listing else return false
  stops = @search.stops
  after.page_size == before.page_size
    and after.category == before.category
    and after.has_ended == not page.has_more
    and before.next <= after.next <= stops.size
    and lists_all_that_fit(
      page.suggestions,
      stops[before.next..after.next],
      airport,
      @trip,
      before,
      now,
    )
    and (every shop: Size {
      after.shown.has(shop)
        == (before.shown.has(shop) or any stop in stops[before.next..after.next] {
          stop.shop == shop and fits(stop, airport, @trip, before, now)
        })
    })
    and page.has_more == (after.next < stops.size)
    and if page.has_more {
      page.suggestions.size == before.page_size
        and fits(stops[after.next], airport, @trip, before, now)
    }
}

spec fn fits(stop: Stop, airport: Terminal, trip: Trip, listing: Listing, now: Moment) -> Bool {
  if not airport.is_shop(stop.shop) { return false }
  shop = airport.shop(stop.shop)
  (listing.category is none or listing.category == some(shop.category))
    and now.micros() + stop.total * 1_000_000 <= trip.boarding.micros()
    and not listing.shown.has(stop.shop)
}

spec fn lists_all_that_fit(
  shown: [Suggestion],
  stops: [Stop],
  airport: Terminal,
  trip: Trip,
  listing: Listing,
  now: Moment,
) -> Bool {
  shown.map(each => (each.shop.serial, each.added))
    == stops
      .filter(stop => fits(stop, airport, trip, listing, now))
      .map(stop => (stop.shop, stop.added))
}
