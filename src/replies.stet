// The text of each reply. One with several lines begins with how many follow.
import ./kiosk { Reply }
import ./route { Leg, Route }
import ./session { Page, Suggestion }
import ./state { State }
import ./terminal { Terminal }
import ./trip { Trip }

pub const bad_syntax = "ERR syntax\n"

pub fn stale(version: Int) -> Text { "STALE version={version}\n" }

// The answer comes after any news.
pub fn to_kiosk(airport: Terminal, version: Int, reply: Reply, now: Moment) -> Text {
  news = if reply.has_gone_stale { stale(version) } else { "" }
  news + match reply.answer {
    :searched(some(direct)) => "OK version={version} {times(direct.trip, direct.total, now)}\n"
    :searched(none) => "OK version={version} total=none\n"
    :stops(trip, page) => stops(trip, page, now)
    :legs(route) => legs(airport, route, now)
    :ended => "OK\n"
    :refused(reason) => "ERR {reason.name}\n"
  }
}

// `spare` is how long before boarding the traveler would arrive, and is negative if they'd be late.
fn times(trip: Trip, total: Size, now: Moment) -> Text {
  "total={total} spare={trip.seconds_left(now) - total}"
}

fn stops(trip: Trip, page: Page, now: Moment) -> Text {
  var text = "OK {page.suggestions.size} {if page.has_more { "more" } else { "end" }}\n"
  for suggestion in page.suggestions {
    Suggestion { shop, added, total, .. } = suggestion
    text.add("STOP {shop.id} {shop.category} added={added} {times(trip, total, now)} {shop.name}\n")
  }

  text
}

fn legs(airport: Terminal, route: Route, now: Moment) -> Text {
  count = route.legs.size + route.legs.count(leg => leg.wait > 0)
  var text = "OK {count} {times(route.trip, route.total, now)}\n"
  for leg in route.legs {
    if leg.wait > 0 { text.add(wait_before(airport, leg)) }
    place = airport.labels[leg.to.place.number]
    text.add(match leg.activity {
      :travel(link) => "LEG {leg.seconds} {link.kind.name} {link.id} {place.id} {place.name}\n"
      :visit(shop) => "LEG {leg.seconds} visit {shop.id} {place.id} {shop.name}\n"
    })
  }

  text
}

fn wait_before(airport: Terminal, leg: Leg) -> Text {
  place = airport.labels[leg.from.place.number]
  match leg.activity {
    :travel(link) => "LEG {leg.wait} wait {link.id} {place.id} {place.name}\n"
    :visit(shop) => "LEG {leg.wait} wait {shop.id} {place.id} {shop.name}\n"
  }
}

pub fn closure_list(state: State) -> Text {
  var text = "OK {state.closures.size()} version={state.version}\n"
  for row in state.closures.all() {
    text.add("CLOSED {row.key()} since={row.value().since} {row.value().by}\n")
  }

  text
}

pub fn wait_list(state: State) -> Text {
  var text = "OK {state.waits.size()} version={state.version}\n"
  for row in state.waits.all() {
    wait = row.value()
    text.add("WAIT {row.key()} seconds={wait.seconds} since={wait.since} {wait.by}\n")
  }

  text
}
