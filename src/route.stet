// A route from a kiosk to a gate. Only `follow` makes one, so no search can get around its rules.
import ./conditions { Conditions }
import ./terminal { Link, Position, Serial, Shop, Terminal }
import ./trip { Trip }

pub type Activity = travel(Link) | visit(Shop)

// The traveler stands at `from` for `wait` seconds, and then the activity takes `seconds`. A reply
// shows the wait as a leg of its own.
pub data Leg { activity: Activity, from: Position, to: Position, wait: u32, seconds: u32 }

pub fn Leg.serial(self) -> Serial {
  match @activity {
    :travel(link) => link.serial
    :visit(shop) => shop.serial
  }
}

pub type Route { pub readonly trip: Trip, pub readonly legs: List<Leg>, pub readonly total: Size }
  // The legs' times, waits included, add up exactly to the total.
  claim @total == @legs.sum(leg => Int(leg.wait) + leg.seconds)
  // Each leg is permitted, and they join up from the kiosk to the gate.
  claim every leg in @legs { is_permitted(@trip, leg) }
  claim every i in 0..@legs.size { @legs[i].from == position_after(@trip, @legs, i) }
  claim position_after(@trip, @legs, @legs.size).place == @trip.gate.place
  // Whatever the map says, nobody goes back through a checkpoint, or against an escalator.
  claim every leg in @legs {
    if leg.activity is :travel(link) and link.kind is :checkpoint | :escalator {
      leg.from.place == link.from and leg.to.place == link.to
    }
  }
  // A step-free route has no stairs and no escalators.
  claim if @trip.needs.is_step_free {
    every leg in @legs {
      if leg.activity is :travel(link) { link.kind is :corridor | :elevator | :checkpoint }
    }
  }

// Enough of a route to time it again. It's far smaller than the route, so a session can keep it.
pub type Outline { pub readonly route: ProofOnly<Route>, serials: List<Serial>, seconds: Int }
  claim @serials == @route.legs.map(leg => leg.serial())
  claim @seconds == @route.legs.sum(leg => Int(leg.seconds))

pub fn Outline.new(route: Route) -> Outline {
  claim identical(result.route, route)

  Outline {
    route: proof_only(route),
    serials: route.legs.map(leg => leg.serial()),
    seconds: route.legs.sum(leg => Int(leg.seconds)),
  }
}

// The route's total, if it's walked just as it was given, but with these waits.
pub fn Outline.total_with(self, conditions: Conditions) -> Int {
  claim result == @route.legs.sum(leg => Int(conditions.wait_at(leg.serial())) + leg.seconds)

  @seconds + @serials.sum(serial => Int(conditions.wait_at(serial)))
}

// Takes the links and visits the shops in order. Returns none if one isn't allowed, or if they
// don't end at the gate.
pub fn follow(airport: Terminal, trip: Trip, conditions: Conditions, steps: [Serial]) -> Route? {
  claim if result is some(route) { route.trip == trip and route.is_open(airport, conditions) }
  claim if result is some(route) { route.has_waits_of(conditions) }
  claim if result is some(route) { takes_steps(route.legs, steps) }

  var legs = List<Leg>(), position = trip.start, total: Size = 0
  for step in steps {
    invariant position == position_after(trip, legs, legs.size)

    leg = try take_step(airport, trip, conditions, position, step)
    position = leg.to
    total += Int(leg.wait) + leg.seconds
    legs.push(leg)
  }

  if position.place != trip.gate.place { return none }
  Route { trip, legs, total }
}

fn take_step(
  airport: Terminal,
  trip: Trip,
  conditions: Conditions,
  from: Position,
  step: Serial,
) -> Leg? {
  claim if result is some(leg) {
    leg.from == from and is_permitted(trip, leg) and is_open_leg(airport, conditions, leg)
  }

  claim if result is some(leg) { leg.serial() == step }
  claim if result is some(leg) { leg.wait == conditions.wait_at(leg.serial()) }

  if conditions.closed.has(step) { return none }
  wait = conditions.wait_at(step)
  if airport.is_link(step) {
    link = airport.link(step)
    to = try trip.cross(from, link)
    return Leg { activity: :travel(link), from, to, wait, seconds: trip.seconds_on(link) }
  }

  shop = airport.shop(step)
  if shop.place != from.place { return none }
  Leg { activity: :visit(shop), from, to: from, wait, seconds: u32(shop.visit_seconds) }
}

// ## The rules, as the claims state them

spec fn is_permitted(trip: Trip, leg: Leg) -> Bool {
  match leg.activity {
    :travel(link) =>
      trip.may_cross(leg.from, link, leg.to) and leg.seconds == trip.expected_seconds(link)
    :visit(shop) =>
      leg.from.place == shop.place and leg.to == leg.from and leg.seconds == shop.visit_seconds
  }
}

spec fn position_after(trip: Trip, legs: [Leg], count: Int) -> Position {
  if 1 <= count <= legs.size { legs[count - 1].to } else { trip.start }
}

spec fn takes_steps(legs: [Leg], steps: [Serial]) -> Bool {
  legs.size == steps.size and every i in 0..legs.size { legs[i].serial() == steps[i] }
}

spec fn is_open_leg(airport: Terminal, conditions: Conditions, leg: Leg) -> Bool {
  match leg.activity {
    :travel(link) => airport.links.has(link) and not conditions.closed.has(link.serial)
    :visit(shop) => airport.shops.has(shop) and not conditions.closed.has(shop.serial)
  }
}

// All that the route uses is on the map, and none of it is closed.
pub spec fn Route.is_open(self, airport: Terminal, conditions: Conditions) -> Bool {
  every leg in @legs { is_open_leg(airport, conditions, leg) }
}

// Each time that the route meets a link or a shop, it has the wait that's in force there.
pub spec fn Route.has_waits_of(self, conditions: Conditions) -> Bool {
  every leg in @legs { leg.wait == conditions.wait_at(leg.serial()) }
}

pub spec fn Route.avoids(self, conditions: Conditions) -> Bool {
  every leg in @legs { not conditions.closed.has(leg.serial()) }
}
