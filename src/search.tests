import random
import ./model
import ./sample { trip_to }
import ./trip { Needs }

fn stops_of(trip: Trip, closed: [Text] = []) -> Text {
  airport = sample.airport()
  search = Search(airport, trip, Set.of(closed), Moment.epoch())
  search.stops.map(stop => "{airport.shops[stop.shop].id}+{stop.added}").join(" ")
}

test "a shop back outside costs a second trip through security" {
  expect stops_of(trip_to("A1", "k-plaza")) == "beans+0 sky-meds+45 chemist+445"
  expect stops_of(trip_to("A1", "k-hall")) == "beans+0 sky-meds+45 chemist+120"
}

test "a shop that the traveler could reach but not come back from isn't a stop" {
  expect stops_of(trip_to("A1", "k-plaza"), ["security"]) == "beans+0 sky-meds+45"
  expect stops_of(trip_to("A1", "k-plaza"), ["stairs", "lift"]) == "beans+0 chemist+445"
}

test "it's quicker to get coffee after passport control, though it's nearer before" {
  expect stops_of(trip_to("B1", "k-plaza")) == "sky-meds+0 world-care+0 beans+60 chemist+445"
}

test "with the lift closed, a step-free traveler has no way to an upstairs gate, and so no stops" {
  expect stops_of(trip_to("B1", "k-plaza", Needs { is_step_free: true }), ["lift"]) == ""
}

test "the search agrees with the model, and each of its routes is permitted" {
  var rng = random.new(1), detours = 0
  for _ in 0..3_000 {
    world = model.random_world(edit rng)
    airport = world.file.to_terminal()
    trip = world.trip(airport)
    search = Search(airport, trip, world.closed, Moment.epoch())

    direct = search.direct_steps().map(steps => {
      Int((route.follow(airport, trip, world.closed, steps) else panic("not permitted")).total)
    })

    expect direct == world.walking_time("p0")

    found = search.stops.map(stop => (stop.added, airport.shops[stop.shop].id, Int(stop.total)))
    expect found == world.stops()
    for stop in search.stops {
      expect route.follow(airport, trip, world.closed, search.steps_by(stop))?.total == stop.total
      if stop.added > 0 { detours += 1 }
    }
  }

  expect detours > 1_000  // The worlds aren't all trivial.
}
