import random
import ./model
import ./sample { trip_to }
import ./trip { Needs }
import ./route

fn stops_of(trip: Trip, closed: [Text] = []) -> Text {
  airport = sample.airport()
  search = Search(airport, trip, sample.closing(closed), Moment.epoch())
  search.stops.map(stop => "{airport.shop(stop.shop).id}+{stop.added}").join(" ")
}

test "a shop back outside costs a second trip through security" {
  expect stops_of(trip_to("A1", "k-plaza")) == "beans+0 sky-meds+45 chemist+445"
  expect stops_of(trip_to("A1", "k-hall")) == "beans+0 sky-meds+45 chemist+120"
}

test "a shop that the traveler could reach but not come back from isn't a stop" {
  expect stops_of(trip_to("A1", "k-plaza"), ["security"]) == "beans+0 sky-meds+45"
  expect stops_of(trip_to("A1", "k-plaza"), ["stairs", "lift"]) == "beans+0 chemist+445"
}

test "it's quicker to get coffee after passport control, though it's nearer before" {
  expect stops_of(trip_to("B1", "k-plaza")) == "sky-meds+0 world-care+0 beans+60 chemist+445"
}

test "with the lift closed, a step-free traveler has no way to an upstairs gate, and so no stops" {
  expect stops_of(trip_to("B1", "k-plaza", Needs { is_step_free: true }), ["lift"]) == ""
}

// The search's times are the model's, and each of its routes is permitted.
pub fn expect_right_answers(search: Search, world: model.World) {
  airport = world.file.to_terminal()
  trip = world.trip(airport)
  direct = search.direct_steps().map(steps => {
    Int((route.follow(airport, trip, world.conditions(), steps) else panic("not permitted")).total)
  })

  expect direct == world.walking_time("p0")

  found = search.stops.map(stop => (stop.added, airport.shop(stop.shop).id, Int(stop.total)))
  expect found == world.stops()
  for stop in search.stops {
    expect route.follow(airport, trip, world.conditions(), search.steps_by(stop))?.total
      == stop.total
  }
}

test "the search agrees with the model" {
  var rng = random.new(1), detours = 0
  has_waits = each(false, true)
  for _ in 0..3_000 {
    world = model.random_world(edit rng, has_waits)
    airport = world.file.to_terminal()
    search = Search(airport, world.trip(airport), world.conditions(), Moment.epoch())
    expect_right_answers(search, world)
    detours += search.stops.count(stop => stop.added > 0)
  }

  expect detours > 1_000  // The worlds aren't all trivial.
}

pub fn ids_used_by(search: Search, airport: Terminal) -> List<Text> {
  steps = (search.direct_steps() else []) + search.stops.flat_map(stop => search.steps_by(stop))
  steps.map(step => if airport.is_link(step) {
    airport.link(step).id
  } else {
    airport.shop(step).id
  })
}
