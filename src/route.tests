import ./sample { trip_to }
import ./terminal { Link, Position }
import ./trip { Needs }

// The total time of a route through these links and shops, or none if it's refused.
fn total_of(trip: Trip, ids: Str, closed: [Text] = []) -> Int? {
  airport = sample.airport()
  steps = ids.words().map(id => airport.serials[id])
  (try follow(airport, trip, sample.closing(closed), steps)).total
}

test "a route has to join up, visit a shop where it is, and end at the gate" {
  trip = trip_to("A1", "k-hall")
  expect total_of(trip, "security plaza-way a-belt beans a1-way") == 300 + 40 + 75 + 300 + 50
  expect total_of(trip, "security a-belt a1-way") is none
  expect total_of(trip, "security plaza-way beans a-belt a1-way") is none
  expect total_of(trip, "security plaza-way a-belt") is none
  expect total_of(trip, "") is none
}

test "a closed link or shop can't be used" {
  trip = trip_to("A1", "k-plaza")
  expect total_of(trip, "a-belt beans a1-way", [each("a-belt", "beans")]) is none
  expect total_of(trip, "a-belt a1-way", ["beans"]) == 125
}

test "a traveler who leaves by the exit has to go through security again" {
  trip = trip_to("A1", "k-plaza")
  expect total_of(trip, "exit chemist exit a-belt a1-way") is none
  expect total_of(trip, "exit chemist hall-way security plaza-way a-belt a1-way") == 810
}

test "a checkpoint or an escalator can't be taken backward, even if it isn't marked one-way" {
  airport = sample.airport()
  id = each("security", "exit", "passports", "escalator", "lift")
  marked = airport.links.first_where(link => link.id == id) else panic("no such link")
  link = Link { ..marked, is_one_way: false }
  trip = trip_to("B1", "k-pier-b")
  far_end = Position { ..trip.start, place: link.to }
  expect (trip.cross(far_end, link) is not none) == (id == "lift")
}

test "a door into a secure area only lets in those who were cleared for it" {
  trip = trip_to("B1", "k-plaza")
  expect total_of(trip, "a-belt b-door b1-way") is none
  expect total_of(trip, "lift passports b-door beans b-door b1-way") == 760
  expect total_of(
    trip,
    "lift passports b-door a-way exit hall-way security plaza-way a-way b-door b1-way",
  ) is none
}

test "a domestic traveler may walk out of the international pier, but not into it" {
  expect total_of(trip_to("A1", "k-plaza"), "lift passports b-door a1-way") is none
  expect total_of(trip_to("A1", "k-pier-b"), "b1-way b1-way b-door a1-way") == 260
  expect total_of(trip_to("A1", "k-pier-b"), "b-door b-door b-door a1-way") is none
}

test "a step-free traveler takes the lift" {
  trip = trip_to("B1", "k-plaza", Needs { is_step_free: true })
  expect total_of(trip, "{each("stairs", "escalator")} passports b1-way") is none
  expect total_of(trip, "lift passports b1-way") == 400
}

test "a slow walker takes longer on foot, but not in a lift, a queue or a shop" {
  trip = trip_to("B1", "k-plaza", Needs { is_slow: true })
  expect total_of(trip, "lift sky-meds passports b1-way") == 70 + 240 + 240 + 135
  expect total_of(trip, "stairs passports b1-way") == 38 + 240 + 135
}

test "arriving exactly at boarding time is in time, and a microsecond later isn't" {
  trip = trip_to("A1", "k-hall")
  expect trip.has_time_for(3600, Moment.epoch())
  expect not trip.has_time_for(3600, Moment.epoch() + 1us)
  expect not trip.has_time_for(0, trip.boarding + 1us)
}
