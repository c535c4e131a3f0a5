// What one traveler is trying to do, and which single steps they may take.
import ./areas { no_areas }
import ./terminal { Gate, Link, Position, Shop }

pub data Needs { is_step_free: Bool = false, is_slow: Bool = false }

pub data Trip { start: Position, gate: Gate, boarding: Moment, needs: Needs }

// Whether a traveler who sets off now, and takes this long, is at the gate by boarding time.
pub fn Trip.has_time_for(self, seconds: Size, now: Moment) -> Bool {
  claim result == (now.micros() + seconds * 1_000_000 <= @boarding.micros())

  seconds <= @seconds_left(now)
}

// Rounds down, so that no time is promised that isn't there.
pub fn Trip.seconds_left(self, now: Moment) -> Int {
  (@boarding.micros() - now.micros()).floor_div(1_000_000)
}

// Where a link takes the traveler, or none if they may not use it from there. It doesn't know about
// closures.
pub fn Trip.cross(self, from: Position, link: Link) -> Position? {
  // It allows all that the rules do, and nothing else.
  claim every to: Position { (result == some(to)) == @may_cross(from, link, to) }

  if @needs.is_step_free and link.kind is :stairs | :escalator { return none }
  is_forward = from.place == link.from
  is_two_way = not link.is_one_way and link.kind is not :checkpoint | :escalator
  if not is_forward and not (is_two_way and from.place == link.to) { return none }

  place = if is_forward { link.to } else { link.from }
  area = place.area else return Position { place, cleared: no_areas }
  cleared = if link.kind is :checkpoint { link.clears } else { from.cleared }

  // Someone who begins in an area that their boarding pass isn't good for can still walk out of it.
  is_entering = place.area != from.place.area
  if is_entering and not (cleared.has(area) and @gate.admits.has(area)) { return none }
  Position { place, cleared }
}

pub fn Trip.seconds_on(self, link: Link) -> u32 {
  claim result == @expected_seconds(link)

  if not @needs.is_slow { return u32(link.seconds) }
  match link.kind {
    :corridor | :stairs => u32(link.seconds + link.seconds.ceil_div(2))
    :elevator | :escalator | :checkpoint => u32(link.seconds)
  }
}

// ## The rules, as the claims state them

pub spec fn Trip.may_cross(self, from: Position, link: Link, to: Position) -> Bool {
  goes_forward = from.place == link.from and to.place == link.to
  goes_back = from.place == link.to and to.place == link.from
  may_go_back = not link.is_one_way and link.kind != :checkpoint and link.kind != :escalator
  has_steps = link.kind == :stairs or link.kind == :escalator
  keeps_to_areas = match to.place.area {
    none => to.cleared == no_areas
    some(area) => to.cleared == (if link.kind == :checkpoint { link.clears } else { from.cleared })
      and (from.place.area == some(area) or (to.cleared.has(area) and @gate.admits.has(area)))
  }

  (goes_forward or (goes_back and may_go_back))
    and not (has_steps and @needs.is_step_free)
    and keeps_to_areas
}

// A slow walker takes half as long again on foot, rounded up to a second.
pub spec fn Trip.expected_seconds(self, link: Link) -> Int {
  is_on_foot = link.kind == :corridor or link.kind == :stairs
  if @needs.is_slow and is_on_foot { (link.seconds * 3 + 1) / 2 } else { link.seconds }
}

// Whatever the map's corridors are, only a checkpoint leads from a public place to a secure one.
pub proof fn nobody_skips_screening(trip: Trip, outside: Position, link: Link, inside: Position) {
  require outside.place.area is none, outside.cleared == no_areas, inside.place.area is not none
  claim if trip.cross(outside, link) == some(inside) { link.kind == :checkpoint }
}
