// Small random terminals, and a slow model of the rules. The model works on the map file's own
// words, and calls none of the server's code.
import random
import ./conditions { Conditions }
import ./map_file { GateEntry, KioskEntry, LinkEntry, MapFile, PlaceEntry, ShopEntry }
import ./terminal { LinkKind, Seconds, Serial, Terminal }
import ./trip { Needs, Trip }
import ./waits { Waits }

// A map with one kiosk and one gate, and a traveler who has `seconds_left` at the epoch.
pub data World {
  file: MapFile,
  needs: Needs,
  seconds_left: Int,
  closed: Set<Text>,
  waits: Map<Text, Seconds> = Map(),
}

// Times are short so that there are many ties.
pub fn random_world(edit rng: random.Rng, has_waits: Bool = false) -> World {
  places = List.filled_by(2 + rng.below(7), i => PlaceEntry {
    id: "p{i}",
    name: "Place",
    area: ["public", "x", "x", "y"][rng.below(4)],
  })

  links = List.filled_by(rng.below(5 * places.size), i => {
    from = rng.below(places.size)
    to = places[(from + 1 + rng.below(places.size - 1)) % places.size]
    kind = LinkKind.all[rng.below(LinkKind.all.size)]
    LinkEntry {
      id: "l{i}",
      kind,
      from: places[from].id,
      to: to.id,
      seconds: 1 + rng.below(9),
      one_way: kind is :checkpoint | :escalator or rng.below(4) == 0,
      also_clears: some_areas(edit rng, kind is :checkpoint and to.area != "public"),
    }
  })

  shops = List.filled_by(rng.below(14), i => ShopEntry {
    id: "s{i}",
    name: "Shop",
    category: ["food", "pharmacy"][rng.below(2)],
    at: places[rng.below(places.size)].id,
    visit_seconds: 1 + rng.below(9),
  })

  also_cleared = some_areas(edit rng, places[0].area != "public")
  gate_at = places[rng.below(places.size)].id
  file = MapFile {
    secure_areas: ["x", "y"],
    places,
    links,
    kiosks: [KioskEntry { id: "kiosk", at: "p0", also_cleared }],
    gates: [GateEntry { id: "gate", at: gate_at, also_admits: some_areas(edit rng, true) }],
    shops,
  }

  needs = Needs { is_step_free: rng.below(3) == 0, is_slow: rng.below(3) == 0 }
  closed = Set.of(link_and_shop_ids(file).filter(_ => rng.below(6) == 0))
  var world = World { file, needs, seconds_left: rng.below(50), closed }
  if not has_waits { return world }

  world.seconds_left += 10
  for id in link_and_shop_ids(file) {
    if rng.below(3) == 0 { world.set_wait(id, 1 + rng.below(12)) }
  }

  world
}

pub fn World.set_wait(edit self, id: Str, seconds: Int) {
  if seconds == 0 { @waits.swap_remove(id) } else { @waits[id] = seconds }
}

// Moves some of the waits, each to within `quiet` seconds of the one in `opened`.
pub fn World.make_small_changes(edit self, edit rng: random.Rng, opened: World, quiet: Int) {
  for id in link_and_shop_ids(@file).filter(_ => rng.below(4) == 0) {
    @set_wait(id, max(opened.wait(id) - quiet + rng.below(2 * quiet + 1), 0))
  }
}

fn some_areas(edit rng: random.Rng, may_have_any: Bool) -> List<map_file.Id> {
  areas: List<map_file.Id> = ["x", "y"]
  areas.filter(_ => may_have_any and rng.below(3) > 0)
}

// These are in the order of their serials.
pub fn link_and_shop_ids(file: MapFile) -> List<Text> {
  file.links.map(link => "{link.id}") + file.shops.map(shop => "{shop.id}")
}

pub fn World.trip(self, airport: Terminal) -> Trip {
  Trip {
    start: airport.kiosks.get("kiosk") else panic("no kiosk"),
    gate: airport.gates.get("gate") else panic("no gate"),
    boarding: Moment.epoch() + Duration.from_seconds(@seconds_left),
    needs: @needs,
  }
}

pub fn World.conditions(self) -> Conditions {
  var closed = Set<Serial>(), waits = Waits()
  for serial, id in link_and_shop_ids(@file) {
    if @closed.has(id) { closed.add(u32(serial)) }
    if @wait(id) > 0 { waits.set(u32(serial), u32(@wait(id))) }
  }

  Conditions { closed: Frozen.of(closed), waits: Frozen.of(waits) }
}

// ## The model

data Walker { at: Text, cleared: List<Text>, has_stopped: Bool }

fn World.area_of(self, id: Str) -> Text {
  (@file.places.first_where(place => place.id == id) else panic("no such place")).area
}

fn World.moved(self, walker: Walker, link: LinkEntry) -> Walker? {
  if @closed.has(link.id) or (@needs.is_step_free and link.kind is :stairs | :escalator) {
    return none
  }

  var next = copy walker
  if walker.at == link.from {
    next.at = link.to
  } else if walker.at == link.to and link.one_way == false {
    next.at = link.from
  } else {
    return none
  }

  area = @area_of(next.at)
  if link.kind is :checkpoint { next.cleared = link.also_clears.map(id => "{id}") + [area] }
  if area == "public" { next.cleared = [] }
  gate = @file.gates[0]
  has_pass = area == @area_of(gate.at) or gate.also_admits.any(id => id == area)
  may_enter =
    area == "public" or area == @area_of(walker.at) or (has_pass and next.cleared.has(area))
  if may_enter { next } else { none }
}

fn World.at_kiosk(self) -> Walker {
  kiosk = @file.kiosks[0]
  cleared = kiosk.also_cleared.map(id => "{id}") + [@area_of(kiosk.at)]
  Walker { at: kiosk.at, cleared, has_stopped: false }
}

fn World.seconds_on(self, link: LinkEntry) -> Int {
  is_slowed = @needs.is_slow and link.kind is :corridor | :stairs
  if is_slowed { (link.seconds * 3).ceil_div(2) } else { link.seconds }
}

pub fn World.wait(self, id: Str) -> Int { @waits.get(id) else 0 }

// This world, but with each wait that's within `quiet` seconds of the one in `opened` put back.
pub fn World.without_small_changes(self, opened: World, quiet: Int) -> World {
  var world = copy self
  for id in link_and_shop_ids(@file) {
    if (@wait(id) - opened.wait(id)).abs() <= quiet { world.set_wait(id, opened.wait(id)) }
  }

  world
}

// The LEG lines of a route through these links and shops, or none if it's not a way to the gate.
pub fn World.leg_lines(self, ids: [Text]) -> List<Text>? {
  var walker = @at_kiosk(), lines = List<Text>()
  for id in ids {
    if @file.links.first_where(each => each.id == id) is some(link) {
      if @wait(id) > 0 { lines.push("LEG {@wait(id)} wait {id} {walker.at} Place") }
      walker = try @moved(walker, link)
      lines.push("LEG {@seconds_on(link)} {link.kind.name} {id} {walker.at} Place")
    } else {
      shop = try @file.shops.first_where(each => each.id == id and each.at == walker.at)
      if @wait(id) > 0 { lines.push("LEG {@wait(id)} wait {id} {walker.at} Shop") }
      lines.push("LEG {shop.visit_seconds} visit {id} {walker.at} Shop")
    }
  }

  if walker.at == @file.gates[0].at { lines } else { none }
}

// The time that it takes to go through these links and shops, with their waits.
pub fn World.time_along(self, ids: [Text]) -> Int {
  lines = @leg_lines(ids) else panic("not a way to the gate")
  lines.sum(line => line.words().list()[1].to_int() else panic("not a time"))
}

// The least time on the move, or waiting to move, from the kiosk to the gate, by way of the place
// or link `via`.
pub fn World.walking_time(self, via: Str) -> Int? {
  var best = Map<Walker, Int>(), has_improved = true
  best[Walker { ..@at_kiosk(), has_stopped: @file.kiosks[0].at == via }] = 0
  while has_improved {
    has_improved = false
    for walker, so_far in copy best {
      for link in @file.links {
        var next = @moved(walker, link) else continue
        next.has_stopped = next.has_stopped or next.at == via or link.id == via
        time = so_far + @wait(link.id) + @seconds_on(link)
        if best.get(next) is some(known) and known <= time { continue }
        best[next] = time
        has_improved = true
      }
    }
  }

  best
    .filter_map((walker, time) => {
      if walker.has_stopped and walker.at == @file.gates[0].at { some(time) } else { none }
    })
    .min()
}

// Each shop that there's time for, as (added time, id, total time), in order.
pub fn World.stops(self) -> List<(Int, Text, Int)> {
  direct = @walking_time("p0") else return []
  var found = List<(Int, Text, Int)>()
  for shop in @file.shops {
    walking = @walking_time(shop.at) else continue
    total = walking + @wait(shop.id) + shop.visit_seconds
    if total <= @seconds_left and not @closed.has(shop.id) {
      found.push((walking - direct, shop.id, total))
    }
  }

  found.sorted()
}
