// The operator's map, as it's written in JSON, and the checks that turn it into a Terminal.
import json { Json }
import ./areas { Areas, SecureArea, max_secure_areas, no_areas }
import ./terminal { Gate, Label, Link, LinkKind, Place, Position, Seconds, Serial, Shop, Terminal }

// These bound the time and memory of one session.
const max_search_size = 250_000
const max_shops = 10_000

const id_bytes = ascii_set_where(c => c is 'a'..='z' | 'A'..='Z' | '0'..='9' | '-' | '_' | '.')

// Ids and names are sent as they are, so neither may be able to end a line, nor an id a word.
pub type Id = Text
  where 1 <= it.size <= 64 and it.bytes.all(byte => id_bytes.has(byte)),
    "must be 1 to 64 letters, digits, dashes, underscores or dots"

pub type Name = Text
  where 1 <= it.size <= 200 and it.bytes.all(byte => byte >= ' '),
    "must be 1 to 200 bytes, on one line"

// `area` has no default, so that a slip can't make a secure place public.
pub data PlaceEntry is Json { id: Id, name: Name, area: Id }
pub data KioskEntry is Json { id: Id, at: Id, also_cleared: List<Id> = [] }
pub data GateEntry is Json { id: Id, at: Id, also_admits: List<Id> = [] }
pub data ShopEntry is Json { id: Id, name: Name, category: Id, at: Id, visit_seconds: Seconds }

pub data LinkEntry is Json {
  id: Id,
  kind: LinkKind,
  from: Id,
  to: Id,
  seconds: Seconds,
  one_way: Bool? = none,
  also_clears: List<Id> = [],
}

pub data MapFile is Json {
  secure_areas: List<Id>,
  places: List<PlaceEntry>,
  links: List<LinkEntry>,
  kiosks: List<KioskEntry>,
  gates: List<GateEntry>,
  shops: List<ShopEntry>,
  retired: List<Id> = [],
}

pub data BadMap { problem: Text }

fn used_twice(id: Str) -> BadMap { BadMap { problem: "the id {id} is used twice" } }

fn add_new<T>(edit known: Map<Text, T>, id: Str, take value: T) {
  if known.has(id) { fail used_twice(id) }
  known[id] = value
}

// What the map's entries can refer to.
type Names { areas: Map<Text, SecureArea> = Map(), places: Map<Text, Place> = Map() }

fn Names.new(file: MapFile) -> Names {
  var names = Names {}
  for number, id in file.secure_areas {
    if id == "public" {
      fail BadMap { problem: "a secure area can't be called public" }
    }

    area = SecureArea.of(number)
      else fail BadMap { problem: "there are over {max_secure_areas} secure areas" }
    add_new(edit names.areas, id, area)
  }

  for number, entry in file.places {
    area: SecureArea? = if entry.area == "public" { none } else { names.area(entry.area) }
    add_new(edit names.places, entry.id, Place { number, area })
  }

  names
}

fn Names.area(self, id: Str) -> SecureArea {
  @areas.get(id) else fail BadMap { problem: "there's no secure area {id}" }
}

fn Names.place(self, id: Str) -> Place {
  @places.get(id) else fail BadMap { problem: "there's no place {id}" }
}

// The area that a place is in, and some others.
fn Names.areas_with(self, place: Place, others: [Id]) -> Areas {
  var all = if place.area is some(own) { no_areas.plus(own) } else { no_areas }
  for id in others { all = all.plus(@area(id)) }
  all
}

// What a traveler is cleared for, when a kiosk or a checkpoint puts them at a place.
fn Names.clearance(self, id: Str, place: Place, others: [Id]) -> Areas {
  if place.area is none and not others.is_empty() {
    fail BadMap { problem: "{id} gives clearance in a public area, where nobody has any" }
  }

  @areas_with(place, others)
}

fn Names.link(self, entry: LinkEntry, serial: Serial) -> Link {
  LinkEntry { id, kind, seconds, .. } = entry
  from = @place(entry.from)
  to = @place(entry.to)
  if from == to { fail BadMap { problem: "{id} ends where it begins" } }

  is_always_one_way = kind is :checkpoint | :escalator
  if is_always_one_way and entry.one_way == false {
    fail BadMap { problem: "{id} can only be one-way" }
  }

  if kind is not :checkpoint and not entry.also_clears.is_empty() {
    fail BadMap { problem: "{id} gives clearance, but isn't a checkpoint" }
  }

  clears = if kind is :checkpoint { @clearance(id, to, entry.also_clears) } else { no_areas }
  is_one_way = entry.one_way else is_always_one_way
  Link { id, serial, kind, from, to, seconds, is_one_way, clears }
}

pub fn MapFile.to_terminal(self) -> Terminal fails BadMap {
  names = Names(self)
  var built = Terminal(@places.map(entry => Label { id: entry.id, name: entry.name }))
  for entry in @links {
    if not built.add_link(names.link(entry, built.next_serial())) { fail used_twice(entry.id) }
  }

  for entry in @shops {
    ShopEntry { id, name, category, at, visit_seconds } = entry
    serial = built.next_serial()
    shop = Shop { id, serial, name, category, place: names.place(at), visit_seconds }
    if not built.add_shop(shop) { fail used_twice(id) }
  }

  for id in @retired {
    if built.has_link_or_shop(id) {
      fail BadMap { problem: "{id} is retired, but is still on the map" }
    }

    built.retired.add(id)
  }

  for entry in @kiosks {
    place = names.place(entry.at)
    cleared = names.clearance(entry.id, place, entry.also_cleared)
    add_new(edit built.kiosks, entry.id, Position { place, cleared })
  }

  for entry in @gates {
    place = names.place(entry.at)
    admits = names.areas_with(place, entry.also_admits)
    add_new(edit built.gates, entry.id, Gate { place, admits })
  }

  if built.shops.size > max_shops { fail BadMap { problem: "there are over {max_shops} shops" } }
  size = built.search_size()
  if size > max_search_size {
    fail BadMap { problem: "a search could take {size} steps, and the limit is {max_search_size}" }
  }

  built
}
