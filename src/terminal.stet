// The terminal's layout, which doesn't change while the server runs. map_file.stet builds it.
import json { Json }
import ./areas { Areas, SecureArea }

pub type Seconds = Int where 1 <= it <= 86_400

// `number` is the place's position in the map. A public place has no `area`.
pub data Place { number: Size, area: SecureArea? }

// The number of a link or a shop. They're numbered together, and `Terminal.link` and
// `Terminal.shop` look one up.
pub type Serial = u32

pub type LinkKind = corridor | elevator | stairs | escalator | checkpoint
pub LinkKind is Json

pub data Link {
  id: Text,
  serial: Serial,
  kind: LinkKind,
  from: Place,
  to: Place,
  seconds: Seconds,  // including the usual queue, but no wait that staff report
  is_one_way: Bool,
  clears: Areas,  // where a traveler may go after this link, if it's a checkpoint
}

// Where a traveler is, and the secure areas that they're cleared for.
pub data Position { place: Place, cleared: Areas }

// `admits` is the secure areas that a boarding pass for this gate is good for.
pub data Gate { place: Place, admits: Areas }

pub data Shop {
  id: Text,
  serial: Serial,
  name: Text,
  category: Text,
  place: Place,
  visit_seconds: Seconds,
}

pub data Label { id: Text, name: Text }

pub type Terminal {
  pub readonly labels: List<Label>,  // by place
  pub readonly links: List<Link> = [],
  pub readonly links_at: List<List<Serial>>,  // by place, the links that begin or end there
  pub readonly shops: List<Shop> = [],
  pub kiosks: Map<Text, Position> = Map(),
  pub gates: Map<Text, Gate> = Map(),
  pub retired: Set<Text> = Set(),  // the ids of links and shops that are gone for good
  pub readonly serials: Map<Text, Serial> = Map(),
}
  // The serials run through the links, and then through the shops.
  claim @serials.size == @links.size + @shops.size
  claim every at, link in @links { link.serial == at }
  claim every at, shop in @shops { shop.serial == @links.size + at }
  // An id finds the link or the shop that has it, and no two of them share one.
  claim every id, _ in @serials {
    @links.any(link => link.id == id) != @shops.any(shop => shop.id == id)
  }
  claim every link in @links { @serials.get(link.id) == some(link.serial) }
  claim every shop in @shops { @serials.get(shop.id) == some(shop.serial) }
  // Nor do they share a serial.
  claim every id, serial in @serials {
    serial < @serials.size and every other, its in @serials { its != serial or other == id }
  }

// A terminal with these places, and nothing else yet.
pub fn Terminal.new(take labels: List<Label>) -> Terminal {
  links_at = List.filled(labels.size, List<Serial>())
  Terminal { labels, links_at }
}

pub fn Terminal.next_serial(self) -> Serial { u32(@serials.size) }

// Each of these returns false if the id is taken. Staff name links and shops by their ids alone.

pub fn Terminal.add_link(edit self, take link: Link) -> Bool {
  require link.serial == @serials.size, @shops.is_empty()

  if @has_link_or_shop(link.id) { return false }
  @serials[link.id] = link.serial
  for place in [link.from, link.to] { @links_at[place.number].push(link.serial) }
  @links.push(link)
  true
}

pub fn Terminal.add_shop(edit self, take shop: Shop) -> Bool {
  require shop.serial == @serials.size

  if @has_link_or_shop(shop.id) { return false }
  @serials[shop.id] = shop.serial
  @shops.push(shop)
  true
}

pub fn Terminal.is_link(self, serial: Serial) -> Bool { serial < @links.size }

pub fn Terminal.is_shop(self, serial: Serial) -> Bool {
  @links.size <= serial < @links.size + @shops.size
}

pub fn Terminal.link(self, serial: Serial) -> read Link {
  require @is_link(serial)
  claim result.serial == serial and @links.has(result)

  @links[serial]
}

pub fn Terminal.shop(self, serial: Serial) -> read Shop {
  require @is_shop(serial)
  claim result.serial == serial and @shops.has(result)

  @shops[Int(serial) - @links.size]
}

// The serial of the shop that has this id.
pub fn Terminal.find_shop(self, id: Str) -> Serial? {
  claim every shop in @shops { (result == some(shop.serial)) == (shop.id == id) }
  claim if result is some(serial) { @is_shop(serial) }

  serial = try @serials.get(id)
  if @is_shop(serial) { serial } else { none }
}

pub fn Terminal.has_link_or_shop(self, id: Str) -> Bool {
  claim result == (@links.any(link => link.id == id) or @shops.any(shop => shop.id == id))

  @serials.has(id)
}

// The most steps that one search can try. It tries each end of a link once if that end is public,
// and otherwise once for each different clearance that covers it.
pub fn Terminal.search_size(self) -> Int {
  var clearances = Set<Areas>(), ends = Map<SecureArea?, Int>()
  for _, kiosk in @kiosks { clearances.add(kiosk.cleared) }
  for link in @links {
    clearances.add(link.clears)
    for place in [link.from, link.to] { ends.get_or_insert(place.area, 0) += 1 }
  }

  var size = 0
  for area, count in ends {
    size += count
      * if area is some(secure) { clearances.count(each => each.has(secure)) } else { 1 }
  }

  size
}
