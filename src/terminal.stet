// The terminal's layout, which doesn't change while the server runs. map_file.stet builds it.
import json { Json }
import ./areas { Areas, SecureArea }

pub type Seconds = Int where 1 <= it <= 86_400

// `number` is the place's position in the map. A public place has no `area`.
pub data Place { number: Size, area: SecureArea? }

pub type LinkKind = corridor | elevator | stairs | escalator | checkpoint
pub LinkKind is Json

pub data Link {
  id: Text,
  kind: LinkKind,
  from: Place,
  to: Place,
  seconds: Seconds,  // including any queue or wait
  is_one_way: Bool,
  clears: Areas,  // where a traveler may go after this link, if it's a checkpoint
}

// Where a traveler is, and the secure areas that they're cleared for.
pub data Position { place: Place, cleared: Areas }

// `admits` is the secure areas that a boarding pass for this gate is good for.
pub data Gate { place: Place, admits: Areas }

pub data Shop { id: Text, name: Text, category: Text, place: Place, visit_seconds: Seconds }

pub data Label { id: Text, name: Text }

pub data Terminal {
  labels: List<Label>,  // by place
  links: List<Link>,
  links_at: List<List<Size>>,  // by place, the links that begin or end there
  shops: List<Shop>,
  kiosks: Map<Text, Position>,
  gates: Map<Text, Gate>,
  link_numbers: Map<Text, Size>,
  shop_numbers: Map<Text, Size>,
}

pub fn Terminal.can_close(self, id: Str) -> Bool { @link_numbers.has(id) or @shop_numbers.has(id) }

// The most steps that one search can try. It tries each end of a link once if that end is public,
// and otherwise once for each different clearance that covers it.
pub fn Terminal.search_size(self) -> Int {
  var clearances = Set<Areas>(), ends = Map<SecureArea?, Int>()
  for _, kiosk in @kiosks { clearances.add(kiosk.cleared) }
  for link in @links {
    clearances.add(link.clears)
    for place in [link.from, link.to] { ends.get_or_insert(place.area, 0) += 1 }
  }

  var size = 0
  for area, count in ends {
    size += count
      * if area is some(secure) { clearances.count(each => each.has(secure)) } else { 1 }
  }

  size
}
