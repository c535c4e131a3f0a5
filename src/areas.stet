// Sets of secure areas. They're bits, since a search compares and hashes one at every step.

pub const max_secure_areas = 64

// A secure area's position in the map's list of them.
pub type SecureArea = Int where 0 <= it < max_secure_areas

pub data Areas { bits: u64 }

pub const no_areas = Areas { bits: 0 }

pub fn Areas.has(self, area: SecureArea) -> Bool { ((@bits >> area) & 1) == 1 }

pub fn Areas.plus(self, area: SecureArea) -> Areas {
  claim every other: SecureArea { result.has(other) == (other == area or @has(other)) }

  Areas { bits: @bits | (u64(1) << area) }
}

pub proof fn no_areas_is_empty(area: SecureArea) { claim not no_areas.has(area) }

test "a set has the areas that were added, and no others" (added: List<SecureArea>) {
  var areas = no_areas
  for area in added { areas = areas.plus(area) }
  for area in 0..max_secure_areas { expect areas.has(area) == added.has(area) }
}
