// How the terminal differs from its map today, as staff have reported it.

// Each id is a link's or a shop's.
pub data Conditions { closed: Set<Text> = Set() }
