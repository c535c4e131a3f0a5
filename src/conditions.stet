// How the terminal differs from its map today, as staff have reported it.
import ./terminal { Seconds }

// Each id is a link's or a shop's.
pub data Conditions { closed: Set<Text> = Set(), waits: Map<Text, Seconds> = Map() }

// The seconds that a traveler queues before a link or a shop, whatever their pace.
pub fn Conditions.wait_at(self, id: Str) -> u32 { u32(@waits.get(id) else 0) }

// How far a wait may move, up or down, and still have had only a small change.
pub type QuietSeconds = Int where 0 <= it <= 600
