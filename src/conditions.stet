// How the terminal differs from its map today, as staff have reported it.
import ./terminal { Serial }
import ./waits { Waits }

// Sessions share these, and each may keep an old version of them. So they go by serial and not by
// id, which keeps them within a slot's memory however much has been reported.
pub data Conditions {
  closed: Frozen<Set<Serial>> = Frozen.of(Set()),
  waits: Frozen<Waits> = Frozen.of(Waits()),
}

// The seconds that a traveler queues before a link or a shop, whatever their pace.
pub fn Conditions.wait_at(self, serial: Serial) -> u32 { @waits.at(serial) }

// How far a wait may move, up or down, and still have had only a small change.
pub type QuietSeconds = Int where 0 <= it <= 600
