// How the terminal differs from its map today, as staff have reported it.
import ./terminal { Serial }

// Sessions share these, and each may keep an old version of them. So they go by serial and not by
// id, which keeps them within a slot's memory however much has been reported.
pub data Conditions {
  closed: Frozen<Set<Serial>> = Frozen.of(Set()),
  waits: Frozen<List<u32>> = Frozen.of([]),
}

// The seconds that a traveler queues before a link or a shop, whatever their pace.
pub fn Conditions.wait_at(self, serial: Serial) -> u32 { @waits.get(serial) else 0 }

const block_size = 256

// The links and shops whose waits differ. Every session asks this at every batch, so it passes over
// whole blocks that are the same.
pub fn Conditions.waits_changed_since(self, before: Conditions) -> List<Serial> {
  claim every serial: Serial {
    result.has(serial) == (@wait_at(serial) != before.wait_at(serial))
  }

  size = max(@waits.size, before.waits.size)
  var changed = List<Serial>(), start = 0
  while start < size {
    end = min(start + block_size, size)
    is_in_both = end <= min(@waits.size, before.waits.size)
    if not (is_in_both and @waits[start..end] == before.waits[start..end]) {
      for at in start..end {
        if @wait_at(u32(at)) != before.wait_at(u32(at)) { changed.push(u32(at)) }
      }
    }

    start = end
  }

  changed
}

// How far a wait may move, up or down, and still have had only a small change.
pub type QuietSeconds = Int where 0 <= it <= 600

test "a changed wait is found wherever it is, and no other" {
  serial = each(0, 255, 256, 511, 512, 599)
  var waits = List.filled(600, u32(0))
  before = Conditions { waits: Frozen.of(copy waits[..each(0, 300, 600)]) }
  waits[serial] = 1
  after = Conditions { waits: Frozen.of(waits) }
  expect after.waits_changed_since(before) == [u32(serial)]
  expect before.waits_changed_since(after) == [u32(serial)]
}
