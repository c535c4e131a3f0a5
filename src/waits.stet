// The wait at each link and shop.
import ./terminal { Serial }

const block_size = 256

// Every session compares its waits with the latest at each batch and request. So they're kept in
// blocks, which are quick to compare whole, and a block with no waits is left empty.
pub type Waits { blocks: List<List<u32>> = [] }

pub fn Waits.new() -> Waits {
  claim every serial: Serial { result.at(serial) == 0 }

  Waits {}
}

fn Waits.block(self, number: Int) -> [u32] { @blocks.get(number) else [] }

pub fn Waits.at(self, serial: Serial) -> u32 {
  @block(Int(serial) / block_size).get(Int(serial) % block_size) else 0
}

pub fn Waits.set(edit self, serial: Serial, seconds: u32) {
  claim every other: Serial {
    @at(other) == if other == serial { seconds } else { (old self).at(other) }
  }

  @blocks.grow_to(Int(serial) / block_size + 1, [])
  edit block = @blocks[Int(serial) / block_size]
  block.grow_to(block_size, 0)
  block[Int(serial) % block_size] = seconds
}

// The links and shops whose waits differ by more than `margin`.
pub fn Waits.changed_since(self, before: Waits, margin: Size) -> List<Serial> {
  claim every serial: Serial { result.has(serial) == @differs_at(serial, before, margin) }

  var changed = List<Serial>()
  for number in 0..max(@blocks.size, before.blocks.size) {
    these = @block(number)
    those = before.block(number)
    if these == those { continue }
    for offset in 0..block_size {
      invariant every serial: Serial {
        changed.has(serial)
          == (serial < number * block_size + offset and @differs_at(serial, before, margin))
      }

      change = Int(these.get(offset) else 0) - (those.get(offset) else 0)
      if change.abs() > margin { changed.push(u32(number * block_size + offset)) }
    }
  }

  changed
}

spec fn Waits.differs_at(self, serial: Serial, before: Waits, margin: Int) -> Bool {
  (Int(@at(serial)) - before.at(serial)).abs() > margin
}

test "a changed wait is found wherever it is, and no other" {
  serial: Serial = each(0, 255, 256, 511, 512, 599)
  var before = Waits()
  for other in 0..each(0, 300, 600) { before.set(u32(other), 0) }
  var after = copy before
  after.set(serial, 1)
  expect after.changed_since(before, 0) == [serial] and before.changed_since(after, 0) == [serial]
  expect after.changed_since(before, 1) == [] and before.changed_since(after, 1) == []
}
