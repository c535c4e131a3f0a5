// The wait at each link and shop.
import ./terminal { Serial }

const block_size = 256

// Every session compares its waits with the latest at each batch and request. So they're kept in
// blocks, which are quick to compare whole, and a block with no waits is left empty.
pub type Waits { blocks: List<List<u32>> = [] }

pub fn Waits.new() -> Waits {
  claim every serial: Serial { result.at(serial) == 0 }

  Waits {}
}

fn Waits.block(self, number: Int) -> [u32] { @blocks.get(number) else [] }

pub fn Waits.at(self, serial: Serial) -> u32 {
  @block(Int(serial) / block_size).get(Int(serial) % block_size) else 0
}

pub fn Waits.set(edit self, serial: Serial, seconds: u32) {
  claim every other: Serial {
    @at(other) == if other == serial { seconds } else { (old self).at(other) }
  }

  @blocks.grow_to(Int(serial) / block_size + 1, [])
  edit block = @blocks[Int(serial) / block_size]
  block.grow_to(block_size, 0)
  block[Int(serial) % block_size] = seconds
}

// The links and shops whose waits differ.
pub fn Waits.changed_since(self, before: Waits) -> List<Serial> {
  claim every serial: Serial { result.has(serial) == (@at(serial) != before.at(serial)) }

  var changed = List<Serial>()
  for number in 0..max(@blocks.size, before.blocks.size) {
    invariant lists_changes_below(number * block_size, changed, self, before)

    if @block(number) == before.block(number) { continue }
    for at in number * block_size..(number + 1) * block_size {
      invariant lists_changes_below(at, changed, self, before)

      if @at(u32(at)) != before.at(u32(at)) { changed.push(u32(at)) }
    }
  }

  changed
}

spec fn lists_changes_below(end: Int, changed: [Serial], after: Waits, before: Waits) -> Bool {
  every serial: Serial {
    changed.has(serial) == (serial < end and after.at(serial) != before.at(serial))
  }
}

test "a changed wait is found wherever it is, and no other" {
  serial: Serial = each(0, 255, 256, 511, 512, 599)
  var before = Waits()
  for other in 0..each(0, 300, 600) { before.set(u32(other), 0) }
  var after = copy before
  after.set(serial, 1)
  expect after.changed_since(before) == [serial] and before.changed_since(after) == [serial]
}
