// A disk in memory, whose power can be cut at any write or sync.

pub module

import random
import ./disk { PageDisk, PageNumber, PageSize, Shape }

pub data Counts { reads: Int = 0, writes: Int = 0, syncs: Int = 0 }

// A write that isn't durable yet, with the bytes that it replaced.
type Unsynced { page: PageNumber, before: List<u8> }

type Power = on | fails_after(Size) | off

pub type SimulatedDisk {
  shape: Shape,
  // A page takes no memory until it's written or damaged.
  pages: Map<PageNumber, List<u8>> = Map(),
  unsynced: List<Unsynced> = [],
  power: Power = :on,
  pub readonly counts: Counts = Counts {},
}

pub fn SimulatedDisk.new(page_count: u32, page_size: PageSize = 4096) -> SimulatedDisk {
  SimulatedDisk { shape: Shape { page_size, page_count } }
}

// Lets this many more writes and syncs succeed. The power fails during the next, and every call
// fails from then until `restart`.
pub fn SimulatedDisk.cut_power_after(edit self, operations: Size) {
  if @power is not :off { @power = :fails_after(operations) }
}

// Cuts the power if it's still on, and then restores it. Each write since the last sync is lost,
// kept, torn or garbled, as the seed decides.
pub fn SimulatedDisk.restart(edit self, seed: Int) {
  var newest_first = List<(PageNumber, List<u8>)>()
  while @unsynced.pop() is some(write) {
    newest_first.push((write.page, replace(edit @stored(write.page), write.before)))
  }

  var rng = random.new(seed)
  for (page, bytes) in reverse newest_first {
    tear = rng.below(bytes.size)
    edit stored = @stored(page)
    match rng.below(5) {
      0 => {}
      1 => stored.copy_from(bytes)
      2 => stored[..tear].copy_from(bytes[..tear])
      3 => stored[tear..].copy_from(bytes[tear..])
      else => stored = rng.bytes(bytes.size)
    }
  }

  @power = :on
}

// Damages a page as a failing disk might. The damage lasts until the page is written again.
pub fn SimulatedDisk.flip_bit(edit self, page: PageNumber, bit: Size) {
  require page < @shape.page_count, bit < 8 * @shape.page_size

  mask = u8(1) << (bit % 8)
  @stored(page)[bit / 8] ^= mask

  // A power cut that takes back an earlier write mustn't mend the page.
  for edit write in @unsynced {
    if write.page == page { write.before[bit / 8] ^= mask }
  }
}

pub SimulatedDisk is PageDisk {
  fn shape(self) -> Shape { @shape }

  fn read(edit self, page: PageNumber, edit into: [u8]) -> PageDisk.read {
    if not @accepts(page, into.size) { return :failed }
    @counts.reads += 1
    if @pages.get(page) is some(bytes) { into.copy_from(bytes) } else { into.fill(0) }
    :done
  }

  fn write(edit self, page: PageNumber, bytes: [u8]) -> PageDisk.write {
    if not @accepts(page, bytes.size) { return :failed }
    @counts.writes += 1

    // The write that the power interrupts may reach the disk too.
    before = replace(edit @stored(page), copy bytes)
    @unsynced.push(Unsynced { page, before })
    if @outlasts_operation() { :done } else { :failed }
  }

  fn sync(edit self) -> PageDisk.sync {
    if not @outlasts_operation() { return :failed }
    @counts.syncs += 1
    @unsynced.clear()
    :done
  }
}

fn SimulatedDisk.accepts(self, page: PageNumber, size: Size) -> Bool {
  @power is not :off and page < @shape.page_count and size == @shape.page_size
}

fn SimulatedDisk.stored(edit self, page: PageNumber) -> edit List<u8> {
  @pages.get_or_insert_by(page, () => List.filled(@shape.page_size, u8(0)))
}

// Counts one write or sync toward the power cut, and says whether the power is still on.
fn SimulatedDisk.outlasts_operation(edit self) -> Bool {
  if @power is :fails_after(left) {
    @power = if left == 0 { :off } else { :fails_after(left - 1) }
  }

  @power is not :off
}
