// The disk's operations, with anything short of success turned into a failure.

import ../disk { PageDisk, PageNumber, PageSize }
import ./problem { Problem }

pub fn read_page(page: PageNumber, page_size: PageSize) -> List<u8> fails Problem {
  var bytes = List.filled(page_size, u8(0))
  if PageDisk.read(page, edit bytes) is not :done { fail :disk_failed }
  bytes
}

// Returns none if the disk says that it can't read the page. A read that's interrupted says nothing
// about the page, so that's still a failure.
pub fn read_if_readable(page: PageNumber, page_size: PageSize) -> List<u8>? fails Problem {
  var bytes = List.filled(page_size, u8(0))
  match PageDisk.read(page, edit bytes) {
    :done => bytes
    :failed => none
    :timed_out | :canceled | :malformed => fail :disk_failed
  }
}

pub fn write_page(page: PageNumber, bytes: [u8]) fails Problem {
  if PageDisk.write(page, bytes) is not :done { fail :disk_failed }
}

pub fn sync() fails Problem {
  if PageDisk.sync() is not :done { fail :disk_failed }
}

// Every write so far has worked, and so has a sync after it.
pub spec fn are_writes_durable() -> Bool {
  after PageDisk.write(_, _) returned outcome { outcome is :done and PageDisk.sync returned :done }
}
