// The disk's operations, with anything short of success turned into a failure.

import ../disk { PageDisk, PageNumber, PageSize }
import ./problem { Problem }

pub fn read_page(page: PageNumber, page_size: PageSize) -> List<u8> fails Problem {
  var bytes = List.filled(page_size, u8(0))
  if PageDisk.read(page, edit bytes) is not :done { fail :disk_failed }
  bytes
}

pub fn write_page(page: PageNumber, bytes: [u8]) fails Problem {
  if PageDisk.write(page, bytes) is not :done { fail :disk_failed }
}

pub fn sync() fails Problem {
  if PageDisk.sync() is not :done { fail :disk_failed }
}
