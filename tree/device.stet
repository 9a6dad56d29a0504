// The disk's operations, with anything short of success turned into a failure.

import ../disk { PageDisk, PageNumber }
import ./problem { Problem }

pub fn read_page(page: PageNumber, edit into: [u8]) fails Problem {
  if PageDisk.read(page, edit into) is not :done { fail :disk_failed }
}

pub fn write_page(page: PageNumber, bytes: [u8]) fails Problem {
  if PageDisk.write(page, bytes) is not :done { fail :disk_failed }
}

pub fn sync() fails Problem {
  if PageDisk.sync() is not :done { fail :disk_failed }
}
