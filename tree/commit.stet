// Writing the header is what commits a survey or an erasure.
//
// Page 0 has the header, and page 1 has a mirror of it. Neither is written until the other is
// durable, so a power cut can spoil only one. Between commits they're equal and both durable, so
// damage to one doesn't bring back an older tree, even after a power cut.

import ../disk { PageDisk, PageSize }
import ./device { are_writes_durable }
import ./header { Header, encode, mirror_page, primary_page }
import ./problem { Problem }

// Makes every page that has been written durable, and then makes `header` the current one.
pub fn commit_header(header: Header, page_size: PageSize) fails Problem {
  // Each copy is written after a sync of its own, and only if everything so far has worked.
  claim before PageDisk.write(at, _) {
    at == (if PageDisk.write.calls.size == 0 { primary_page } else { mirror_page })
      and PageDisk.sync.calls.size == PageDisk.write.calls.size + 1
      and (every PageDisk.sync() returned outcome { outcome is :done })
      and (every PageDisk.write(_, _) returned outcome { outcome is :done })
  }

  claim before PageDisk.sync() { PageDisk.sync.calls.size == PageDisk.write.calls.size }
  claim before PageDisk.write(_, written) { written == encode(header, page_size) }
  claim if succeeds { PageDisk.write.calls.size == 2 and are_writes_durable() }
  claim succeeds == (PageDisk.sync.calls.size == 3 and last PageDisk.sync returned :done)

  // Any other failure leaves both copies as they were.
  claim (fails Problem.in_doubt) == (fails and PageDisk.write.calls.size > 0)

  bytes = encode(header, page_size)
  device.sync()
  {
    device.write_page(primary_page, bytes)
    device.sync()
    device.write_page(mirror_page, bytes)
    device.sync()
  } catch _ {
    fail :in_doubt
  }
}
