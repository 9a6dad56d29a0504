// The rule for blank disks, which are the only ones that a map may be created on.

import ../disk { PageDisk, PageNumber, PageSize, Shape }
import ./device
import ./header { is_intact, mirror_page, primary_page }
import ./problem { Problem }

// The rule covers each page that starts in the first 2 MiB. It's counted in bytes so that it
// reaches as far at any page size, and it stops there so that a large disk needn't be read in full.
const blank_size = 2_097_152

// Whether the start of the disk shows no map, no remains of one and no other data. A power cut
// while a map is being created may leave anything on page 0, so only a header counts there.
pub fn is_blank(shape: Shape) -> Bool fails Problem {
  claim if succeeds { result == was_found_blank(shape) }

  if shape.page_count == 0 { return true }
  if has_header_anywhere(device.read_page(primary_page, shape.page_size)) { return false }
  for at in mirror_page..shape.page_count {
    invariant every PageDisk.read(from, _) returned _ { from < at }

    if Int(at) * shape.page_size >= blank_size { break }
    if not reads_as_zeros(at, shape.page_size) { return false }
  }

  true
}

// Zeroes page 0 of a blank disk, ahead of its first commit. It may hold a spoiled header, which a
// torn write of the new one could make whole again.
pub fn clear_primary(page_size: PageSize) fails Problem {
  if not reads_as_zeros(primary_page, page_size) {
    device.write_page(primary_page, List.filled(page_size, u8(0)))
  }
}

// If a map was made with smaller pages than the disk now shows, its mirror is inside page 0.
fn has_header_anywhere(bytes: [u8]) -> Bool {
  for at in 0..bytes.size {
    if is_intact(bytes[at..]) { return true }
  }

  false
}

// It's false for a page that can't be read.
fn reads_as_zeros(at: PageNumber, page_size: PageSize) -> Bool fails Problem {
  device.read_if_readable(at, page_size) is some(bytes) and bytes.all(byte => byte == 0)
}

// Whether the pages that have been read show that a disk of this shape is blank. This has
// README.md's 2,097,152 and not `blank_size`, so that a slip in that constant fails the proof.
pub spec fn was_found_blank(shape: Shape) -> Bool {
  every at in 0..shape.page_count {
    at * shape.page_size >= 2_097_152
      or any PageDisk.read(from, bytes) returned :done {
        from == at and every i in 0..bytes.size {
          if at == 0 { not is_intact(bytes[i..]) } else { bytes[i] == 0 }
        }
      }
  }
}
