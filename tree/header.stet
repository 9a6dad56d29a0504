// The header names the roots of the trees, so writing it is what commits a survey.
//
//   "wallmap1", page_size: u32, survey_count: u64, thicknesses: root, checksum: u32
//   "wallmap2", page_size: u32, survey_count: u64, thicknesses: root, days: root, checksum: u32
//   root        levels: u8, link
//
// An empty tree has no levels. A map takes the second form with its first dated survey, and keeps
// it even if its days are erased. The version from before there were days finds no header in it, so
// it can't record a thickness and leave the old day standing.
//
// Page 0 has the header, and page 1 has a mirror of it. Neither is written until the other is
// durable, so a power cut can spoil only one. Between commits they're equal and both durable, so
// damage to one doesn't bring back an older tree, even after a power cut.

import crc
import ../disk { PageDisk, PageNumber, PageSize, Shape }
import ./device
import ./page { Height, Kind, Link }
import ./problem { Problem }

pub const primary_page: PageNumber = 0
pub const mirror_page: PageNumber = 1
pub const first_tree_page: PageNumber = 2

// The check for a blank disk reads each page that starts within this many bytes.
const blank_size = 2_097_152

const magic = "wallmap1"
const dated_magic = "wallmap2"
const page_size_at = 8
const survey_count_at = 12
const levels_at = 20
const root_at = 21
const checksum_at = root_at + Int(Kind.thicknesses.link_size)
const days_at = checksum_at
const dated_checksum_at = days_at + 1 + Kind.days.link_size

pub data Root { link: Link, height: Height }

pub data Header {
  survey_count: u64 = 0,
  root: Root? = none,
  days: Root? = none,
  // Whether the map has ever had a dated survey.
  is_dated: Bool = false,
} where is_dated or days is none

// Makes every page that has been written durable, and then makes `header` the current one.
pub fn commit(header: Header, page_size: PageSize) fails Problem {
  // Each copy is written after a sync of its own, and only if everything so far has worked.
  claim before PageDisk.write(at, _) {
    at == (if PageDisk.write.calls.size == 0 { primary_page } else { mirror_page })
      and PageDisk.sync.calls.size == PageDisk.write.calls.size + 1
      and (every PageDisk.sync() returned outcome { outcome is :done })
      and (every PageDisk.write(_, _) returned outcome { outcome is :done })
  }

  claim before PageDisk.sync() { PageDisk.sync.calls.size == PageDisk.write.calls.size }
  claim before PageDisk.write(_, written) { written == encode(header, page_size) }
  claim if succeeds { PageDisk.write.calls.size == 2 and are_writes_durable() }
  claim succeeds == (PageDisk.sync.calls.size == 3 and last PageDisk.sync returned :done)

  // Any other failure leaves both copies as they were.
  claim (fails Problem.in_doubt) == (fails and PageDisk.write.calls.size > 0)

  bytes = encode(header, page_size)
  device.sync()
  {
    device.write_page(primary_page, bytes)
    device.sync()
    device.write_page(mirror_page, bytes)
    device.sync()
  } catch _ {
    fail :in_doubt
  }
}

// Returns the current header, after mending a copy that's spoiled or behind.
pub fn recover(shape: Shape) -> Header fails Problem {
  claim if succeeds { are_writes_durable() }
  claim if fails Problem.no_map { was_found_blank(shape) }

  // It takes back no survey that a whole copy of the header has counted.
  claim if succeeds {
    device.read_page(primary_page) returned _ and device.read_page(mirror_page) returned _
  }

  claim if succeeds {
    every device.read_page(_, _) returned bytes {
      if decode(bytes) returns some(found) { found.survey_count <= result.survey_count }
    }
  }

  // It's the header on page 0, unless that's spoiled or the mirror has counted more surveys.
  claim if succeeds { was_found(result) }

  claim if succeeds {
    every device.read_page(at, _) returned bytes {
      if at == primary_page and decode(bytes) returns some(found) {
        found == result or found.survey_count < result.survey_count
      }
    }
  }

  // It writes at most one copy, and only with the bytes of the other, if that's whole.
  claim PageDisk.write.calls.size <= 1
  claim before PageDisk.write(to, written) {
    to < first_tree_page and any device.read_page(from, _) returned bytes {
      from != to and from < first_tree_page and written == bytes and decode(bytes) returns some(_)
    }
  }

  if shape.page_count < first_tree_page { fail why_no_header(shape) }

  // An earlier run may have stopped with a header in the disk's cache. Nothing may be built on it,
  // or shown from it, while a power cut could still take it back.
  device.sync()

  primary = device.read_page(primary_page, shape.page_size)
  mirror = device.read_page(mirror_page, shape.page_size)
  if decode(primary) is some(header) and not is_ahead_of(mirror, header) {
    if mirror != primary { mend(mirror_page, primary) }
    return header
  }

  if decode(mirror) is some(header) {
    mend(primary_page, mirror)
    return header
  }

  fail why_no_header(shape)
}

fn why_no_header(shape: Shape) -> Problem fails Problem {
  if is_blank(shape) { :no_map } else { :damaged(primary_page) }
}

// Whether the start of the disk shows no map, no remains of one and no other data. A power cut
// while a map is being created may leave anything on page 0, so only a header counts there.
pub fn is_blank(shape: Shape) -> Bool fails Problem {
  claim if succeeds { result == was_found_blank(shape) }

  if shape.page_count == 0 { return true }
  if has_header_anywhere(device.read_page(primary_page, shape.page_size)) { return false }
  for at in mirror_page..shape.page_count {
    invariant every PageDisk.read(from, _) returned _ { from < at }

    if Int(at) * shape.page_size >= blank_size { break }
    if not is_unwritten(at, shape.page_size) { return false }
  }

  true
}

// Zeroes page 0 of a blank disk, ahead of its first commit. It may hold a spoiled header, which a
// torn write of the new one could make whole again.
pub fn clear_primary(page_size: PageSize) fails Problem {
  if not is_unwritten(primary_page, page_size) {
    device.write_page(primary_page, List.filled(page_size, u8(0)))
  }
}

// Whether `header` is the one on page 0, or on the mirror if page 0 is spoiled, and the mirror
// shows no later survey.
pub fn is_current(header: Header, page_size: PageSize) -> Bool fails Problem {
  claim PageDisk.read(primary_page) called
  claim PageDisk.read.calls.size <= 2

  // A mirror that's spoiled, unreadable or older doesn't count against it.
  claim if was_found_on(primary_page, header)
      and showed_no_more_than(mirror_page, header.survey_count) {
    succeeds and result
  }

  primary = device.read_if_readable(primary_page, page_size)
  mirror = device.read_if_readable(mirror_page, page_size)
  if mirror is some(bytes) and is_ahead_of(bytes, header) { return false }
  (decode(primary else fail :disk_failed) else decode(mirror else fail :disk_failed)) == header
}

// Whether both copies are `header`, so that either can be written while the other stands in for it.
pub fn is_mirrored(header: Header, page_size: PageSize) -> Bool fails Problem {
  read_copy(primary_page, page_size) == header and read_copy(mirror_page, page_size) == header
}

// If a map was made with smaller pages than the disk now shows, its mirror is inside page 0.
fn has_header_anywhere(bytes: [u8]) -> Bool {
  for at in 0..bytes.size {
    if is_intact(bytes[at..]) { return true }
  }

  false
}

fn is_unwritten(at: PageNumber, page_size: PageSize) -> Bool fails Problem {
  device.read_if_readable(at, page_size) is some(bytes) and bytes.all(byte => byte == 0)
}

fn read_copy(at: PageNumber, page_size: PageSize) -> Header? fails Problem {
  decode(device.read_page(at, page_size))
}

// Page 0 is written first, but the mirror is ahead of it if the disk has dropped that write.
fn is_ahead_of(mirror: [u8], header: Header) -> Bool {
  (decode(mirror) catch _ { none }) is some(found) and found.survey_count > header.survey_count
}

fn mend(at: PageNumber, sound_copy: [u8]) fails Problem {
  device.write_page(at, sound_copy)
  device.sync()
}

// Whether this page has been read, and held a whole copy of `header`.
pub spec fn was_found_on(at: PageNumber, header: Header) -> Bool {
  any PageDisk.read(from, bytes) returned :done { from == at and is_copy_of(bytes, header) }
}

pub spec fn was_found(header: Header) -> Bool {
  was_found_on(primary_page, header) or was_found_on(mirror_page, header)
}

// Whether this page has been asked for, and either couldn't be read or held no header that has
// counted more surveys.
pub spec fn showed_no_more_than(at: PageNumber, survey_count: u64) -> Bool {
  any PageDisk.read(from, bytes) returned outcome {
    from == at
      and (outcome is :failed or (outcome is :done and not counts_more_than(bytes, survey_count)))
  }
}

// Whether the pages that have been read show that a disk of this shape is blank.
pub spec fn was_found_blank(shape: Shape) -> Bool {
  every at in 0..shape.page_count {
    at * shape.page_size >= 2_097_152
      or any PageDisk.read(from, bytes) returned :done {
        from == at and every i in 0..bytes.size {
          if at == 0 { not is_intact(bytes[i..]) } else { bytes[i] == 0 }
        }
      }
  }
}

spec fn is_copy_of(bytes: [u8], header: Header) -> Bool {
  decode(bytes) returns some(found) and found == header
}

spec fn counts_more_than(bytes: [u8], survey_count: u64) -> Bool {
  decode(bytes) returns some(found) and found.survey_count > survey_count
}

// Every write so far has worked, and so has a sync after it.
spec fn are_writes_durable() -> Bool {
  after PageDisk.write(_, _) returned outcome { outcome is :done and PageDisk.sync returned :done }
}

fn encode(header: Header, page_size: PageSize) -> List<u8> {
  claim result.size == page_size and decode(result) == header

  var bytes = List.filled(page_size, u8(0))
  bytes[..page_size_at].copy_from(if header.is_dated { dated_magic } else { magic })
  bytes.store_le32(page_size_at, u32(page_size))
  bytes.store_le64(survey_count_at, header.survey_count)
  if header.root is some(root) {
    encode_root(root, :thicknesses, edit bytes[levels_at..days_at])
  }

  if header.days is some(root) {
    encode_root(root, :days, edit bytes[days_at..dated_checksum_at])
  }

  size = checked_size(bytes)
  bytes.store_le32(size, crc.crc32c(0, bytes[..size]))
  bytes
}

// Returns none if the page holds no whole header.
fn decode(bytes: [u8]) -> Header? fails Problem {
  if not is_intact(bytes) { return none }
  page_size = bytes.load_le32(page_size_at)
  if page_size != bytes.size { fail :wrong_page_size(page_size) }

  var header = Header {
    survey_count: bytes.load_le64(survey_count_at),
    is_dated: bytes.starts_with(dated_magic),
  }

  if bytes[levels_at] > 0 {
    header.root = try decode_root(bytes[levels_at..days_at], :thicknesses)
  }

  if header.is_dated and bytes[days_at] > 0 {
    header.days = try decode_root(bytes[days_at..dated_checksum_at], :days)
  }

  header
}

fn encode_root(root: Root, kind: Kind, edit slot: [u8]) {
  require slot.size == 1 + kind.link_size
  claim decode_root(slot, kind) == root

  slot[0] = u8(root.height + 1)
  page.encode_link(root.link, kind, edit slot[1..])
}

fn decode_root(slot: [u8], kind: Kind) -> Root? {
  require slot.size == 1 + kind.link_size

  Root { link: try page.decode_link(slot[1..], kind), height: try Height.of(Int(slot[0]) - 1) }
}

fn is_intact(bytes: [u8]) -> Bool {
  size = checked_size(bytes)
  bytes.le32(size) is some(checksum)
    and (bytes.starts_with(magic) or bytes.starts_with(dated_magic))
    and checksum == crc.crc32c(0, bytes[..size])
}

// How many bytes come before a header's checksum.
fn checked_size(bytes: [u8]) -> Size {
  if bytes.starts_with(dated_magic) { dated_checksum_at } else { checksum_at }
}
