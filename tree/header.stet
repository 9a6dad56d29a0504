// The header's bytes. It names the roots of the trees, and pages 0 and 1 each have a copy.
//
//   "wallmap1", page_size: u32, survey_count: u64, thicknesses: root, checksum: u32
//   "wallmap2", page_size: u32, survey_count: u64, thicknesses: root, days: root, checksum: u32
//   root        levels: u8, link
//
// An empty tree has no levels. A map takes the second form with its first dated survey, and keeps
// it even if its days are erased. The version from before there were days finds no header in it, so
// it can't record a thickness and leave the old day standing.

import crc
import ../disk { PageNumber, PageSize }
import ./page { Height, Kind, Link }
import ./problem { Problem }

pub const primary_page: PageNumber = 0
pub const mirror_page: PageNumber = 1
pub const first_tree_page: PageNumber = 2

const magic = "wallmap1"
const dated_magic = "wallmap2"
const page_size_at = 8
const survey_count_at = 12
const levels_at = 20
const root_at = 21
const checksum_at = root_at + Int(Kind.thicknesses.link_size)
const days_at = checksum_at
const dated_checksum_at = days_at + 1 + Kind.days.link_size

pub data Root { link: Link, height: Height }

pub data Header {
  survey_count: u64 = 0,
  root: Root? = none,
  days: Root? = none,
  // Whether the map has ever had a dated survey.
  is_dated: Bool = false,
} where is_dated or days is none

pub fn encode(header: Header, page_size: PageSize) -> List<u8> {
  claim result.size == page_size and decode(result) == header

  var bytes = List.filled(page_size, u8(0))
  bytes[..page_size_at].copy_from(if header.is_dated { dated_magic } else { magic })
  bytes.store_le32(page_size_at, u32(page_size))
  bytes.store_le64(survey_count_at, header.survey_count)
  if header.root is some(root) {
    encode_root(root, :thicknesses, edit bytes[levels_at..days_at])
  }

  if header.days is some(root) {
    encode_root(root, :days, edit bytes[days_at..dated_checksum_at])
  }

  size = checked_size(bytes)
  bytes.store_le32(size, crc.crc32c(0, bytes[..size]))
  bytes
}

// Returns none if the page holds no whole header.
pub fn decode(bytes: [u8]) -> Header? fails Problem {
  if not is_intact(bytes) { return none }
  page_size = bytes.load_le32(page_size_at)
  if page_size != bytes.size { fail :wrong_page_size(page_size) }

  var header = Header {
    survey_count: bytes.load_le64(survey_count_at),
    is_dated: bytes.starts_with(dated_magic),
  }

  if bytes[levels_at] > 0 {
    header.root = try decode_root(bytes[levels_at..days_at], :thicknesses)
  }

  if header.is_dated and bytes[days_at] > 0 {
    header.days = try decode_root(bytes[days_at..dated_checksum_at], :days)
  }

  header
}

fn encode_root(root: Root, kind: Kind, edit slot: [u8]) {
  require slot.size == 1 + kind.link_size
  claim decode_root(slot, kind) == root

  slot[0] = u8(root.height + 1)
  page.encode_link(root.link, kind, edit slot[1..])
}

fn decode_root(slot: [u8], kind: Kind) -> Root? {
  require slot.size == 1 + kind.link_size

  Root { link: try page.decode_link(slot[1..], kind), height: try Height.of(Int(slot[0]) - 1) }
}

// Whether the bytes start with a header's magic, and pass its checksum.
pub fn is_intact(bytes: [u8]) -> Bool {
  size = checked_size(bytes)
  bytes.le32(size) is some(checksum)
    and (bytes.starts_with(magic) or bytes.starts_with(dated_magic))
    and checksum == crc.crc32c(0, bytes[..size])
}

// How many bytes come before a header's checksum.
fn checked_size(bytes: [u8]) -> Size {
  if bytes.starts_with(dated_magic) { dated_checksum_at } else { checksum_at }
}
