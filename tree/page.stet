// The pages of the tree, in memory and as bytes. Numbers are little-endian, and the rest of a page
// is zeros.
//
//   leaf     count: u16, then that many readings
//   branch   count: u16, then that many links
//   reading  start: i64, end: i64, thickness: u32
//   link     page: u32, checksum: u32, start: i64, end: i64, thinnest: reading, has_gaps: u8
//
// A page's checksum is kept in the link to it and not in the page, so that a stale or misplaced
// page is caught as surely as a garbled one.

import ../disk { PageNumber, PageSize }
import ./stretch { Reading, Stretch }
import ./summary { Summary }

const count_size = 2
const reading_size = 20
pub const link_size = 45

// How far a page is above the leaves. The header keeps the number of levels in one byte.
pub type Height = Int where 0 <= it < 255

// What a branch holds for each child, and the header for the root.
pub data Link { page: PageNumber, checksum: u32, summary: Summary }

pub fn leaf_capacity(page_size: PageSize) -> Int { (page_size - count_size) / reading_size }

pub fn branch_capacity(page_size: PageSize) -> Int { (page_size - count_size) / link_size }

pub fn encode_leaf(readings: [Reading], edit bytes: [u8]) {
  encode_items(readings, reading_size, edit bytes, (reading, edit slot) => {
    encode_reading(reading, edit slot)
  })
}

pub fn encode_branch<T>(children: [T], edit bytes: [u8], link_of: fn(T) -> Link) {
  encode_items(children, link_size, edit bytes, (child, edit slot) => {
    encode_link(link_of(child), edit slot)
  })
}

// Returns the readings that overlap `window`, untrimmed, or none if the bytes aren't a leaf. It
// bisects the bytes, so that a narrow query doesn't pay to decode the whole page.
pub fn decode_leaf(bytes: [u8], window: Stretch) -> List<Reading>? {
  slots = try item_bytes(bytes, reading_size)
  count = slots.size / reading_size
  var first = 0, past = count
  while first < past {
    middle = (first + past) / 2
    end = load_position(slots, middle * reading_size + 8)
    if end <= window.start { first = middle + 1 } else { past = middle }
  }

  var readings = List<Reading>()
  readings.reserve(count - first)
  for at in first..count {
    reading = try decode_reading(slots[at * reading_size..(at + 1) * reading_size])
    if not reading.stretch.overlaps(window) { break }
    readings.push(reading)
  }

  readings
}

pub fn decode_branch(bytes: [u8]) -> List<Link>? {
  var links = List<Link>()
  for slot in (try item_bytes(bytes, link_size)).chunks(link_size) {
    links.push(try decode_link(slot))
  }

  links
}

pub fn encode_link(link: Link, edit slot: [u8]) {
  require slot.size == link_size

  slot.store_le32(0, link.page)
  slot.store_le32(4, link.checksum)
  encode_stretch(link.summary.extent, edit slot[8..24])
  encode_reading(link.summary.thinnest, edit slot[24..44])
  slot[44] = u8(Int(link.summary.has_gaps))
}

pub fn decode_link(slot: [u8]) -> Link? {
  require slot.size == link_size

  summary = Summary {
    extent: try decode_stretch(slot[8..24]),
    thinnest: try decode_reading(slot[24..44]),
    has_gaps: slot[44] != 0,
  }

  Link { page: slot.load_le32(0), checksum: slot.load_le32(4), summary }
}

fn encode_items<T>(items: [T], item_size: Size, edit bytes: [u8], encode: fn(T, edit [u8])) {
  require count_size + items.size * item_size <= bytes.size

  bytes.store_le16(0, u16(items.size))
  var at = count_size
  for item in items {
    encode(item, edit bytes[at..at + item_size])
    at += item_size
  }

  bytes[at..].fill(0)
}

// Returns the bytes of a page's items, or none if its count is more than it has room for.
fn item_bytes(bytes: [u8], item_size: u8) -> [u8]? {
  count = Int(try bytes.le16(0))
  bytes.slice(count_size, count_size + count * item_size)
}

fn encode_reading(reading: Reading, edit slot: [u8]) {
  require slot.size == reading_size

  encode_stretch(reading.stretch, edit slot[..16])
  slot.store_le32(16, reading.thickness)
}

fn decode_reading(slot: [u8]) -> Reading? {
  require slot.size == reading_size

  Reading { stretch: try decode_stretch(slot[..16]), thickness: slot.load_le32(16) }
}

fn encode_stretch(stretch: Stretch, edit slot: [u8]) {
  require slot.size == 16

  slot.store_le64(0, u64.wrap(stretch.start))
  slot.store_le64(8, u64.wrap(stretch.end))
}

fn decode_stretch(slot: [u8]) -> Stretch? {
  require slot.size == 16

  Stretch.checked(load_position(slot, 0), load_position(slot, 8))
}

fn load_position(bytes: [u8], at: Size) -> Int {
  require at + 8 <= bytes.size

  Int.wrap(bytes.load_le64(at))
}
