// The pages of a tree, in memory and as bytes. Numbers are little-endian, and the rest of a page
// is zeros.
//
//   leaf     count: u16, then that many readings
//   branch   count: u16, then that many links
//   reading  start: i64, end: i64, thickness: u32
//   link     page: u32, checksum: u32, start: i64, end: i64, thinnest: reading, has_gaps: u8,
//            and in the tree of days, ceiling: u32
//
// A page's checksum is kept in the link to it and not in the page, so that a stale or misplaced
// page is caught as surely as a garbled one.

import ../disk { PageNumber, PageSize }
import ./stretch { Reading, Stretch, is_ordered }
import ./summary { Summary, no_ceiling }

const count_size = 2
const reading_size = 20
const ceiling_at = 45

// Which of a map's two trees a page is in. They differ only in whether a link keeps its ceiling.
pub table Kind | link_size: u8 {
  thicknesses  | 45
  days         | 49
}

// How far a page is above the leaves. The header keeps the number of levels in one byte.
pub type Height = Int where 0 <= it < 255

// What a branch holds for each child, and the header for the root.
pub data Link { page: PageNumber, checksum: u32, summary: Summary }

// Returns as much of a summary as a link of this kind can hold.
pub fn Kind.kept(self, summary: Summary) -> Summary {
  match self {
    :thicknesses => Summary { ..summary, ceiling: no_ceiling }
    :days => summary
  }
}

pub fn leaf_capacity(page_size: PageSize) -> Int { (page_size - count_size) / reading_size }

pub fn branch_capacity(kind: Kind, page_size: PageSize) -> Int {
  (page_size - count_size) / kind.link_size
}

// These bytes are a leaf with just these readings.
pub spec fn is_leaf_of(bytes: [u8], readings: [Reading]) -> Bool {
  has_count(bytes, readings.size, reading_size)
    and every i, reading in readings { decode_reading(slot_at(bytes, i, reading_size)) == reading }
}

// These bytes are a branch with just these links.
pub spec fn is_branch_of(bytes: [u8], kind: Kind, links: [Link]) -> Bool {
  has_count(bytes, links.size, kind.link_size)
    and every i, link in links { decode_link(slot_at(bytes, i, kind.link_size), kind) == link }
}

spec fn has_count(bytes: [u8], count: Int, item_size: u8) -> Bool {
  count_size + count * item_size <= bytes.size and bytes.le16(0) is some(found) and found == count
}

spec fn slot_at(bytes: [u8], index: Int, item_size: u8) -> [u8] {
  require 0 <= index, count_size + (index + 1) * item_size <= bytes.size

  bytes[count_size + index * item_size..count_size + (index + 1) * item_size]
}

pub fn encode_leaf(readings: [Reading], edit bytes: [u8]) {
  claim is_leaf_of(bytes, readings)

  start_page(readings.size, reading_size, edit bytes)
  for i, reading in readings {
    invariant every k in 0..i {
      decode_reading(slot_at(bytes, k, reading_size)) == readings[k]
    }

    at = count_size + i * reading_size
    encode_reading(reading, edit bytes[at..at + reading_size])
  }
}

pub fn encode_branch<T>(children: [T], kind: Kind, edit bytes: [u8], link_of: fn(T) -> Link) {
  claim is_branch_of(bytes, kind, children.map(child => link_of(child)))

  start_page(children.size, kind.link_size, edit bytes)
  for i, child in children {
    invariant every k in 0..i {
      decode_link(slot_at(bytes, k, kind.link_size), kind) == link_of(children[k])
    }

    at = count_size + i * kind.link_size
    encode_link(link_of(child), kind, edit bytes[at..at + kind.link_size])
  }
}

// Returns the readings that overlap `window`, untrimmed, or none if the bytes aren't a leaf. It
// bisects the bytes, so that a narrow query doesn't pay to decode the whole page.
pub fn decode_leaf(bytes: [u8], window: Stretch) -> List<Reading>? {
  claim every stored: List<Reading> {
    if is_leaf_of(bytes, stored) and is_ordered(stored) {
      result == stored.filter(each => each.stretch.overlaps(window))
    }
  }

  count = try item_count(bytes, reading_size)
  first = count_ending_by(window.start, bytes, count)
  var readings = List<Reading>()
  readings.reserve(count - first)
  for i in first..count {
    invariant every stored: List<Reading> {
      if is_leaf_of(bytes, stored) and is_ordered(stored) {
        readings == stored[..i].filter(each => each.stretch.overlaps(window))
      }
    }

    at = count_size + i * reading_size
    reading = try decode_reading(bytes[at..at + reading_size])
    if not reading.stretch.overlaps(window) { break }
    readings.push(reading)
  }

  readings
}

// How many of a leaf's `count` readings end at or before `position`.
fn count_ending_by(position: Int, bytes: [u8], count: Size) -> Size {
  require count_size + count * reading_size <= bytes.size
  claim result <= count
  claim every stored: List<Reading> {
    if is_leaf_of(bytes, stored) and is_ordered(stored) and stored.size == count {
      every i, reading in stored { (i < result) == (reading.stretch.end <= position) }
    }
  }

  var first = 0, past = count
  while first < past {
    invariant 0 <= first <= past <= count
    invariant every stored: List<Reading> {
      if is_leaf_of(bytes, stored) and is_ordered(stored) and stored.size == count {
        (first == 0 or stored[first - 1].stretch.end <= position)
          and (past == count or stored[past].stretch.end > position)
      }
    }

    middle = (first + past) / 2
    end = load_position(bytes, count_size + middle * reading_size + 8)
    if end <= position { first = middle + 1 } else { past = middle }
  }

  first
}

pub fn decode_branch(bytes: [u8], kind: Kind) -> List<Link>? {
  claim every stored: List<Link> {
    if is_branch_of(bytes, kind, stored) { result == stored }
  }

  var links = List<Link>()
  for i in 0..try item_count(bytes, kind.link_size) {
    invariant every stored: List<Link> {
      if is_branch_of(bytes, kind, stored) { links == stored[..i] }
    }

    at = count_size + i * kind.link_size
    links.push(try decode_link(bytes[at..at + kind.link_size], kind))
  }

  links
}

pub fn encode_link(link: Link, kind: Kind, edit slot: [u8]) {
  require slot.size == kind.link_size
  require kind.kept(link.summary) == link.summary
  claim decode_link(slot, kind) == link

  slot.store_le32(0, link.page)
  slot.store_le32(4, link.checksum)
  encode_stretch(link.summary.extent, edit slot[8..24])
  encode_reading(link.summary.thinnest, edit slot[24..44])
  slot[44] = u8(Int(link.summary.has_gaps))
  if kind is :days { slot.store_le32(ceiling_at, link.summary.ceiling) }
}

pub fn decode_link(slot: [u8], kind: Kind) -> Link? {
  require slot.size == kind.link_size

  summary = Summary {
    extent: try decode_stretch(slot[8..24]),
    thinnest: try decode_reading(slot[24..44]),
    has_gaps: slot[44] != 0,
    ceiling: if kind is :days { slot.load_le32(ceiling_at) } else { no_ceiling },
  }

  Link { page: slot.load_le32(0), checksum: slot.load_le32(4), summary }
}

// Writes a page's count, and the zeros after its items.
fn start_page(count: Size, item_size: u8, edit bytes: [u8]) {
  require count_size + count * item_size <= bytes.size
  claim has_count(bytes, count, item_size)

  bytes.store_le16(0, u16(count))
  bytes[count_size + count * item_size..].fill(0)
}

// Returns a page's count, or none if that's more than it has room for.
fn item_count(bytes: [u8], item_size: u8) -> Size? {
  count = Int(try bytes.le16(0))
  if count_size + count * item_size <= bytes.size { count } else { none }
}

fn encode_reading(reading: Reading, edit slot: [u8]) {
  require slot.size == reading_size
  claim decode_reading(slot) == reading

  encode_stretch(reading.stretch, edit slot[..16])
  slot.store_le32(16, reading.thickness)
}

fn decode_reading(slot: [u8]) -> Reading? {
  require slot.size == reading_size

  Reading { stretch: try decode_stretch(slot[..16]), thickness: slot.load_le32(16) }
}

fn encode_stretch(stretch: Stretch, edit slot: [u8]) {
  require slot.size == 16
  claim decode_stretch(slot) == stretch

  slot.store_le64(0, u64.wrap(stretch.start))
  slot.store_le64(8, u64.wrap(stretch.end))
}

fn decode_stretch(slot: [u8]) -> Stretch? {
  require slot.size == 16

  Stretch.checked(load_position(slot, 0), load_position(slot, 8))
}

fn load_position(bytes: [u8], at: Size) -> Int {
  require at + 8 <= bytes.size

  Int.wrap(bytes.load_le64(at))
}
