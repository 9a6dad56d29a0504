// The pages of a tree, in memory and as bytes. Numbers are little-endian, and the rest of a page
// is zeros.
//
//   leaf     count: u16, then that many entries
//   branch   count: u16, then that many links
//   entry  start: i64, end: i64, value: u32
//   link     page: u32, checksum: u32, start: i64, end: i64, lowest: entry, has_gaps: u8,
//            and in the tree of days, ceiling: u32
//
// A page's checksum is kept in the link to it and not in the page, so that a stale or misplaced
// page is caught as surely as a garbled one.

import ../disk { PageNumber, PageSize }
import ./entry { Entry, is_ordered }
import ./stretch { Stretch }
import ./summary { Summary, no_ceiling }

const count_size = 2
const entry_size = 20
const ceiling_at = 45

// Which of a map's two trees a page is in. They differ only in whether a link keeps its ceiling.
pub table Kind | link_size: u8 {
  thicknesses  | 45
  days         | 49
}

// How far a page is above the leaves. The header keeps the number of levels in one byte.
pub type Height = Int where 0 <= it < 255

// What a branch holds for each child, and the header for the root.
pub data Link { page: PageNumber, checksum: u32, summary: Summary }

// Returns as much of a summary as a link of this kind can hold.
pub fn Kind.kept(self, summary: Summary) -> Summary {
  match self {
    :thicknesses => Summary { ..summary, ceiling: no_ceiling }
    :days => summary
  }
}

pub fn leaf_capacity(page_size: PageSize) -> Int { (page_size - count_size) / entry_size }

pub fn branch_capacity(kind: Kind, page_size: PageSize) -> Int {
  (page_size - count_size) / kind.link_size
}

// These bytes are a leaf with just these entries.
pub spec fn is_leaf_of(bytes: [u8], entries: [Entry]) -> Bool {
  has_count(bytes, entries.size, entry_size)
    and every i, entry in entries { decode_entry(slot_at(bytes, i, entry_size)) == entry }
}

// These bytes are a branch with just these links.
pub spec fn is_branch_of(bytes: [u8], kind: Kind, links: [Link]) -> Bool {
  has_count(bytes, links.size, kind.link_size)
    and every i, link in links { decode_link(slot_at(bytes, i, kind.link_size), kind) == link }
}

spec fn has_count(bytes: [u8], count: Int, item_size: u8) -> Bool {
  count_size + count * item_size <= bytes.size and bytes.le16(0) is some(found) and found == count
}

spec fn slot_at(bytes: [u8], index: Int, item_size: u8) -> [u8] {
  require 0 <= index, count_size + (index + 1) * item_size <= bytes.size

  bytes[count_size + index * item_size..count_size + (index + 1) * item_size]
}

pub fn encode_leaf(entries: [Entry], edit bytes: [u8]) {
  claim is_leaf_of(bytes, entries)

  start_page(entries.size, entry_size, edit bytes)
  for i, entry in entries {
    invariant every k in 0..i { decode_entry(slot_at(bytes, k, entry_size)) == entries[k] }

    at = count_size + i * entry_size
    encode_entry(entry, edit bytes[at..at + entry_size])
  }
}

pub fn encode_branch<T>(children: [T], kind: Kind, edit bytes: [u8], link_of: fn(T) -> Link) {
  claim is_branch_of(bytes, kind, children.map(child => link_of(child)))

  start_page(children.size, kind.link_size, edit bytes)
  for i, child in children {
    invariant every k in 0..i {
      decode_link(slot_at(bytes, k, kind.link_size), kind) == link_of(children[k])
    }

    at = count_size + i * kind.link_size
    encode_link(link_of(child), kind, edit bytes[at..at + kind.link_size])
  }
}

// Returns the entries that overlap `window`, untrimmed, or none if the bytes aren't a leaf. It
// bisects the bytes, so that a narrow query doesn't pay to decode the whole page.
pub fn decode_leaf(bytes: [u8], window: Stretch) -> List<Entry>? {
  claim every stored: List<Entry> {
    if is_leaf_of(bytes, stored) and is_ordered(stored) {
      result == stored.filter(each => each.stretch.overlaps(window))
    }
  }

  count = try item_count(bytes, entry_size)
  first = count_ending_by(window.start, bytes, count)
  var entries = List<Entry>()
  entries.reserve(count - first)
  for i in first..count {
    invariant every stored: List<Entry> {
      if is_leaf_of(bytes, stored) and is_ordered(stored) {
        entries == stored[..i].filter(each => each.stretch.overlaps(window))
      }
    }

    at = count_size + i * entry_size
    entry = try decode_entry(bytes[at..at + entry_size])
    if not entry.stretch.overlaps(window) { break }
    entries.push(entry)
  }

  entries
}

// How many of a leaf's `count` entries end at or before `position`.
fn count_ending_by(position: Int, bytes: [u8], count: Size) -> Size {
  require count_size + count * entry_size <= bytes.size
  claim result <= count
  claim every stored: List<Entry> {
    if is_leaf_of(bytes, stored) and is_ordered(stored) and stored.size == count {
      every i, entry in stored { (i < result) == (entry.stretch.end <= position) }
    }
  }

  var first = 0, past = count
  while first < past {
    invariant 0 <= first <= past <= count
    invariant every stored: List<Entry> {
      if is_leaf_of(bytes, stored) and is_ordered(stored) and stored.size == count {
        (first == 0 or stored[first - 1].stretch.end <= position)
          and (past == count or stored[past].stretch.end > position)
      }
    }

    middle = (first + past) / 2
    end = load_position(bytes, count_size + middle * entry_size + 8)
    if end <= position { first = middle + 1 } else { past = middle }
  }

  first
}

pub fn decode_branch(bytes: [u8], kind: Kind) -> List<Link>? {
  claim every stored: List<Link> {
    if is_branch_of(bytes, kind, stored) { result == stored }
  }

  var links = List<Link>()
  for i in 0..try item_count(bytes, kind.link_size) {
    invariant every stored: List<Link> {
      if is_branch_of(bytes, kind, stored) { links == stored[..i] }
    }

    at = count_size + i * kind.link_size
    links.push(try decode_link(bytes[at..at + kind.link_size], kind))
  }

  links
}

pub fn encode_link(link: Link, kind: Kind, edit slot: [u8]) {
  require slot.size == kind.link_size
  require kind.kept(link.summary) == link.summary
  claim decode_link(slot, kind) == link

  slot.store_le32(0, link.page)
  slot.store_le32(4, link.checksum)
  encode_stretch(link.summary.extent, edit slot[8..24])
  encode_entry(link.summary.lowest, edit slot[24..44])
  slot[44] = u8(Int(link.summary.has_gaps))
  if kind is :days { slot.store_le32(ceiling_at, link.summary.ceiling) }
}

pub fn decode_link(slot: [u8], kind: Kind) -> Link? {
  require slot.size == kind.link_size

  summary = Summary {
    extent: try decode_stretch(slot[8..24]),
    lowest: try decode_entry(slot[24..44]),
    has_gaps: slot[44] != 0,
    ceiling: if kind is :days { slot.load_le32(ceiling_at) } else { no_ceiling },
  }

  Link { page: slot.load_le32(0), checksum: slot.load_le32(4), summary }
}

// Writes a page's count, and the zeros after its items.
fn start_page(count: Size, item_size: u8, edit bytes: [u8]) {
  require count_size + count * item_size <= bytes.size
  claim has_count(bytes, count, item_size)

  bytes.store_le16(0, u16(count))
  bytes[count_size + count * item_size..].fill(0)
}

// Returns a page's count, or none if that's more than it has room for.
fn item_count(bytes: [u8], item_size: u8) -> Size? {
  count = Int(try bytes.le16(0))
  if count_size + count * item_size <= bytes.size { count } else { none }
}

fn encode_entry(entry: Entry, edit slot: [u8]) {
  require slot.size == entry_size
  claim decode_entry(slot) == entry

  encode_stretch(entry.stretch, edit slot[..16])
  slot.store_le32(16, entry.value)
}

fn decode_entry(slot: [u8]) -> Entry? {
  require slot.size == entry_size

  Entry { stretch: try decode_stretch(slot[..16]), value: slot.load_le32(16) }
}

fn encode_stretch(stretch: Stretch, edit slot: [u8]) {
  require slot.size == 16
  claim decode_stretch(slot) == stretch

  slot.store_le64(0, u64.wrap(stretch.start))
  slot.store_le64(8, u64.wrap(stretch.end))
}

fn decode_stretch(slot: [u8]) -> Stretch? {
  require slot.size == 16

  Stretch.checked(load_position(slot, 0), load_position(slot, 8))
}

fn load_position(bytes: [u8], at: Size) -> Int {
  require at + 8 <= bytes.size

  Int.wrap(bytes.load_le64(at))
}
