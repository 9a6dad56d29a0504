import ./helpers { entry }
import ./stretch { Entry, everywhere }

type LeafItems = List<Entry> where it.size <= 12
type BranchItems = List<Link> where it.size <= 5

fn used_page() -> List<u8> { List.filled(256, u8(0xff)) }

expect leaf_capacity(256) == 12 and branch_capacity(:thicknesses, 256) == 5
expect leaf_capacity(4096) == 204 and branch_capacity(:thicknesses, 4096) == 90
expect branch_capacity(:days, 256) == 5 and branch_capacity(:days, 4096) == 83

test "a leaf reads back" (entries: LeafItems) {
  var bytes = used_page()
  encode_leaf(entries, edit bytes)
  expect decode_leaf(bytes, everywhere) == entries
}

test "a branch reads back" (drawn: BranchItems, kind: Kind) {
  links = drawn.map(link => Link { ..link, summary: kind.kept(link.summary) })
  var bytes = used_page()
  encode_branch(links, kind, edit bytes, link => link)
  expect decode_branch(bytes, kind) == links
}

test "a full page of any size reads back, and has no room for another item" {
  size = each(257, 261, 262, 271, 272, 295, 296, 4099, 65_515, 65_521, 65_522, 65_535, 65_536)
  entries = List.filled_by(leaf_capacity(size), i => entry(-i - 1, -i, u32(i))).reversed()
  var bytes = List.filled(size, u8(0xff))
  encode_leaf(entries, edit bytes)
  expect decode_leaf(bytes, everywhere) == entries and 2 + 20 * (entries.size + 1) > size
  expect decode_leaf(bytes, Stretch(-1, 0)) == [entry(-1, 0, 0)]

  (kind, link_size) = each((Kind.thicknesses, 45), (Kind.days, 49))
  links = List.filled_by(branch_capacity(kind, size), i => {
    Link { page: u32(i), checksum: ~u32(i), summary: kind.kept(Summary.of_entry(entries[i])) }
  })

  encode_branch(links, kind, edit bytes, link => link)
  expect decode_branch(bytes, kind) == links and 2 + link_size * (links.size + 1) > size
}

test "a window picks out the entries that overlap it" {
  entries = List.filled_by(12, i => entry(3 * i, 3 * i + 2, u32(i)))
  var bytes = used_page()
  encode_leaf(entries, edit bytes)
  for start in -2..38 {
    for end in start + 1..39 {
      expect decode_leaf(bytes, Stretch(start, end))
        == entries.filter(each => each.stretch.start < end and each.stretch.end > start)
    }
  }
}

test "a leaf's bytes are as the format says" {
  var bytes = used_page()
  encode_leaf([entry(-2, 258, 7)], edit bytes)
  expect bytes[..22]
    == [1, 0, 254, 255, 255, 255, 255, 255, 255, 255, 2, 1, 0, 0, 0, 0, 0, 0, 7, 0, 0, 0]
  expect bytes[22..].all(byte => byte == 0)
}

test "a count that's too large, or an empty stretch, is refused" {
  kind = each(Kind.all)
  expect decode_leaf(used_page(), everywhere) is none and decode_branch(used_page(), kind) is none

  var bytes = List.filled(256, u8(0))
  bytes[0] = 1
  expect decode_leaf(bytes, everywhere) is none and decode_branch(bytes, kind) is none
}
