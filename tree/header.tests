import codec
import ./helpers { entry }
import ./stretch { Stretch }
import ./summary { Summary }

fn Root.kept(self, kind: Kind) -> Root {
  Root { ..self, link: Link { ..@link, summary: kind.kept(@link.summary) } }
}

test "a header reads back" (drawn: Header) {
  header = Header {
    ..drawn,
    root: drawn.root.map(root => root.kept(:thicknesses)),
    days: drawn.days.map(root => root.kept(:days)),
  }

  expect decode(encode(header, 256)) == header
}

// A change here would strand the maps that are already saved.
test "a header's bytes are as the format says" {
  root_summary = Summary { extent: Stretch(-1, 50), lowest: entry(4, 6, 462), has_gaps: true }
  link = Link { page: 9, checksum: 0xaabb_ccdd, summary: root_summary }
  bytes = encode(Header { survey_count: 7, root: Root { link, height: 2 } }, 256)
  expect codec.hex(bytes[..root_at]) == "77616c6c6d61703100010000070000000000000003"
  expect codec.hex(bytes[root_at..45]) == "09000000ddccbbaaffffffffffffffff3200000000000000"
  expect codec.hex(bytes[45..70]) == "04000000000000000600000000000000ce0100000127afcd6b"
  expect bytes[70..].all(byte => byte == 0)
}

fn dated_header() -> Header {
  summary = Summary { extent: Stretch(-1, 50), lowest: entry(4, 6, 8), has_gaps: true }
  root = Root { link: Link { page: 9, checksum: 1, summary }, height: 2 }
  link = Link { page: 10, checksum: 2, summary: Summary { ..summary, ceiling: 0x8000_0000 } }
  Header { survey_count: 7, root, days: Root { link, height: 1 }, is_dated: true }
}

test "a dated header's bytes are as the format says" {
  bytes = encode(dated_header(), 256)
  expect bytes.starts_with("wallmap2")
  expect bytes[8..66]
    == encode(Header { ..dated_header(), days: none, is_dated: false }, 256)[8..66]
  expect codec.hex(bytes[66..91]) == "020a00000002000000ffffffffffffffff3200000000000000"
  expect codec.hex(bytes[91..116]) == "04000000000000000600000000000000080000000100000080"
  expect bytes.le32(116) == crc.crc32c(0, bytes[..116]) and bytes[120..].all(byte => byte == 0)
}

test "a dated header keeps its form when its trees are empty" {
  emptied = Header { survey_count: 7, is_dated: true }
  bytes = encode(emptied, 256)
  expect bytes.starts_with("wallmap2") and bytes[20..116].all(byte => byte == 0)
  expect decode(bytes) == emptied
}

test "a dated header is refused if any bit of it is flipped" {
  for bit in 0..8 * 120 {
    var bytes = encode(dated_header(), 256)
    bytes[bit / 8] ^= u8(1) << (bit % 8)
    expect decode(bytes) is none
  }
}

test "a header that's torn between the two forms is one of them, or is refused" {
  (undated, dated) = (Header { survey_count: 6, root: dated_header().root }, dated_header())
  (front, back) = each((undated, dated), (dated, undated))
  for tear in 0..256 {
    found = decode(concat([encode(front, 256)[..tear], encode(back, 256)[tear..]]))
    expect found is none or found == front or found == back
  }
}

test "a header from a disk with other pages is refused" {
  expect decode(encode(Header {}, 512)[..256]) fails :wrong_page_size(512)
}
