import codec
import ../disk { PageDisk }
import ../simulated_disk { SimulatedDisk }
import ./helpers { reading }
import ./stretch { Stretch }
import ./summary { Summary }

const two_pages = Shape { page_size: 256, page_count: 2 }

fn numbered(survey_count: u64) -> Header { Header { survey_count } }

fn Root.kept(self, kind: Kind) -> Root {
  Root { ..self, link: Link { ..@link, summary: kind.kept(@link.summary) } }
}

test "a header reads back" (drawn: Header) {
  header = Header {
    ..drawn,
    root: drawn.root.map(root => root.kept(:thicknesses)),
    days: drawn.days.map(root => root.kept(:days)),
  }

  expect decode(encode(header, 256)) == header
}

// A change here would strand the maps that are already saved.
test "a header's bytes are as the format says" {
  root_summary = Summary { extent: Stretch(-1, 50), thinnest: reading(4, 6, 462), has_gaps: true }
  link = Link { page: 9, checksum: 0xaabb_ccdd, summary: root_summary }
  bytes = encode(Header { survey_count: 7, root: Root { link, height: 2 } }, 256)
  expect codec.hex(bytes[..root_at]) == "77616c6c6d61703100010000070000000000000003"
  expect codec.hex(bytes[root_at..45]) == "09000000ddccbbaaffffffffffffffff3200000000000000"
  expect codec.hex(bytes[45..70]) == "04000000000000000600000000000000ce0100000127afcd6b"
  expect bytes[70..].all(byte => byte == 0)
}

fn dated_header() -> Header {
  summary = Summary { extent: Stretch(-1, 50), thinnest: reading(4, 6, 8), has_gaps: true }
  root = Root { link: Link { page: 9, checksum: 1, summary }, height: 2 }
  link = Link { page: 10, checksum: 2, summary: Summary { ..summary, ceiling: 0x8000_0000 } }
  Header { survey_count: 7, root, days: Root { link, height: 1 }, is_dated: true }
}

test "a dated header's bytes are as the format says" {
  bytes = encode(dated_header(), 256)
  expect bytes.starts_with("wallmap2")
  expect bytes[8..66]
    == encode(Header { ..dated_header(), days: none, is_dated: false }, 256)[8..66]
  expect codec.hex(bytes[66..91]) == "020a00000002000000ffffffffffffffff3200000000000000"
  expect codec.hex(bytes[91..116]) == "04000000000000000600000000000000080000000100000080"
  expect bytes.le32(116) == crc.crc32c(0, bytes[..116]) and bytes[120..].all(byte => byte == 0)
}

test "a dated header keeps its form when its trees are empty" {
  emptied = Header { survey_count: 7, is_dated: true }
  bytes = encode(emptied, 256)
  expect bytes.starts_with("wallmap2") and bytes[20..116].all(byte => byte == 0)
  expect decode(bytes) == emptied
}

test "a dated header is refused if any bit of it is flipped" {
  for bit in 0..8 * 120 {
    var bytes = encode(dated_header(), 256)
    bytes[bit / 8] ^= u8(1) << (bit % 8)
    expect decode(bytes) is none
  }
}

test "a header that's torn between the two forms is one of them, or is refused" {
  (undated, dated) = (Header { survey_count: 6, root: dated_header().root }, dated_header())
  (front, back) = each((undated, dated), (dated, undated))
  for tear in 0..256 {
    found = decode(concat([encode(front, 256)[..tear], encode(back, 256)[tear..]]))
    expect found is none or found == front or found == back
  }
}

test "a header from a disk with other pages is refused" {
  expect decode(encode(Header {}, 512)[..256]) fails :wrong_page_size(512)
}

test "a disk is blank until its first commit" with PageDisk = SimulatedDisk(2, 256) {
  expect is_blank(two_pages)
  expect recover(two_pages) fails :no_map
  commit(numbered(1), 256)
  expect not is_blank(two_pages) and recover(two_pages) == numbered(1)
  expect is_mirrored(numbered(1), 256) and not is_mirrored(numbered(2), 256)
}

test "two power cuts in a row leave the old header or the new" {
  first_cut = each(0..5)
  second_cut = each(0..7)
  for seed in 0..25 {
    var disk = SimulatedDisk(2, 256), saved = numbered(1)
    with PageDisk = edit disk { commit(saved, 256) }
    var tried = saved
    for round, cut in [first_cut, second_cut] {
      disk.cut_power_after(cut)
      with PageDisk = edit disk {
        {
          if round > 0 { saved = recover(two_pages) }
          tried = numbered(saved.survey_count + 1)
          commit(tried, 256)
          saved = tried
        } catch _ {}
      }

      disk.restart(2 * seed + round)
    }

    found = with PageDisk = edit disk { recover(two_pages) }
    expect found == saved or found == tried
  }
}

test "damage to one copy is mended, and damage to both is reported" {
  var disk = SimulatedDisk(2, 256)
  with PageDisk = edit disk {
    commit(numbered(1), 256)
    commit(numbered(2), 256)
  }

  bit = each(0, 8 * survey_count_at, 8 * checksum_at + 31)
  for at in [primary_page, mirror_page, primary_page] {
    disk.flip_bit(at, bit)
    expect (with PageDisk = edit disk { recover(two_pages) }) == numbered(2)
  }

  disk.flip_bit(primary_page, bit)
  disk.flip_bit(mirror_page, bit)
  with PageDisk = edit disk {
    expect recover(two_pages) fails :damaged(0)
    expect not is_blank(two_pages)
  }
}
