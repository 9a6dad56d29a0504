// Disks from the version before surveys had days.

import codec
import sha256
import ../disk { PageDisk }
import ../simulated_disk { SimulatedDisk }
import ../tree/device
import ../tree/helpers { foot_by_foot, reading, surveyed }
import ../wallmap { Stretch, WallMap }

const page_count = 600

with PageDisk = SimulatedDisk(page_count, 256)

// That version gave this hash, so other tests can make its disks by recording undated surveys.
test "an undated map is written byte for byte as the old version wrote it" {
  var map = WallMap.create(), hash = sha256.Sha256()
  map.record(foot_by_foot(5000))
  for page in u32(0)..page_count { hash.add(device.read_page(page, 256)) }
  expect codec.hex(hash.digest())
    == "c093a9bb0d6722368af4caf9e83983d1f3bedbf53b312064a68da98c4725c7e9"
}

fn open_old_disk() -> WallMap {
  var map = WallMap.create()
  map.record(foot_by_foot(5000))
  WallMap.open()
}

test "an old disk opens undated, and takes a dated survey without being rewritten" {
  var map = open_old_disk()
  expect map.readings() == foot_by_foot(5000) and map.survey_count == 1
  expect map.days() == [surveyed(0, 5000, none)]

  writes = PageDisk.counts.writes
  map.record_dated([reading(2000, 2100, 388)], 7)
  expect PageDisk.counts.writes - writes <= 15
  expect WallMap.open().days()
    == [surveyed(0, 2000, none), surveyed(2000, 2100, 7), surveyed(2100, 5000, none)]
}

// The old version opens a disk only if page 0 or 1 starts with "wallmap1", and takes it for blank
// only if page 1 is all zeros.
test "a dated survey shuts the old version out for good, unless it's empty" {
  var map = open_old_disk()
  map.record_dated([], 7)
  expect do_headers_start_with("wallmap1")
  map.record_dated([reading(2000, 2100, 388)], 7)
  expect do_headers_start_with("wallmap2")
  map.record([reading(0, 5000, 460)])
  expect do_headers_start_with("wallmap2")
  expect WallMap.create() fails :not_blank
}

test "an erasure neither shuts the old version out, nor lets it back in" {
  var map = open_old_disk()
  map.erase(Stretch(100, 200))
  expect do_headers_start_with("wallmap1")
  map.record_dated([reading(2000, 2100, 388)], 7)
  map.erase(each(Stretch(2000, 2100), wallmap.everywhere))
  expect do_headers_start_with("wallmap2")

  if each(true, false) { map = WallMap.open() }
  map.record([reading(0, 10, 460)])
  expect do_headers_start_with("wallmap2")
}

fn do_headers_start_with(magic: Str) -> Bool {
  device.read_page(0, 256).starts_with(magic) and device.read_page(1, 256).starts_with(magic)
}
