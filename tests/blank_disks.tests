// Which disks a map may be created on.

import random
import ../disk { PageDisk, PageNumber, PageSize }
import ../simulated_disk { SimulatedDisk }
import ../tree/device
import ../tree/helpers { BadPage, foot_by_foot, reading }
import ../wallmap { Day, Problem, Reading, WallMap, everywhere }
import ./map_helpers { failure_of, record, surveyed_disk }

fn fill(pages: [PageNumber], byte: u8) {
  for page in pages {
    device.write_page(page, List.filled(PageDisk.shape().page_size, byte))
  }

  device.sync()
}

fn expect_refused(edit disk: SimulatedDisk) {
  writes = disk.counts.writes
  with PageDisk = edit disk {
    expect WallMap.open() fails :damaged(0)
    expect WallMap.create() fails :not_blank
  }

  expect disk.counts.writes == writes
}

fn expect_blank(edit disk: SimulatedDisk) {
  with PageDisk = edit disk {
    expect WallMap.open() fails :no_map
    _ = WallMap.create()
    expect WallMap.open().survey_count == 0
  }
}

fn disk_with_survey(survey: [Reading], page_count: u32) -> SimulatedDisk {
  var disk = SimulatedDisk(page_count)
  with PageDisk = edit disk {
    var map = WallMap.create()
    map.record(survey)
  }

  disk
}

// Returns the same bytes, as a file would show them with another page size. They're padded with
// zeros to a whole page.
fn repaged(edit disk: SimulatedDisk, page_size: PageSize) -> SimulatedDisk {
  var bytes = List<u8>()
  with PageDisk = edit disk {
    shape = PageDisk.shape()
    for page in u32(0)..shape.page_count { bytes.append(device.read_page(page, shape.page_size)) }
  }

  bytes.grow_to(bytes.size.round_up(page_size), 0)
  var shown = SimulatedDisk(u32(bytes.size / page_size), page_size)
  with PageDisk = edit shown {
    for at in 0..bytes.size / page_size {
      device.write_page(u32(at), bytes[at * page_size..(at + 1) * page_size])
    }
  }

  shown
}

test "a disk needs room for the header" with PageDisk = SimulatedDisk(1, 256) {
  expect WallMap.create() fails :disk_full
  expect WallMap.open() fails :no_map
}

test "a disk with no pages has no map, and no room for one" with PageDisk = SimulatedDisk(0) {
  expect failure_of(() => WallMap.open()) == "no map has been created on this disk"
  expect failure_of(() => WallMap.create()) == "the disk has too few free pages"
}

test "a map whose headers have been wiped isn't taken for a blank disk" {
  var (disk, _) = surveyed_disk()
  with PageDisk = edit disk { fill([0, 1], 0) }
  expect_refused(edit disk)
}

test "a map whose first three pages are zeroed is refused" {
  var disk = disk_with_survey(foot_by_foot(100_000), 1000)
  with PageDisk = edit disk { fill([0, 1, 2], 0) }
  expect_refused(edit disk)
}

test "a drive with other data is refused" {
  var disk = SimulatedDisk(1000)
  with PageDisk = edit disk { fill([0, 3, 4, 256], 7) }
  expect_refused(edit disk)
}

test "a map with a damaged page 0 is refused at the wrong page size, and opens at its own" {
  var disk = disk_with_survey(foot_by_foot(100_000), 1000), shown = repaged(edit disk, 512)
  with PageDisk = edit shown { expect WallMap.open() fails :wrong_page_size(4096) }
  shown.flip_bit(0, 100)
  expect_refused(edit shown)
  with PageDisk = repaged(edit shown, 4096) {
    expect WallMap.open().readings() == foot_by_foot(100_000)
  }
}

test "a one-reading map with a damaged page 0 is refused at any wrong page size, even as one page" {
  var disk = disk_with_survey([reading(0, 1000, 460)], each(1000, 16))
  disk.flip_bit(0, 100)
  var shown = repaged(edit disk, each(256, 512, 1024, 2048, 4099, 8192, 16_384, 65_536))
  expect_refused(edit shown)
  with PageDisk = repaged(edit shown, 4096) {
    expect WallMap.open().readings() == [reading(0, 1000, 460)]
  }
}

test "the last page that has to be zeros is the last that starts in the first 2,097,152 bytes" {
  (page_size, last_page) = each((4096, 511), (4099, 511), (256, 8191), (65_536, 31))
  page = each(0, last_page, last_page + 1)
  var disk = SimulatedDisk(10_000, page_size), bytes = List.filled(page_size, u8(0))
  bytes[page_size - 1] = 7
  with PageDisk = edit disk { device.write_page(u32(page), bytes) }
  if page == last_page { expect_refused(edit disk) } else { expect_blank(edit disk) }
}

test "creating reads few pages of the largest disk" with PageDisk = SimulatedDisk(4_294_967_295) {
  _ = WallMap.create()
  expect PageDisk.counts.reads <= 520
}

test "a stray bit is refused wherever the rule looks, and nowhere else" (
  seed: Int,
  page_size: PageSize,
) {
  var rng = random.new(seed)
  edge = 2_097_152 / page_size
  page = [rng.below(4), rng.below(2 * edge), edge - 1 + rng.below(3)][rng.below(3)]
  var disk = SimulatedDisk(u32(max(2, page + 1 + rng.below(3))), page_size)
  disk.flip_bit(u32(page), rng.below(8 * page_size))
  if 0 < page * page_size < 2_097_152 { expect_refused(edit disk) } else { expect_blank(edit disk) }
}

test "page 0 of a blank disk may hold anything but an intact header" (
  seed: Int,
  page_size: PageSize,
  day: Day?,
) {
  header = header_of_one_reading(day, 4096)
  var rng = random.new(seed), disk = SimulatedDisk(4, page_size), bytes = rng.bytes(page_size)
  room = page_size - header.size
  at = [1, 1 + rng.below(room), room][rng.below(3)]
  bytes[at..at + header.size].copy_from(header)
  if at >= 8 { bytes[..8].copy_from("wallmap1") }
  with PageDisk = edit disk { device.write_page(0, bytes) }
  expect_refused(edit disk)

  disk.flip_bit(0, 8 * at + rng.below(8 * header.size))
  expect_blank(edit disk)
}

test "a page that can't be read doesn't count as zeros" with PageDisk = SimulatedDisk(1000) {
  page = u32(each(1, 2, 3, 511))
  with PageDisk = BadPage { page } {
    // The mirror might be intact, and a copy of the header that can't be read always stops `open`.
    problem: Problem = if page == 1 { :disk_failed } else { :damaged(0) }
    expect WallMap.open() fails problem
    expect WallMap.create() fails :not_blank
  }

  expect PageDisk.counts.writes == 0
  with PageDisk = BadPage { page: 512 } { expect WallMap.create().survey_count == 0 }
}

test "a disk isn't judged if page 0 can't be read, or a read is interrupted" {
  bad_page = each(
    BadPage { page: 0 },
    BadPage { page: 300, outcome: :canceled },
    BadPage { page: 300, outcome: :timed_out },
  )

  with PageDisk = SimulatedDisk(1000) {
    with PageDisk = bad_page {
      expect WallMap.open() fails :disk_failed
      expect WallMap.create() fails :disk_failed
    }

    expect PageDisk.counts.writes == 0
  }
}

test "a power cut while a map is created leaves an empty map or a blank disk" {
  var disk = SimulatedDisk(4, each(256, 4096, 65_536))
  disk.cut_power_after(each(0..5))
  was_created = with PageDisk = edit disk {
    (WallMap.create().survey_count == 0) catch _ { false }
  }

  disk.restart(each(0..20))
  with PageDisk = edit disk {
    map = WallMap.open() catch :no_map {
      expect not was_created
      WallMap.create()
    }

    expect map.readings() == [] and map.survey_count == 0
  }
}

// Cuts the power at each step of creating a map on a blank disk with these bytes on page 0.
fn expect_cuts_leave_empty_or_blank(first_page: [u8], seeds: [Int]) {
  var disk = SimulatedDisk(3, 256)
  with PageDisk = edit disk {
    device.write_page(0, first_page)
    device.sync()
  }

  for cut in 0..7 {
    for seed in seeds {
      with PageDisk = copy disk {
        PageDisk.cut_power_after(cut)
        _ = WallMap.create() catch problem { expect problem is :disk_failed | :in_doubt }
        PageDisk.restart(seed)
        map = WallMap.open() catch :no_map { WallMap.create() }
        expect map.survey_count == 0 and map.readings() == []
      }
    }
  }
}

fn header_of_one_reading(day: Day?, page_size: PageSize) -> List<u8> {
  with PageDisk = SimulatedDisk(4, page_size) {
    var map = WallMap.create()
    record(edit map, [reading(0, 1000, 460)], day)
    copy device.read_page(0, page_size)[..if day is none { 70 } else { 120 }]
  }
}

test "a power cut while a map is created doesn't bring back a header whose magic was wiped" {
  var bytes = header_of_one_reading(none, 256)
  bytes[..8].fill(0)
  bytes.grow_to(256, 0)
  expect_cuts_leave_empty_or_blank(bytes, List.filled_by(400, seed => seed))
}

test "a power cut while a map is created brings back no spoiled header, of any page size" (
  seed: Int,
  page_size: PageSize,
  day: Day?,
) {
  var rng = random.new(seed), bytes = header_of_one_reading(day, page_size)
  at = rng.below([20, bytes.size][rng.below(2)])
  bytes[at] ^= u8(1 + rng.below(255))
  bytes.grow_to(256, 0)
  expect_cuts_leave_empty_or_blank(bytes, List.filled_by(40, _ => rng.below(1 << 30)))
}

test "a map without headers is refused, though its first survey was cut short" {
  var disk = SimulatedDisk(100)
  with PageDisk = edit disk {
    var map = WallMap.create()
    PageDisk.cut_power_after(1)
    expect map.record_dated([reading(0, 1000, 460)], 1) fails :disk_failed
    PageDisk.restart(0)
    map.record([reading(0, 1000, 301)])
    fill([0, 1], 0)
  }

  expect_refused(edit disk)
}

test "a map without headers is refused, though a long first survey lost all its writes" {
  var disk = SimulatedDisk(2000)
  with PageDisk = edit disk {
    var map = WallMap.create()
    PageDisk.cut_power_after(800)
    expect map.record(foot_by_foot(200_000)) fails :disk_failed
    PageDisk.restart(0)
    fill(List.filled_by(1998, i => u32(2 + i)), 0)
    map.record([reading(0, 1000, 301)])
    fill([0, 1], 0)
  }

  expect_refused(edit disk)
}

test "no failed surveys before its first saved one make a map pass for blank" (seed: Int) {
  var rng = random.new(seed)
  page_size = [256, 4096, 4099, 65_536][rng.below(4)]
  page_count = [8, 2_400_000 / page_size][rng.below(2)]
  too_long = foot_by_foot(page_count * page_size / 20)
  var disk = SimulatedDisk(u32(page_count), page_size)
  var map = with PageDisk = edit disk { WallMap.create() }
  for _ in 0..=rng.below(3) {
    // The power fails early or late, or else the disk fills up.
    untouched = copy disk
    disk.cut_power_after([rng.below(4), page_count - rng.below(8), page_count][rng.below(3)])
    with PageDisk = edit disk {
      expect record(edit map, too_long, any_day(edit rng)) fails Problem(_)
    }

    if rng.below(2) == 0 { disk = untouched } else { disk.restart(rng.below(1 << 30)) }
    with PageDisk = edit disk {
      if rng.below(6) == 0 { map.erase(everywhere) }
      if rng.below(6) == 0 { map = WallMap.open() }
    }
  }

  with PageDisk = edit disk {
    record(edit map, foot_by_foot(1 + rng.below(30)), any_day(edit rng))
    fill([0, 1], 0)
  }

  expect_refused(edit disk)
}

fn any_day(edit rng: random.Rng) -> Day? {
  if rng.below(2) == 0 { none } else { rng.below(100) }
}
