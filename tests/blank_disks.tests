// Which disks a map may be created on.

import random
import ../disk { PageDisk, PageNumber, PageSize }
import ../simulated_disk { SimulatedDisk }
import ../tree/device
import ../tree/helpers { foot_by_foot, reading }
import ../wallmap { Day, Problem, Reading, WallMap, everywhere }
import ./dated_faults { record }

fn fill(pages: [PageNumber], byte: u8) {
  for page in pages {
    device.write_page(page, List.filled(PageDisk.shape().page_size, byte))
  }

  device.sync()
}

fn expect_refused(edit disk: SimulatedDisk) {
  writes = disk.counts.writes
  with PageDisk = edit disk {
    expect WallMap.open() fails :damaged(0)
    expect WallMap.create() fails :not_blank
  }

  expect disk.counts.writes == writes
}

fn disk_with_survey(survey: [Reading], page_count: u32) -> SimulatedDisk {
  var disk = SimulatedDisk(page_count)
  with PageDisk = edit disk {
    var map = WallMap.create()
    map.record(survey)
  }

  disk
}

// Returns the same bytes, as a file would show them with another page size. They're padded with
// zeros to a whole page.
fn repaged(edit disk: SimulatedDisk, page_size: PageSize) -> SimulatedDisk {
  var bytes = List<u8>()
  with PageDisk = edit disk {
    shape = PageDisk.shape()
    for page in u32(0)..shape.page_count { bytes.append(device.read_page(page, shape.page_size)) }
  }

  bytes.grow_to(bytes.size.round_up(page_size), 0)
  var shown = SimulatedDisk(u32(bytes.size / page_size), page_size)
  with PageDisk = edit shown {
    for at in 0..bytes.size / page_size {
      device.write_page(u32(at), bytes[at * page_size..(at + 1) * page_size])
    }
  }

  shown
}

test "a map whose first three pages are zeroed is refused" {
  var disk = disk_with_survey(foot_by_foot(100_000), 1000)
  with PageDisk = edit disk { fill([0, 1, 2], 0) }
  expect_refused(edit disk)
}

test "a drive with other data is refused" {
  var disk = SimulatedDisk(1000)
  with PageDisk = edit disk { fill([0, 3, 4, 256], 7) }
  expect_refused(edit disk)
}

test "a map with a damaged page 0 is refused at the wrong page size, and opens at its own" {
  var disk = disk_with_survey(foot_by_foot(100_000), 1000), shown = repaged(edit disk, 512)
  with PageDisk = edit shown { expect WallMap.open() fails :wrong_page_size(4096) }
  shown.flip_bit(0, 100)
  expect_refused(edit shown)
  with PageDisk = repaged(edit shown, 4096) {
    expect WallMap.open().readings() == foot_by_foot(100_000)
  }
}

test "so is a map of one reading, even if the whole disk is then one page" {
  var disk = disk_with_survey([reading(0, 1000, 460)], each(1000, 16))
  disk.flip_bit(0, 100)
  var shown = repaged(edit disk, each(256, 512, 1024, 2048, 4099, 8192, 16_384, 65_536))
  expect_refused(edit shown)
  with PageDisk = repaged(edit shown, 4096) {
    expect WallMap.open().readings() == [reading(0, 1000, 460)]
  }
}

test "a map without headers is refused, though its first survey was cut short" {
  var disk = SimulatedDisk(100)
  with PageDisk = edit disk {
    var map = WallMap.create()
    PageDisk.cut_power_after(1)
    expect map.record_dated([reading(0, 1000, 460)], 1) fails :disk_failed
    PageDisk.restart(0)
    map.record([reading(0, 1000, 301)])
    fill([0, 1], 0)
  }

  expect_refused(edit disk)
}

test "so it is if that survey was long, and all its writes were lost" {
  var disk = SimulatedDisk(2000)
  with PageDisk = edit disk {
    var map = WallMap.create()
    PageDisk.cut_power_after(800)
    expect map.record(foot_by_foot(200_000)) fails :disk_failed
    PageDisk.restart(0)
    fill(List.filled_by(1998, i => u32(2 + i)), 0)
    map.record([reading(0, 1000, 301)])
    fill([0, 1], 0)
  }

  expect_refused(edit disk)
}

test "no failed surveys before its first saved one make a map pass for blank" (seed: Int) {
  var rng = random.new(seed)
  page_size = [256, 4096, 4099, 65_536][rng.below(4)]
  page_count = [8, 2_400_000 / page_size][rng.below(2)]
  too_long = foot_by_foot(page_count * page_size / 20)
  var disk = SimulatedDisk(u32(page_count), page_size)
  var map = with PageDisk = edit disk { WallMap.create() }
  for _ in 0..=rng.below(3) {
    // The power fails early or late, or else the disk fills up.
    untouched = copy disk
    disk.cut_power_after([rng.below(4), page_count - rng.below(8), page_count][rng.below(3)])
    with PageDisk = edit disk {
      expect record(edit map, too_long, any_day(edit rng)) fails Problem(_)
    }

    if rng.below(2) == 0 { disk = untouched } else { disk.restart(rng.below(1 << 30)) }
    with PageDisk = edit disk {
      if rng.below(6) == 0 { map.erase(everywhere) }
      if rng.below(6) == 0 { map = WallMap.open() }
    }
  }

  with PageDisk = edit disk {
    record(edit map, foot_by_foot(1 + rng.below(30)), any_day(edit rng))
    fill([0, 1], 0)
  }

  expect_refused(edit disk)
}

fn any_day(edit rng: random.Rng) -> Day? {
  if rng.below(2) == 0 { none } else { rng.below(100) }
}
