// Which disks a map may be created on.

import ../disk { PageDisk, PageNumber }
import ../simulated_disk { SimulatedDisk }
import ../tree/device
import ../tree/helpers { foot_by_foot, reading }
import ../wallmap { WallMap }

fn fill(pages: [PageNumber], byte: u8) {
  for page in pages {
    device.write_page(page, List.filled(PageDisk.shape().page_size, byte))
  }

  device.sync()
}

fn expect_refused(edit disk: SimulatedDisk) {
  writes = disk.counts.writes
  with PageDisk = edit disk {
    expect WallMap.open() fails :damaged(0)
    expect WallMap.create() fails :not_blank
  }

  expect disk.counts.writes == writes
}

test "a map without headers is refused, though its first survey was cut short" {
  var disk = SimulatedDisk(100)
  with PageDisk = edit disk {
    var map = WallMap.create()
    PageDisk.cut_power_after(1)
    expect map.record_dated([reading(0, 1000, 460)], 1) fails :disk_failed
    PageDisk.restart(0)
    map.record([reading(0, 1000, 301)])
    fill([0, 1], 0)
  }

  expect_refused(edit disk)
}

test "so it is if that survey was long, and all its writes were lost" {
  var disk = SimulatedDisk(2000)
  with PageDisk = edit disk {
    var map = WallMap.create()
    PageDisk.cut_power_after(800)
    expect map.record(foot_by_foot(200_000)) fails :disk_failed
    PageDisk.restart(0)
    fill(List.filled_by(1998, i => u32(2 + i)), 0)
    map.record([reading(0, 1000, 301)])
    fill([0, 1], 0)
  }

  expect_refused(edit disk)
}
