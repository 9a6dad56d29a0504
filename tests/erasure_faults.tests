// An erasure is whole or absent through power cuts, a full disk and damage.

import random
import ../disk { PageDisk }
import ../simulated_disk { SimulatedDisk }
import ../tree/helpers { foot_by_foot, reading, stripes }
import ../tree/model { Model }
import ../wallmap { Day, Problem, Reading, Stretch, WallMap, everywhere }
import ./map_helpers { expect_all_as_model, record, was_saved }

test "on a full disk, an erasure that has to write changes nothing, but starting over works" {
  // With one spare page the thicknesses fit, but not the days.
  spare = each(0, 1)
  with PageDisk = SimulatedDisk(u32(4 + spare), 256) {
    var map = WallMap.create(), model = Model(100)
    map.record_dated([reading(0, 100, 460)], 1)
    model.record([reading(0, 100, 460)], 1)
    expect map.erase(Stretch(40, 50)) fails :disk_full
    expect map.free_pages() == spare and map.survey_count == 1
    expect_all_as_model(map, model, due: 1)
    expect_all_as_model(WallMap.open(), model, due: 1)

    map.erase(everywhere)
    map.record_dated([reading(0, 50, 455)], 0)
    expect WallMap.open().readings() == [reading(0, 50, 455)]
  }
}

test "an erasure can take out a damaged leaf by covering it, but can't trim it" {
  with PageDisk = SimulatedDisk(100, 256) {
    var map = WallMap.create()
    map.record(stripes(36))

    // The second leaf has the positions from 24 to 48.
    PageDisk.flip_bit(3, 100)
    expect map.erase(Stretch(30, 31)) fails :damaged(3)
    expect map.survey_count == 1
    map.erase(Stretch(24, 48))
    expect map.readings() == stripes(12) + stripes(36)[24..]
  }
}

test "so it can a damaged leaf of days" with PageDisk = SimulatedDisk(9, 256) {
  var map = WallMap.create()
  map.record_dated([reading(0, 100, 301)], 200)
  PageDisk.flip_bit(3, 100)
  expect map.erase(Stretch(40, 50)) fails :damaged(3)
  expect map.readings() == [reading(0, 100, 301)]
  map.erase(Stretch(0, 100))
  expect map.days() == [] and map.readings() == []
}
