// A thickness and its day stay together through power cuts, a full disk and damage.

import random
import ../disk { PageDisk }
import ../simulated_disk { SimulatedDisk }
import ../tree/helpers { foot_by_foot, reading, spots }
import ../tree/model { Model }
import ../wallmap { Day, Late, Problem, Reading, WallMap }
import ./map_helpers { expect_all_as_model, record, was_saved }

test "a survey whose thickness fits, but not its day, changes nothing" {
  with PageDisk = SimulatedDisk(5, 256) {
    var map = WallMap.create(), model = Model(100)
    map.record_dated([reading(0, 100, 460)], 1)
    model.record([reading(0, 100, 460)], 1)
    expect record(edit map, [reading(40, 50, 301)], each(some(2), none)) fails :disk_full
    expect map.free_pages() == 1 and map.survey_count == 1
    expect_all_as_model(map, model, due: 1)
    expect_all_as_model(WallMap.open(), model, due: 1)
  }
}

test "the queries about days fail while the disk is down" with PageDisk = SimulatedDisk(9, 256) {
  var map = WallMap.create()
  record(edit map, [reading(0, 100, 460)], each(some(1), none))
  PageDisk.cut_power_after(0)
  expect PageDisk.sync() == :failed
  expect map.days() fails :disk_failed
  expect map.overdue(wallmap.everywhere, 1) fails :disk_failed
}

test "a damaged page of either tree is reported by its number, and never changes a day" {
  var sound = SimulatedDisk(100, 256), model = Model(200), reported = 0, in_use = 0
  with PageDisk = edit sound {
    var map = WallMap.create()
    for day, survey in [foot_by_foot(200), spots(100)] {
      map.record_dated(survey, day)
      model.record(survey, day)
    }

    in_use = 100 - 2 - map.free_pages()
  }

  for page in u32(0)..100 {
    with PageDisk = copy sound {
      PageDisk.flip_bit(page, 150)
      expect_all_as_model(WallMap.open(), model, due: 1) catch :damaged(at) {
        expect at == page
        reported += 1
      }
    }
  }

  expect reported == in_use
}

test "a damaged leaf of days lets no late survey in, and is replaced by one that covers it" {
  with PageDisk = SimulatedDisk(9, 256) {
    var map = WallMap.create()
    map.record_dated([reading(0, 100, 301)], 200)
    PageDisk.flip_bit(3, 100)
    expect map.days() fails :damaged(3)
    expect map.record_dated([reading(0, 100, 460)], 150) fails :damaged(3)
    expect map.record([reading(40, 50, 460)]) fails :damaged(3)
    expect map.readings() == [reading(0, 100, 301)]

    map.record_dated([reading(0, 100, 299)], 200)
    expect map.days().size == 1 and map.readings() == [reading(0, 100, 299)]
  }
}
