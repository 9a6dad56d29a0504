// Either copy of the header stands in for the other.

import random
import ../disk { PageDisk, PageNumber }
import ../simulated_disk { SimulatedDisk }
import ../tree/device
import ../tree/helpers { reading }
import ../tree/model { Model, Step }
import ../wallmap { Problem, WallMap }
import ./map_helpers {
  FailingSync, attempt, expect_all_as_model, expect_whole, surveyed_disk, take_step,
}

const dig: Step = :survey([reading(301, 303, 1)], none)

test "a saved survey outlives a power cut and then damage to a copy of the header" {
  var (disk, model) = surveyed_disk()
  expect attempt(dig, edit disk) is none
  disk.restart(each(0..20))
  disk.flip_bit(each(0, 1), 100)
  with PageDisk = edit disk { expect_whole(WallMap.open(), dig, none, 2, edit model) }
}

test "a survey in doubt that reopening has shown outlives a power cut and damage to a header" {
  var (disk, model) = surveyed_disk()
  with PageDisk = edit disk {
    var map = WallMap.open()
    with PageDisk = FailingSync { syncs_left: 1 } {
      expect take_step(edit map, dig) fails :in_doubt
    }

    expect WallMap.open().survey_count == 3
  }

  disk.restart(each(0..20))
  disk.flip_bit(each(0, 1), 100)
  with PageDisk = edit disk { expect_whole(WallMap.open(), dig, none, 2, edit model) }
}

test "damage to the header of an open map costs only a reopening" {
  var (disk, model) = surveyed_disk()
  with PageDisk = edit disk {
    var map = WallMap.open()
    for page in u32(0)..2 {
      PageDisk.flip_bit(page, 100)
      expect_all_as_model(map, model)
      expect take_step(edit map, dig) fails :must_reopen
      map = WallMap.open()
      take_step(edit map, dig)
      model.apply(dig)
    }

    // There are two good copies again.
    PageDisk.flip_bit(0, 100)
    expect_whole(WallMap.open(), dig, none, 3, edit model)
  }
}

test "a map outlives damage to its mirror while it's open, and then a power cut" {
  var (disk, model) = surveyed_disk()
  with PageDisk = edit disk {
    var map = WallMap.open(), problem: Problem? = none
    PageDisk.flip_bit(1, 100)
    PageDisk.cut_power_after(each(0..12))
    take_step(edit map, dig) catch Problem(found) { problem = found }
    PageDisk.restart(each(0..10))
    expect_whole(WallMap.open(), dig, problem, 2, edit model)
  }
}

test "a saved survey outlives a page 0 that has gone back to an older header" {
  var (disk, model) = surveyed_disk()
  older = with PageDisk = edit disk { device.read_page(0, 256) }
  expect attempt(dig, edit disk) is none
  with PageDisk = edit disk {
    device.write_page(0, older)
    expect_whole(WallMap.open(), dig, none, 2, edit model)
  }
}

type Fate = sound | flipped | zeroed | garbled | misplaced

fn spoil(page: PageNumber, fate: Fate) {
  var bytes = device.read_page(page, 256), rng = random.new(page)
  match fate {
    :sound => {}
    :flipped => bytes[12] ^= 1
    :zeroed => bytes.fill(0)
    :garbled => bytes = rng.bytes(256)
    :misplaced => bytes = device.read_page(2, 256)
  }

  device.write_page(page, bytes)
}

test "however its headers are spoiled, a map with a survey is opened or reported" (seed: Int) {
  var rng = random.new(seed), model = Model(800), sound = SimulatedDisk(400, 256)
  with PageDisk = edit sound {
    var map = WallMap.create()
    for _ in 0..=rng.below(4) {
      survey = model.any_survey(edit rng)
      map.record(survey)
      model.record(survey)
    }
  }

  for primary in Fate.all {
    for mirror in Fate.all {
      with PageDisk = copy sound {
        spoil(0, primary)
        spoil(1, mirror)
        expect WallMap.create() fails :not_blank
        if primary == :sound or mirror == :sound {
          expect_all_as_model(WallMap.open(), model)
        } else {
          expect WallMap.open() fails :damaged(0)
        }
      }
    }
  }
}
