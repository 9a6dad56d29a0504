// Power cuts, failed calls and damaged pages.

import random
import ../disk { PageDisk, PageNumber }
import ../simulated_disk { SimulatedDisk }
import ../tree/device
import ../tree/helpers { reading, stripes }
import ../tree/model { Model }
import ../wallmap { Problem, Reading, WallMap }
import ./map_helpers {
  attempt, expect_all_as_model, expect_as_model, expect_whole, surveyed_disk, was_saved,
}

test "a survey in doubt stops the map, and what reopening shows stays true" {
  var (disk, model) = surveyed_disk()
  survey = [reading(33, 777, 1)]
  with PageDisk = edit disk {
    var map = WallMap.open()

    // The commit's second sync fails, with the new header in the disk's cache.
    with PageDisk = FailingSync { syncs_left: 1 } { expect map.record(survey) fails :in_doubt }
    expect map.thinnest() fails :must_reopen
    expect map.record(survey) fails :must_reopen
    expect WallMap.open().survey_count == 3
  }

  disk.restart(each(0..10))
  with PageDisk = edit disk {
    expect_whole(WallMap.open(), :survey(survey, none), none, 2, edit model)
  }
}

type FailingSync { syncs_left: Size }

FailingSync is PageDisk {
  forward shape, read, write

  fn sync(edit self) -> PageDisk.sync {
    if @syncs_left == 0 { return :failed }
    @syncs_left -= 1
    PageDisk.sync()
  }
}

test "a map carries on after a read, a write or a sync fails" {
  var (disk, model) = surveyed_disk()
  (lost, saved) = ([reading(33, 777, 1)], [reading(500, 503, 2)])
  with PageDisk = edit disk {
    var map = WallMap.open()
    free_pages = map.free_pages()
    match each("read", "write", "sync") {
      "read" => PageDisk.read.answer_next(each(:failed, :canceled))
      "write" => PageDisk.write.answer_next(each(:failed, :canceled))
      else => PageDisk.sync.answer_next(each(:failed, :canceled))
    }

    expect map.record(lost) fails :disk_failed
    expect map.free_pages() == free_pages and map.detached_subtrees() == 0
    expect_whole(map, :survey(lost, none), :disk_failed, 2, edit model)

    map.record(saved)
    expect_whole(WallMap.open(), :survey(saved, none), none, 2, edit model)
  }
}

test "a damaged page is reported by its number, and never changes an answer" {
  var reported = 0, in_use = 0
  (sound, model) = surveyed_disk()
  expected = model.readings(model.whole())
  bit = each(0, 150, 2047)
  for page in u32(0)..60 {
    var disk = copy sound
    disk.flip_bit(page, bit)
    with PageDisk = edit disk {
      {
        map = WallMap.open()
        in_use = 400 - 2 - map.free_pages()
        found = map.readings()
        expect found == expected
      } catch :damaged(at) {
        expect at == page
        reported += 1
      }
    }
  }

  expect reported == in_use
}

test "a survey can replace a damaged leaf by covering it, but can't build on it" {
  var disk = SimulatedDisk(100, 256)
  with PageDisk = edit disk {
    var map = WallMap.create()
    map.record(stripes(36))

    // The second leaf has the positions from 24 to 48.
    PageDisk.flip_bit(3, 100)
    expect map.record([reading(30, 31, 1)]) fails :damaged(3)
    map.record([reading(20, 50, 1)])
    expect map.readings() == stripes(10) + [reading(20, 50, 1)] + stripes(36)[25..]
  }
}

test "a saved survey outlives a power cut and then damage to a copy of the header" {
  var (disk, model) = surveyed_disk()
  survey = [reading(301, 303, 1)]
  expect attempt(:survey(survey, none), edit disk) is none
  disk.restart(each(0..20))
  disk.flip_bit(each(0, 1), 100)
  with PageDisk = edit disk {
    expect_whole(WallMap.open(), :survey(survey, none), none, 2, edit model)
  }
}

test "a survey that reopening has shown outlives them too" {
  var (disk, model) = surveyed_disk()
  survey = [reading(301, 303, 1)]
  with PageDisk = edit disk {
    var map = WallMap.open()
    with PageDisk = FailingSync { syncs_left: 1 } { expect map.record(survey) fails :in_doubt }
    expect WallMap.open().survey_count == 3
  }

  disk.restart(each(0..20))
  disk.flip_bit(each(0, 1), 100)
  with PageDisk = edit disk {
    expect_whole(WallMap.open(), :survey(survey, none), none, 2, edit model)
  }
}

test "damage to the header of an open map costs only a reopening" {
  var (disk, model) = surveyed_disk()
  survey = [reading(301, 303, 1)]
  with PageDisk = edit disk {
    var map = WallMap.open()
    for page in u32(0)..2 {
      PageDisk.flip_bit(page, 100)
      expect_all_as_model(map, model)
      expect map.record(survey) fails :must_reopen
      map = WallMap.open()
      map.record(survey)
      model.record(survey)
    }

    // There are two good copies again.
    PageDisk.flip_bit(0, 100)
    expect_whole(WallMap.open(), :survey(survey, none), none, 3, edit model)
  }
}

test "a map outlives damage to its mirror while it's open, and then a power cut" {
  var (disk, model) = surveyed_disk()
  survey = [reading(301, 303, 1)]
  with PageDisk = edit disk {
    var map = WallMap.open(), problem: Problem? = none
    PageDisk.flip_bit(1, 100)
    PageDisk.cut_power_after(each(0..12))
    map.record(survey) catch Problem(found) { problem = found }
    PageDisk.restart(each(0..10))
    expect_whole(WallMap.open(), :survey(survey, none), problem, 2, edit model)
  }
}

test "a saved survey outlives a page 0 that has gone back to an older header" {
  var (disk, model) = surveyed_disk()
  survey = [reading(301, 303, 1)]
  older = with PageDisk = edit disk { device.read_page(0, 256) }
  expect attempt(:survey(survey, none), edit disk) is none
  with PageDisk = edit disk {
    device.write_page(0, older)
    expect_whole(WallMap.open(), :survey(survey, none), none, 2, edit model)
  }
}

type Fate = sound | flipped | zeroed | garbled | misplaced

fn spoil(page: PageNumber, fate: Fate) {
  var bytes = device.read_page(page, 256), rng = random.new(page)
  match fate {
    :sound => {}
    :flipped => bytes[12] ^= 1
    :zeroed => bytes.fill(0)
    :garbled => bytes = rng.bytes(256)
    :misplaced => bytes = device.read_page(2, 256)
  }

  device.write_page(page, bytes)
}

test "however its headers are spoiled, a map with a survey is opened or reported" (seed: Int) {
  var rng = random.new(seed), model = Model(800), sound = SimulatedDisk(400, 256)
  with PageDisk = edit sound {
    var map = WallMap.create()
    for _ in 0..=rng.below(4) {
      survey = model.any_survey(edit rng)
      map.record(survey)
      model.record(survey)
    }
  }

  for primary in Fate.all {
    for mirror in Fate.all {
      with PageDisk = copy sound {
        spoil(0, primary)
        spoil(1, mirror)
        expect WallMap.create() fails :not_blank
        if primary == :sound or mirror == :sound {
          expect_all_as_model(WallMap.open(), model)
        } else {
          expect WallMap.open() fails :damaged(0)
        }
      }
    }
  }
}

// Opens the map and checks it as `expect_whole` does, unless damage is reported. Returns the page
// that was reported.
fn expect_whole_or_damage(
  survey: [Reading],
  problem: Problem?,
  count_before: u64,
  edit model: Model,
  edit disk: SimulatedDisk,
) -> PageNumber? {
  with PageDisk = edit disk {
    {
      expect_whole(WallMap.open(), :survey(survey, none), problem, count_before, edit model)
      none
    } catch :damaged(page) {
      page
    }
  }
}

test "a power cut at any step, and then damage to any page, never changes an answer" {
  survey: List<Reading> = each([reading(301, 303, 1)], [reading(33, 777, 1)])
  cut = each(0..18)
  var (cut_disk, first_model) = surveyed_disk()
  cut_disk.cut_power_after(cut)
  problem = attempt(:survey(survey, none), edit cut_disk)
  expect cut < 17 or problem is none

  for page in u32(0)..60 {
    // What the cut does to a copy of the header matters most when the other is the damaged one.
    for seed in 0..if page < 2 { 20 } else { 1 } {
      var disk = copy cut_disk, model = copy first_model
      disk.restart(100 * cut + seed + page)
      disk.flip_bit(page, 100)
      reported = expect_whole_or_damage(survey, problem, 2, edit model, edit disk)
      if page >= 2 {
        expect reported is none or reported == page
      } else {
        // Both copies are lost only if the power failed while the other was being written.
        expect reported is none or (reported == 0 and problem == :in_doubt)
      }
    }
  }
}

test "a map is right or reports damage, through power cuts and damage in any order" (seed: Int) {
  var rng = random.new(seed), count: u64 = 2, damaged = Set<PageNumber>()
  var (disk, model) = surveyed_disk()
  for _ in 0..12 {
    // Half of the damage is to the header, and the survey meets it unmended.
    page = u32(rng.below(if rng.below(2) == 0 { 2 } else { 120 }))
    disk.flip_bit(page, rng.below(8 * 70))
    damaged.add(page)

    survey = model.any_survey(edit rng)
    disk.cut_power_after(rng.below(30))
    problem = attempt(:survey(survey, none), edit disk)
    disk.restart(rng.below(1 << 30))
    with PageDisk = edit disk {
      // The header was mended before the commit began, so only a branch can stop this.
      map = WallMap.open() catch :damaged(at) {
        expect at >= 2 and damaged.has(at)
        return
      }

      if was_saved(map, problem, count) { model.record(survey) }
      count = map.survey_count

      for _ in 0..10 {
        expect_as_model(map, model, model.any_window(edit rng), due: 0) catch :damaged(at) {
          expect at >= 2 and damaged.has(at)
        }
      }
    }
  }
}
