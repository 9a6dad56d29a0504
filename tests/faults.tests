// Power cuts, failed calls and damaged pages.

import random
import ../disk { PageDisk, PageNumber }
import ../simulated_disk { SimulatedDisk }
import ../tree/device
import ../tree/helpers { reading, stripes }
import ../tree/model { Model }
import ../wallmap { Problem, Reading, WallMap }
import ./map_helpers { expect_all_as_model, expect_as_model, was_saved }

const length = 800

// A map of four levels, on a disk where a commit has to use pages that the last one gave up.
fn surveyed_disk(edit model: Model) -> SimulatedDisk {
  var disk = SimulatedDisk(400, 256)
  with PageDisk = edit disk {
    var map = WallMap.create()
    for survey in [stripes(length / 2), [reading(101, 141, 9)]] {
      map.record(survey)
      model.record(survey)
    }
  }

  disk
}

// Opens the map and records a survey. Returns the failure, if there is one.
fn attempt(survey: [Reading], edit disk: SimulatedDisk) -> Problem? {
  with PageDisk = edit disk {
    {
      var map = WallMap.open()
      map.record(survey)
      none
    } catch Problem(problem) {
      problem
    }
  }
}

// Checks that a survey is all there or not there at all, in line with what `record` reported, and
// brings the model up to date.
fn expect_whole(
  map: WallMap,
  survey: [Reading],
  problem: Problem?,
  count_before: u64,
  edit model: Model,
) {
  if was_saved(map, problem, count_before) { model.record(survey) }
  expect_all_as_model(map, model)
}

test "a power cut at any step leaves a survey whole or absent" {
  survey: List<Reading> = each([reading(301, 303, 1)], [reading(33, 777, 1)], stripes(90))
  var first_model = Model(length), outcomes = Set<(Problem?, u64)>()
  first_disk = surveyed_disk(edit first_model)
  for cut in 0..22 {
    for seed in 0..10 {
      var disk = copy first_disk, model = copy first_model
      disk.cut_power_after(cut)
      problem = attempt(survey, edit disk)
      disk.restart(100 * cut + seed)
      with PageDisk = edit disk {
        map = WallMap.open()
        expect_whole(map, survey, problem, 2, edit model)
        outcomes.add((problem, map.survey_count))
      }
    }
  }

  // The cuts reached every way that a commit can end.
  expect outcomes
    == Set.of<(Problem?, u64)>([(:disk_failed, 2), (:in_doubt, 2), (:in_doubt, 3), (none, 3)])
}

test "a map survives one power cut after another, even while it recovers" (seed: Int) {
  var rng = random.new(seed), model = Model(length), count: u64 = 2
  var disk = surveyed_disk(edit model)
  for _ in 0..12 {
    survey = model.any_survey(edit rng)
    disk.cut_power_after(rng.below(16))
    problem = attempt(survey, edit disk)
    if problem is not none or rng.below(2) == 0 { disk.restart(rng.below(1 << 30)) }

    // A copy is checked, so that the next round has to do the recovery again.
    var spare = copy disk
    spare.restart(rng.below(1 << 30))
    with PageDisk = edit spare {
      map = WallMap.open()
      expect_whole(map, survey, problem, count, edit model)
      count = map.survey_count
    }
  }
}

test "a power cut while a map is created leaves an empty map or a blank disk" {
  var disk = SimulatedDisk(4, each(256, 4096, 65_536))
  disk.cut_power_after(each(0..5))
  was_created = with PageDisk = edit disk {
    (WallMap.create().survey_count == 0) catch _ { false }
  }

  disk.restart(each(0..20))
  with PageDisk = edit disk {
    map = WallMap.open() catch :no_map {
      expect not was_created
      WallMap.create()
    }

    expect map.readings() == [] and map.survey_count == 0
  }
}

test "a survey in doubt stops the map, and what reopening shows stays true" {
  var model = Model(length), disk = surveyed_disk(edit model)
  survey = [reading(33, 777, 1)]
  with PageDisk = edit disk {
    var map = WallMap.open()

    // The commit's second sync fails, with the new header in the disk's cache.
    with PageDisk = FailingSync { syncs_left: 1 } { expect map.record(survey) fails :in_doubt }
    expect map.thinnest() fails :must_reopen
    expect map.record(survey) fails :must_reopen
    expect WallMap.open().survey_count == 3
  }

  disk.restart(each(0..10))
  with PageDisk = edit disk { expect_whole(WallMap.open(), survey, none, 2, edit model) }
}

type FailingSync { syncs_left: Size }

FailingSync is PageDisk {
  forward shape, read, write

  fn sync(edit self) -> PageDisk.sync {
    if @syncs_left == 0 { return :failed }
    @syncs_left -= 1
    PageDisk.sync()
  }
}

test "a map carries on after a read, a write or a sync fails" {
  var model = Model(length), disk = surveyed_disk(edit model)
  (lost, saved) = ([reading(33, 777, 1)], [reading(500, 503, 2)])
  with PageDisk = edit disk {
    var map = WallMap.open()
    free_pages = map.free_pages()
    match each("read", "write", "sync") {
      "read" => PageDisk.read.answer_next(each(:failed, :canceled))
      "write" => PageDisk.write.answer_next(each(:failed, :canceled))
      else => PageDisk.sync.answer_next(each(:failed, :canceled))
    }

    expect map.record(lost) fails :disk_failed
    expect map.free_pages() == free_pages and map.detached_subtrees() == 0
    expect_whole(map, lost, :disk_failed, 2, edit model)

    map.record(saved)
    expect_whole(WallMap.open(), saved, none, 2, edit model)
  }
}

test "a map that's kept open is right through outages and a full disk" (seed: Int) {
  var rng = random.new(seed), model = Model(length)
  with PageDisk = SimulatedDisk(u32(4 + rng.below(40)), 256) {
    var map = WallMap.create()
    for _ in 0..40 {
      survey = model.any_survey(edit rng)
      count = map.survey_count
      if rng.below(8) == 0 { PageDisk.flip_bit(u32(rng.below(2)), rng.below(8 * 70)) }
      PageDisk.cut_power_after(rng.below(30))
      var problem: Problem? = none
      map.record(survey) catch Problem(found) { problem = found }
      PageDisk.restart(rng.below(1 << 30))
      if problem == :in_doubt or problem == :must_reopen { map = WallMap.open() }
      expect_whole(map, survey, problem, count, edit model)
      _ = map.free_detached(rng.below(3))
    }

    _ = map.free_detached(100)
    expect map.free_pages() == WallMap.open().free_pages()
  }
}

test "a damaged page is reported by its number, and never changes an answer" {
  var model = Model(length), reported = 0, in_use = 0
  sound = surveyed_disk(edit model)
  expected = model.readings(model.whole())
  bit = each(0, 150, 2047)
  for page in u32(0)..60 {
    var disk = copy sound
    disk.flip_bit(page, bit)
    with PageDisk = edit disk {
      {
        map = WallMap.open()
        in_use = 400 - 2 - map.free_pages()
        found = map.readings()
        expect found == expected
      } catch :damaged(at) {
        expect at == page
        reported += 1
      }
    }
  }

  expect reported == in_use
}

test "a survey can replace a damaged leaf by covering it, but can't build on it" {
  var disk = SimulatedDisk(100, 256)
  with PageDisk = edit disk {
    var map = WallMap.create()
    map.record(stripes(36))

    // The second leaf has the positions from 24 to 48.
    PageDisk.flip_bit(3, 100)
    expect map.record([reading(30, 31, 1)]) fails :damaged(3)
    map.record([reading(20, 50, 1)])
    expect map.readings() == stripes(10) + [reading(20, 50, 1)] + stripes(36)[25..]
  }
}

test "a saved survey outlives a power cut and then damage to a copy of the header" {
  var model = Model(length), disk = surveyed_disk(edit model)
  survey = [reading(301, 303, 1)]
  expect attempt(survey, edit disk) is none
  disk.restart(each(0..20))
  disk.flip_bit(each(0, 1), 100)
  with PageDisk = edit disk { expect_whole(WallMap.open(), survey, none, 2, edit model) }
}

test "a survey that reopening has shown outlives them too" {
  var model = Model(length), disk = surveyed_disk(edit model)
  survey = [reading(301, 303, 1)]
  with PageDisk = edit disk {
    var map = WallMap.open()
    with PageDisk = FailingSync { syncs_left: 1 } { expect map.record(survey) fails :in_doubt }
    expect WallMap.open().survey_count == 3
  }

  disk.restart(each(0..20))
  disk.flip_bit(each(0, 1), 100)
  with PageDisk = edit disk { expect_whole(WallMap.open(), survey, none, 2, edit model) }
}

test "damage to the header of an open map costs only a reopening" {
  var model = Model(length), disk = surveyed_disk(edit model)
  survey = [reading(301, 303, 1)]
  with PageDisk = edit disk {
    var map = WallMap.open()
    for page in u32(0)..2 {
      PageDisk.flip_bit(page, 100)
      expect_all_as_model(map, model)
      expect map.record(survey) fails :must_reopen
      map = WallMap.open()
      map.record(survey)
      model.record(survey)
    }

    // There are two good copies again.
    PageDisk.flip_bit(0, 100)
    expect_whole(WallMap.open(), survey, none, 3, edit model)
  }
}

test "a map outlives damage to its mirror while it's open, and then a power cut" {
  var model = Model(length), disk = surveyed_disk(edit model)
  survey = [reading(301, 303, 1)]
  with PageDisk = edit disk {
    var map = WallMap.open(), problem: Problem? = none
    PageDisk.flip_bit(1, 100)
    PageDisk.cut_power_after(each(0..12))
    map.record(survey) catch Problem(found) { problem = found }
    PageDisk.restart(each(0..10))
    expect_whole(WallMap.open(), survey, problem, 2, edit model)
  }
}

test "a saved survey outlives a page 0 that has gone back to an older header" {
  var model = Model(length), disk = surveyed_disk(edit model)
  survey = [reading(301, 303, 1)]
  older = with PageDisk = edit disk { device.read_page(0, 256) }
  expect attempt(survey, edit disk) is none
  with PageDisk = edit disk {
    device.write_page(0, older)
    expect_whole(WallMap.open(), survey, none, 2, edit model)
  }
}

test "a map whose headers have been wiped isn't taken for a blank disk" {
  var model = Model(length), disk = surveyed_disk(edit model)
  with PageDisk = edit disk {
    for page in u32(0)..2 { device.write_page(page, [u8(0); 256]) }
    expect WallMap.open() fails :damaged(0)
    expect WallMap.create() fails :not_blank
  }
}

type Fate = sound | flipped | zeroed | garbled | misplaced

fn spoil(page: PageNumber, fate: Fate) {
  var bytes = device.read_page(page, 256), rng = random.new(page)
  match fate {
    :sound => {}
    :flipped => bytes[12] ^= 1
    :zeroed => bytes.fill(0)
    :garbled => bytes = rng.bytes(256)
    :misplaced => bytes = device.read_page(2, 256)
  }

  device.write_page(page, bytes)
}

test "however its headers are spoiled, a map with a survey is opened or reported" (seed: Int) {
  var rng = random.new(seed), model = Model(length), sound = SimulatedDisk(400, 256)
  with PageDisk = edit sound {
    var map = WallMap.create()
    for _ in 0..=rng.below(4) {
      survey = model.any_survey(edit rng)
      map.record(survey)
      model.record(survey)
    }
  }

  for primary in Fate.all {
    for mirror in Fate.all {
      with PageDisk = copy sound {
        spoil(0, primary)
        spoil(1, mirror)
        expect WallMap.create() fails :not_blank
        if primary == :sound or mirror == :sound {
          expect_all_as_model(WallMap.open(), model)
        } else {
          expect WallMap.open() fails :damaged(0)
        }
      }
    }
  }
}

// Opens the map and checks it as `expect_whole` does, unless damage is reported. Returns the page
// that was reported.
fn expect_whole_or_damage(
  survey: [Reading],
  problem: Problem?,
  count_before: u64,
  edit model: Model,
  edit disk: SimulatedDisk,
) -> PageNumber? {
  with PageDisk = edit disk {
    {
      expect_whole(WallMap.open(), survey, problem, count_before, edit model)
      none
    } catch :damaged(page) {
      page
    }
  }
}

test "a power cut at any step, and then damage to any page, never changes an answer" {
  survey: List<Reading> = each([reading(301, 303, 1)], [reading(33, 777, 1)])
  cut = each(0..18)
  var first_model = Model(length), cut_disk = surveyed_disk(edit first_model)
  cut_disk.cut_power_after(cut)
  problem = attempt(survey, edit cut_disk)
  expect cut < 17 or problem is none

  for page in u32(0)..60 {
    // What the cut does to a copy of the header matters most when the other is the damaged one.
    for seed in 0..if page < 2 { 20 } else { 1 } {
      var disk = copy cut_disk, model = copy first_model
      disk.restart(100 * cut + seed + page)
      disk.flip_bit(page, 100)
      reported = expect_whole_or_damage(survey, problem, 2, edit model, edit disk)
      if page >= 2 {
        expect reported is none or reported == page
      } else {
        // Both copies are lost only if the power failed while the other was being written.
        expect reported is none or (reported == 0 and problem == :in_doubt)
      }
    }
  }
}

test "a map is right or reports damage, through power cuts and damage in any order" (seed: Int) {
  var rng = random.new(seed), model = Model(length), count: u64 = 2
  var disk = surveyed_disk(edit model), damaged = Set<PageNumber>()
  for _ in 0..12 {
    // Half of the damage is to the header, and the survey meets it unmended.
    page = u32(rng.below(if rng.below(2) == 0 { 2 } else { 120 }))
    disk.flip_bit(page, rng.below(8 * 70))
    damaged.add(page)

    survey = model.any_survey(edit rng)
    disk.cut_power_after(rng.below(30))
    problem = attempt(survey, edit disk)
    disk.restart(rng.below(1 << 30))
    with PageDisk = edit disk {
      // The header was mended before the commit began, so only a branch can stop this.
      map = WallMap.open() catch :damaged(at) {
        expect at >= 2 and damaged.has(at)
        return
      }

      if was_saved(map, problem, count) { model.record(survey) }
      count = map.survey_count

      for _ in 0..10 {
        expect_as_model(map, model, model.any_window(edit rng), due: 0) catch :damaged(at) {
          expect at >= 2 and damaged.has(at)
        }
      }
    }
  }
}
