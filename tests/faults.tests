// Power cuts, failed calls and damaged pages.

import random
import ../disk { PageDisk }
import ../simulated_disk { SimulatedDisk }
import ../tree/helpers { reading, stripes }
import ../tree/model { Model }
import ../wallmap { Problem, Reading, WallMap }

const length = 800

// A map of four levels, on a disk where a commit has to use pages that the last one gave up.
fn surveyed_disk(edit model: Model) -> SimulatedDisk {
  var disk = SimulatedDisk(400, 256)
  with PageDisk = edit disk {
    var map = WallMap.create()
    for survey in [stripes(length / 2), [reading(101, 141, 9)]] {
      map.record(survey)
      model.record(survey)
    }
  }

  disk
}

// Opens the map and records a survey. Returns the failure, if there is one.
fn attempt(survey: [Reading], edit disk: SimulatedDisk) -> Problem? {
  with PageDisk = edit disk {
    {
      var map = WallMap.open()
      map.record(survey)
      none
    } catch Problem(problem) {
      problem
    }
  }
}

// Checks that a survey is all there or not there at all, in line with what `record` reported, and
// brings the model up to date.
fn expect_whole(
  map: WallMap,
  survey: [Reading],
  problem: Problem?,
  count_before: u64,
  edit model: Model,
) {
  is_saved = map.survey_count == count_before + 1
  expect is_saved or map.survey_count == count_before
  expect problem == :in_doubt or is_saved == (problem is none)

  if is_saved { model.record(survey) }
  expect map.readings() == model.readings(model.whole())
  expect map.thinnest() == model.thinnest(model.whole())
  expect map.gaps(model.whole()) == model.gaps(model.whole())
}

test "a power cut at any step leaves a survey whole or absent" {
  survey: List<Reading> = each([reading(301, 303, 1)], [reading(33, 777, 1)], stripes(90))
  var first_model = Model(length), outcomes = Set<(Problem?, u64)>()
  first_disk = surveyed_disk(edit first_model)
  for cut in 0..22 {
    for seed in 0..10 {
      var disk = copy first_disk, model = copy first_model
      disk.cut_power_after(cut)
      problem = attempt(survey, edit disk)
      disk.restart(100 * cut + seed)
      with PageDisk = edit disk {
        map = WallMap.open()
        expect_whole(map, survey, problem, 2, edit model)
        outcomes.add((problem, map.survey_count))
      }
    }
  }

  // The cuts reached every way that a commit can end.
  expect outcomes
    == Set.of<(Problem?, u64)>([(:disk_failed, 2), (:in_doubt, 2), (:in_doubt, 3), (none, 3)])
}

test "a map survives one power cut after another, even while it recovers" (seed: Int) {
  var rng = random.new(seed), model = Model(length), count: u64 = 2
  var disk = surveyed_disk(edit model)
  for _ in 0..12 {
    survey = model.any_survey(edit rng)
    disk.cut_power_after(rng.below(16))
    problem = attempt(survey, edit disk)
    if problem is not none or rng.below(2) == 0 { disk.restart(rng.below(1 << 30)) }

    // A copy is checked, so that the next round has to do the recovery again.
    var spare = copy disk
    spare.restart(rng.below(1 << 30))
    with PageDisk = edit spare {
      map = WallMap.open()
      expect_whole(map, survey, problem, count, edit model)
      count = map.survey_count
    }
  }
}

test "a power cut while a map is created leaves an empty map or a blank disk" {
  var disk = SimulatedDisk(4, 256)
  disk.cut_power_after(each(0..5))
  was_created = with PageDisk = edit disk {
    (WallMap.create().survey_count == 0) catch _ { false }
  }

  disk.restart(each(0..20))
  with PageDisk = edit disk {
    map = WallMap.open() catch :no_map {
      expect not was_created
      WallMap.create()
    }

    expect map.readings() == []
  }
}

test "a survey in doubt stops the map, and what reopening shows stays true" {
  var model = Model(length), disk = surveyed_disk(edit model)
  survey = [reading(33, 777, 1)]
  with PageDisk = edit disk {
    var map = WallMap.open()

    // The commit's second sync fails, with the new header in the disk's cache.
    with PageDisk = FailingSync { syncs_left: 1 } { expect map.record(survey) fails :in_doubt }
    expect map.thinnest() fails :must_reopen
    expect map.record(survey) fails :must_reopen
    expect WallMap.open().survey_count == 3
  }

  disk.restart(each(0..10))
  with PageDisk = edit disk { expect_whole(WallMap.open(), survey, none, 2, edit model) }
}

type FailingSync { syncs_left: Size }

FailingSync is PageDisk {
  forward shape, read, write

  fn sync(edit self) -> PageDisk.sync {
    if @syncs_left == 0 { return :failed }
    @syncs_left -= 1
    PageDisk.sync()
  }
}

test "a map carries on after a read, a write or a sync fails" {
  var model = Model(length), disk = surveyed_disk(edit model)
  (lost, saved) = ([reading(33, 777, 1)], [reading(500, 503, 2)])
  with PageDisk = edit disk {
    var map = WallMap.open()
    free_pages = map.free_pages()
    match each("read", "write", "sync") {
      "read" => PageDisk.read.answer_next(each(:failed, :canceled))
      "write" => PageDisk.write.answer_next(each(:failed, :canceled))
      else => PageDisk.sync.answer_next(each(:failed, :canceled))
    }

    expect map.record(lost) fails :disk_failed
    expect map.free_pages() == free_pages and map.detached_subtrees() == 0
    expect_whole(map, lost, :disk_failed, 2, edit model)

    map.record(saved)
    expect_whole(WallMap.open(), saved, none, 2, edit model)
  }
}

test "a damaged page is reported by its number, and never changes an answer" {
  var model = Model(length), reported = 0, in_use = 0
  sound = surveyed_disk(edit model)
  expected = model.readings(model.whole())
  bit = each(0, 150, 2047)
  for page in u32(0)..60 {
    var disk = copy sound
    disk.flip_bit(page, bit)
    with PageDisk = edit disk {
      {
        map = WallMap.open()
        in_use = 400 - 2 - map.free_pages()
        found = map.readings()
        expect found == expected
      } catch :damaged(at) {
        expect at == page
        reported += 1
      }
    }
  }

  expect reported == in_use
}

test "a survey can replace a damaged leaf by covering it, but can't build on it" {
  var disk = SimulatedDisk(100, 256)
  with PageDisk = edit disk {
    var map = WallMap.create()
    map.record(stripes(36))

    // The second leaf has the positions from 24 to 48.
    PageDisk.flip_bit(3, 100)
    expect map.record([reading(30, 31, 1)]) fails :damaged(3)
    map.record([reading(20, 50, 1)])
    expect map.readings() == stripes(10) + [reading(20, 50, 1)] + stripes(36)[25..]
  }
}

test "a saved survey outlives a power cut and then damage to a copy of the header" {
  var model = Model(length), disk = surveyed_disk(edit model)
  survey = [reading(301, 303, 1)]
  expect attempt(survey, edit disk) is none
  disk.restart(each(0..20))
  disk.flip_bit(each(0, 1), 100)
  with PageDisk = edit disk { expect_whole(WallMap.open(), survey, none, 2, edit model) }
}

test "a survey that reopening has shown outlives them too" {
  var model = Model(length), disk = surveyed_disk(edit model)
  survey = [reading(301, 303, 1)]
  with PageDisk = edit disk {
    var map = WallMap.open()
    with PageDisk = FailingSync { syncs_left: 1 } { expect map.record(survey) fails :in_doubt }
    expect WallMap.open().survey_count == 3
  }

  disk.restart(each(0..20))
  disk.flip_bit(each(0, 1), 100)
  with PageDisk = edit disk { expect_whole(WallMap.open(), survey, none, 2, edit model) }
}
