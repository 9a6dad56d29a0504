// An erasure is whole or absent through power cuts, a full disk and damage.

import random
import ../disk { PageDisk }
import ../simulated_disk { SimulatedDisk }
import ../tree/helpers { foot_by_foot, reading, stripes }
import ../tree/model { Model }
import ../wallmap { Day, Problem, Reading, Stretch, WallMap, everywhere }
import ./map_helpers { expect_all_as_model, record, was_saved }

data Scenario { surveys: List<List<Reading>>, erased: Stretch }

test "a power cut at any step leaves the count, readings and days all old or all new" {
  Scenario { surveys, erased } = each(
    Scenario {
      surveys: [[reading(0, 1000, 460)], [reading(400, 500, 301)]],
      erased: Stretch(380, 450),
    },
    Scenario { surveys: [foot_by_foot(5000)], erased: everywhere },
    Scenario { surveys: [foot_by_foot(5000)], erased: Stretch(33, 4777) },
    Scenario { surveys: [], erased: Stretch(0, 100) },
  )

  day: Day? = each(none, some(7))
  var disk = SimulatedDisk(2000, 256), before = Model(5000), outcomes = Set<(Problem?, Bool)>()
  with PageDisk = edit disk {
    var map = WallMap.create()
    for survey in surveys {
      record(edit map, survey, day)
      before.record(survey, day)
    }
  }

  var after = copy before
  after.erase(if erased == everywhere { after.whole() } else { erased })
  for cut in 0..16 {
    for seed in 0..10 {
      with PageDisk = copy disk {
        var map = WallMap.open(), problem: Problem? = none
        PageDisk.cut_power_after(cut)
        map.erase(erased) catch Problem(found) { problem = found }
        PageDisk.restart(100 * cut + seed)
        map = WallMap.open()
        is_saved = was_saved(map, problem, u64(surveys.size))
        expect_all_as_model(map, if is_saved { after } else { before }, due: 7)
        outcomes.add((problem, is_saved))
      }
    }
  }

  // The cuts reached every way that a commit can end.
  expect outcomes == Set.of<(Problem?, Bool)>([
    (:disk_failed, false),
    (:in_doubt, false),
    (:in_doubt, true),
    (none, true),
  ])
}

test "an erasure in doubt stops the map, and the count says whether it was saved" {
  with PageDisk = SimulatedDisk(9, 256) {
    var map = WallMap.create()
    map.record([reading(0, 100, 460)])

    // The power fails as the mirror is written.
    PageDisk.cut_power_after(3)
    expect map.erase(everywhere) fails :in_doubt
    PageDisk.restart(each(0..10))
    expect map.thinnest() fails :must_reopen
    expect map.erase(everywhere) fails :must_reopen
    expect WallMap.open().survey_count == 2 and WallMap.open().readings() == []
  }
}

test "erasures and surveys are right through outages, header damage and a full disk" (seed: Int) {
  var rng = random.new(seed), model = Model(800)
  page_count = u32(4 + rng.below(80))
  with PageDisk = SimulatedDisk(page_count, 256) {
    var map = WallMap.create()
    for round in 0..40 {
      (survey, erased) = (model.any_survey(edit rng), model.any_erasure(edit rng))
      is_erasure = rng.below(2) == 0
      day: Day? = if rng.below(3) == 0 { none } else { round }
      count = map.survey_count
      if rng.below(8) == 0 { PageDisk.flip_bit(u32(rng.below(2)), rng.below(8 * 120)) }
      PageDisk.cut_power_after(rng.below(30))
      var problem: Problem? = none
      {
        if is_erasure { map.erase(erased) } else { record(edit map, survey, day) }
      } catch Problem(found) {
        problem = found
      }

      PageDisk.restart(rng.below(1 << 30))
      if problem == :in_doubt or problem == :must_reopen { map = WallMap.open() }
      if was_saved(map, problem, count) {
        if is_erasure { model.erase(erased) } else { model.record(survey, day) }
      }

      expect_all_as_model(map, model, due: rng.below(round + 1))
      _ = map.free_detached(rng.below(3))
    }

    map.erase(everywhere)
    _ = map.free_detached(100)
    expect map.free_pages() == page_count - 2
  }
}

test "on a full disk, an erasure that has to write changes nothing, but starting over works" {
  // With one spare page the thicknesses fit, but not the days.
  spare = each(0, 1)
  with PageDisk = SimulatedDisk(u32(4 + spare), 256) {
    var map = WallMap.create(), model = Model(100)
    map.record_dated([reading(0, 100, 460)], 1)
    model.record([reading(0, 100, 460)], 1)
    expect map.erase(Stretch(40, 50)) fails :disk_full
    expect map.free_pages() == spare and map.survey_count == 1
    expect_all_as_model(map, model, due: 1)
    expect_all_as_model(WallMap.open(), model, due: 1)

    map.erase(everywhere)
    map.record_dated([reading(0, 50, 455)], 0)
    expect WallMap.open().readings() == [reading(0, 50, 455)]
  }
}

test "an erasure can take out a damaged leaf by covering it, but can't trim it" {
  with PageDisk = SimulatedDisk(100, 256) {
    var map = WallMap.create()
    map.record(stripes(36))

    // The second leaf has the positions from 24 to 48.
    PageDisk.flip_bit(3, 100)
    expect map.erase(Stretch(30, 31)) fails :damaged(3)
    expect map.survey_count == 1
    map.erase(Stretch(24, 48))
    expect map.readings() == stripes(12) + stripes(36)[24..]
  }
}

test "so it can a damaged leaf of days" with PageDisk = SimulatedDisk(9, 256) {
  var map = WallMap.create()
  map.record_dated([reading(0, 100, 301)], 200)
  PageDisk.flip_bit(3, 100)
  expect map.erase(Stretch(40, 50)) fails :damaged(3)
  expect map.readings() == [reading(0, 100, 301)]
  map.erase(Stretch(0, 100))
  expect map.days() == [] and map.readings() == []
}
