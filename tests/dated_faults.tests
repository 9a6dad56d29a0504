// A thickness and its day stay together through power cuts, a full disk and damage.

import random
import ../disk { PageDisk }
import ../simulated_disk { SimulatedDisk }
import ../tree/helpers { foot_by_foot, reading, spots }
import ../tree/model { Model }
import ../wallmap { Day, Late, Problem, Reading, WallMap }
import ./map_helpers { expect_all_as_model, record, was_saved }

data TwoSurveys { first: List<Reading>, first_day: Day?, second: Reading, day: Day }

test "a power cut at any step leaves the count, readings and days all old or all new" {
  run: List<Reading> = [reading(0, 1000, 460)]
  TwoSurveys { first, first_day, second, day } = each(
    TwoSurveys { first: run, first_day: 100, second: reading(400, 500, 301), day: 200 },
    TwoSurveys { first: run, first_day: 100, second: reading(300, 600, 460), day: 200 },
    TwoSurveys {
      first: foot_by_foot(5000),
      first_day: none,
      second: reading(2000, 2100, 388),
      day: 7,
    },
  )

  var disk = SimulatedDisk(600, 256), before = Model(5000), outcomes = Set<(Problem?, u64)>()
  with PageDisk = edit disk {
    var map = WallMap.create()
    record(edit map, first, first_day)
  }

  before.record(first, first_day)
  var after = copy before
  after.record([second], day)
  for cut in 0..20 {
    for seed in 0..10 {
      with PageDisk = copy disk {
        var map = WallMap.open(), problem: Problem? = none
        PageDisk.cut_power_after(cut)
        map.record_dated([second], day) catch Problem(found) { problem = found }
        PageDisk.restart(100 * cut + seed)
        map = WallMap.open()
        expect_all_as_model(map, if was_saved(map, problem, 1) { after } else { before }, due: day)
        outcomes.add((problem, map.survey_count))
      }
    }
  }

  // The cuts reached every way that a commit can end.
  expect outcomes
    == Set.of<(Problem?, u64)>([(:disk_failed, 1), (:in_doubt, 1), (:in_doubt, 2), (none, 2)])
}

test "days are right through outages, header damage, refusals and a full disk" (seed: Int) {
  var rng = random.new(seed), model = Model(800)
  with PageDisk = SimulatedDisk(u32(4 + rng.below(80)), 256) {
    var map = WallMap.create()
    for round in 0..40 {
      survey = model.any_survey(edit rng)
      day: Day? = if rng.below(4) == 0 { none } else { round + rng.below(6) }
      late = if day is some(known) { model.lateness(survey, known) } else { none }
      count = map.survey_count
      if rng.below(8) == 0 { PageDisk.flip_bit(u32(rng.below(2)), rng.below(8 * 120)) }
      PageDisk.cut_power_after(rng.below(40))
      var problem: Problem? = none, refusal: Late? = none
      {
        record(edit map, survey, day) catch Late(found) { refusal = found }
      } catch Problem(found) {
        problem = found
      }

      expect refusal == late or problem == :must_reopen
      PageDisk.restart(rng.below(1 << 30))
      if problem == :in_doubt or problem == :must_reopen { map = WallMap.open() }
      if late is not none {
        expect map.survey_count == count
      } else if was_saved(map, problem, count) {
        model.record(survey, day)
      }

      expect_all_as_model(map, model, due: rng.below(round + 6))
      _ = map.free_detached(rng.below(3))
    }

    _ = map.free_detached(100)
    expect map.free_pages() == WallMap.open().free_pages()
  }
}

test "a survey whose thickness fits, but not its day, changes nothing" {
  with PageDisk = SimulatedDisk(5, 256) {
    var map = WallMap.create(), model = Model(100)
    map.record_dated([reading(0, 100, 460)], 1)
    model.record([reading(0, 100, 460)], 1)
    expect record(edit map, [reading(40, 50, 301)], each(some(2), none)) fails :disk_full
    expect map.free_pages() == 1 and map.survey_count == 1
    expect_all_as_model(map, model, due: 1)
    expect_all_as_model(WallMap.open(), model, due: 1)
  }
}

test "the queries about days fail while the disk is down" with PageDisk = SimulatedDisk(9, 256) {
  var map = WallMap.create()
  record(edit map, [reading(0, 100, 460)], each(some(1), none))
  PageDisk.cut_power_after(0)
  expect PageDisk.sync() == :failed
  expect map.days() fails :disk_failed
  expect map.overdue(wallmap.everywhere, 1) fails :disk_failed
}

test "a damaged page of either tree is reported by its number, and never changes a day" {
  var sound = SimulatedDisk(100, 256), model = Model(200), reported = 0, in_use = 0
  with PageDisk = edit sound {
    var map = WallMap.create()
    for day, survey in [foot_by_foot(200), spots(100)] {
      map.record_dated(survey, day)
      model.record(survey, day)
    }

    in_use = 100 - 2 - map.free_pages()
  }

  for page in u32(0)..100 {
    with PageDisk = copy sound {
      PageDisk.flip_bit(page, 150)
      expect_all_as_model(WallMap.open(), model, due: 1) catch :damaged(at) {
        expect at == page
        reported += 1
      }
    }
  }

  expect reported == in_use
}

test "a damaged leaf of days lets no late survey in, and is replaced by one that covers it" {
  with PageDisk = SimulatedDisk(9, 256) {
    var map = WallMap.create()
    map.record_dated([reading(0, 100, 301)], 200)
    PageDisk.flip_bit(3, 100)
    expect map.days() fails :damaged(3)
    expect map.record_dated([reading(0, 100, 460)], 150) fails :damaged(3)
    expect map.record([reading(40, 50, 460)]) fails :damaged(3)
    expect map.readings() == [reading(0, 100, 301)]

    map.record_dated([reading(0, 100, 299)], 200)
    expect map.days().size == 1 and map.readings() == [reading(0, 100, 299)]
  }
}
