// Damage to a leaf or a branch is reported by its page, and never changes an answer.

import random
import ../disk { PageDisk, PageNumber }
import ../simulated_disk { SimulatedDisk }
import ../tree/helpers { foot_by_foot, reading, spots, stripes }
import ../tree/model { Model }
import ../wallmap { Problem, Reading, Stretch, WallMap }
import ./map_helpers {
  attempt, expect_all_as_model, expect_as_model, expect_whole, failure_of, surveyed_disk, was_saved,
}

test "a damaged page is reported by its number, and never changes an answer" {
  var reported = 0, in_use = 0
  (sound, model) = surveyed_disk()
  expected = model.readings(model.whole())
  bit = each(0, 150, 2047)
  for page in u32(0)..60 {
    var disk = copy sound
    disk.flip_bit(page, bit)
    with PageDisk = edit disk {
      {
        map = WallMap.open()
        in_use = 400 - 2 - map.free_pages()
        found = map.readings()
        expect found == expected
      } catch :damaged(at) {
        expect at == page
        reported += 1
      }
    }
  }

  expect reported == in_use
}

test "a damaged page of either tree is reported by its number, and never changes a day" {
  var sound = SimulatedDisk(100, 256), model = Model(200), reported = 0, in_use = 0
  with PageDisk = edit sound {
    var map = WallMap.create()
    for day, survey in [foot_by_foot(200), spots(100)] {
      map.record_dated(survey, day)
      model.record(survey, day)
    }

    in_use = 100 - 2 - map.free_pages()
  }

  for page in u32(0)..100 {
    with PageDisk = copy sound {
      PageDisk.flip_bit(page, 150)
      expect_all_as_model(WallMap.open(), model, due: 1) catch :damaged(at) {
        expect at == page
        reported += 1
      }
    }
  }

  expect reported == in_use
}

test "an open map goes on saving after a branch is damaged, though it can't be opened again" {
  with PageDisk = SimulatedDisk(1000) {
    var map = WallMap.create()
    map.record(foot_by_foot(100_000))
    PageDisk.flip_bit(137, 100)
    map.record([reading(90_000, 90_001, 301)])
    expect map.thinnest() == reading(90_000, 90_001, 301) and map.readings().size == 100_000
    expect failure_of(() => WallMap.open()) == "page 137 is damaged"
    expect WallMap.create() fails :not_blank
  }
}

test "a survey can replace a damaged leaf by covering it, but can't build on it" {
  var disk = SimulatedDisk(100, 256)
  with PageDisk = edit disk {
    var map = WallMap.create()
    map.record(stripes(36))

    // The second leaf has the positions from 24 to 48.
    PageDisk.flip_bit(3, 100)
    expect map.record([reading(30, 31, 1)]) fails :damaged(3)
    map.record([reading(20, 50, 1)])
    expect map.readings() == stripes(10) + [reading(20, 50, 1)] + stripes(36)[25..]
  }
}

test "a damaged leaf of days lets no late survey in, and is replaced by one that covers it" {
  with PageDisk = SimulatedDisk(9, 256) {
    var map = WallMap.create()
    map.record_dated([reading(0, 100, 301)], 200)
    PageDisk.flip_bit(3, 100)
    expect map.days() fails :damaged(3)
    expect map.record_dated([reading(0, 100, 460)], 150) fails :damaged(3)
    expect map.record([reading(40, 50, 460)]) fails :damaged(3)
    expect map.readings() == [reading(0, 100, 301)]

    map.record_dated([reading(0, 100, 299)], 200)
    expect map.days().size == 1 and map.readings() == [reading(0, 100, 299)]
  }
}

test "an erasure can take out a damaged leaf by covering it, but can't trim it" {
  with PageDisk = SimulatedDisk(100, 256) {
    var map = WallMap.create()
    map.record(stripes(36))

    // The second leaf has the positions from 24 to 48.
    PageDisk.flip_bit(3, 100)
    expect map.erase(Stretch(30, 31)) fails :damaged(3)
    expect map.survey_count == 1
    map.erase(Stretch(24, 48))
    expect map.readings() == stripes(12) + stripes(36)[24..]
  }
}

test "an erasure can take out a damaged leaf of days by covering it, but can't trim it"
    with PageDisk = SimulatedDisk(9, 256) {
  var map = WallMap.create()
  map.record_dated([reading(0, 100, 301)], 200)
  PageDisk.flip_bit(3, 100)
  expect map.erase(Stretch(40, 50)) fails :damaged(3)
  expect map.readings() == [reading(0, 100, 301)]
  map.erase(Stretch(0, 100))
  expect map.days() == [] and map.readings() == []
}

// Opens the map and checks it as `expect_whole` does, unless damage is reported. Returns the page
// that was reported.
fn expect_whole_or_damage(
  survey: [Reading],
  problem: Problem?,
  count_before: u64,
  edit model: Model,
  edit disk: SimulatedDisk,
) -> PageNumber? {
  with PageDisk = edit disk {
    {
      expect_whole(WallMap.open(), :survey(survey, none), problem, count_before, edit model)
      none
    } catch :damaged(page) {
      page
    }
  }
}

test "a power cut at any step, and then damage to any page, never changes an answer" {
  survey: List<Reading> = each([reading(301, 303, 1)], [reading(33, 777, 1)])
  cut = each(0..18)
  var (cut_disk, first_model) = surveyed_disk()
  cut_disk.cut_power_after(cut)
  problem = attempt(:survey(survey, none), edit cut_disk)
  expect cut < 17 or problem is none

  for page in u32(0)..60 {
    // What the cut does to a copy of the header matters most when the other is the damaged one.
    for seed in 0..if page < 2 { 20 } else { 1 } {
      var disk = copy cut_disk, model = copy first_model
      disk.restart(100 * cut + seed + page)
      disk.flip_bit(page, 100)
      reported = expect_whole_or_damage(survey, problem, 2, edit model, edit disk)
      if page >= 2 {
        expect reported is none or reported == page
      } else {
        // Both copies are lost only if the power failed while the other was being written.
        expect reported is none or (reported == 0 and problem == :in_doubt)
      }
    }
  }
}

test "a map is right or reports damage, through power cuts and damage in any order" (seed: Int) {
  var rng = random.new(seed), count: u64 = 2, damaged = Set<PageNumber>()
  var (disk, model) = surveyed_disk()
  for _ in 0..12 {
    // Half of the damage is to the header, and the survey meets it unmended.
    page = u32(rng.below(if rng.below(2) == 0 { 2 } else { 120 }))
    disk.flip_bit(page, rng.below(8 * 70))
    damaged.add(page)

    survey = model.any_survey(edit rng)
    disk.cut_power_after(rng.below(30))
    problem = attempt(:survey(survey, none), edit disk)
    disk.restart(rng.below(1 << 30))
    with PageDisk = edit disk {
      // The header was mended before the commit began, so only a branch can stop this.
      map = WallMap.open() catch :damaged(at) {
        expect at >= 2 and damaged.has(at)
        return
      }

      if was_saved(map, problem, count) { model.record(survey) }
      count = map.survey_count

      for _ in 0..10 {
        expect_as_model(map, model, model.any_window(edit rng), due: 0) catch :damaged(at) {
          expect at >= 2 and damaged.has(at)
        }
      }
    }
  }
}
