// A survey or an erasure is whole or absent after a power cut, and so are its days.

import random
import ../disk { PageDisk }
import ../simulated_disk { SimulatedDisk }
import ../tree/helpers { foot_by_foot, reading, stripes }
import ../tree/model { Mix, Model, Step }
import ../wallmap { Day, Problem, Reading, Stretch, WallMap, everywhere }
import ./map_helpers {
  attempt, disk_after, expect_all_as_model, expect_no_page_lost, expect_whole, run_and_repair,
  surveyed_disk, take_step_unless_late,
}

// Cuts the power at each write and sync of opening the map and taking `step`.
fn cut_everywhere(earlier: [Step], step: Step, due: Day) {
  var first_model = Model(5000), outcomes = Set<(Problem?, Bool)>()
  first_disk = disk_after(earlier, 2000, edit first_model)
  for cut in 0..22 {
    for seed in 0..10 {
      var disk = copy first_disk, model = copy first_model
      disk.cut_power_after(cut)
      problem = attempt(step, edit disk)
      disk.restart(100 * cut + seed)
      with PageDisk = edit disk {
        map = WallMap.open()
        expect_whole(map, step, problem, u64(earlier.size), edit model, due)
        outcomes.add((problem, map.survey_count > earlier.size))
      }
    }
  }

  // The cuts reached every way that a commit can end.
  expect outcomes == Set.of<(Problem?, Bool)>([
    (:disk_failed, false),
    (:in_doubt, false),
    (:in_doubt, true),
    (none, true),
  ])
}

test "a power cut at any write or sync leaves a survey whole or absent" {
  survey: List<Reading> = each([reading(301, 303, 1)], [reading(33, 777, 1)], stripes(90))
  cut_everywhere(run_and_repair(), :survey(survey, none), due: 0)
}

test "a power cut at any write or sync leaves a dated survey whole or absent, days included" {
  run: Step = :survey([reading(0, 1000, 460)], 100)
  (first, dig, day) = each<(Step, Reading, Day)>(
    (run, reading(400, 500, 301), 200),
    (run, reading(300, 600, 460), 200),
    (:survey(foot_by_foot(5000), none), reading(2000, 2100, 388), 7),
  )

  cut_everywhere([first], :survey([dig], day), due: day)
}

test "a power cut at any write or sync leaves an erasure whole or absent, days included" {
  day: Day? = each(none, some(7))
  (earlier, erased) = each<(List<Step>, Stretch)>(
    (
      [:survey([reading(0, 1000, 460)], day), :survey([reading(400, 500, 301)], day)],
      Stretch(380, 450),
    ),
    ([:survey(foot_by_foot(5000), day)], everywhere),
    ([:survey(foot_by_foot(5000), day)], Stretch(33, 4777)),
    ([], Stretch(0, 100)),
  )

  cut_everywhere(earlier, :erasure(erased), due: 7)
}

test "a map survives one power cut after another, even while it recovers" (seed: Int) {
  var rng = random.new(seed), count: u64 = 2
  var (disk, model) = surveyed_disk()
  for _ in 0..12 {
    survey = model.any_survey(edit rng)
    disk.cut_power_after(rng.below(16))
    problem = attempt(:survey(survey, none), edit disk)
    if problem is not none or rng.below(2) == 0 { disk.restart(rng.below(1 << 30)) }

    // A copy is checked, so that the next round has to do the recovery again.
    var spare = copy disk
    spare.restart(rng.below(1 << 30))
    with PageDisk = edit spare {
      map = WallMap.open()
      expect_whole(map, :survey(survey, none), problem, count, edit model)
      count = map.survey_count
    }
  }
}

test "a map that's kept open is right through outages, header damage, refusals and a full disk" (
  seed: Int,
) {
  // A map with days has a second tree, so it takes more pages, a longer header and more writes.
  mix = each(Mix.all)
  (spare_pages, header_size, uptime) = if mix is :undated_surveys {
    (40, 70, 30)
  } else {
    (80, 120, 40)
  }

  var rng = random.new(seed), model = Model(800)
  page_count = u32(4 + rng.below(spare_pages))
  with PageDisk = SimulatedDisk(page_count, 256) {
    var map = WallMap.create()
    for round in 0..40 {
      step = model.any_step(mix, round + rng.below(6), edit rng)
      (late, count) = (model.lateness(step), map.survey_count)
      if rng.below(8) == 0 {
        PageDisk.flip_bit(u32(rng.below(2)), rng.below(8 * header_size))
      }

      PageDisk.cut_power_after(rng.below(uptime))
      var problem: Problem? = none
      refusal = take_step_unless_late(edit map, step) catch Problem(found) {
        problem = found
        none
      }

      expect refusal == late or problem == :must_reopen
      PageDisk.restart(rng.below(1 << 30))
      if problem == :in_doubt or problem == :must_reopen { map = WallMap.open() }
      due = rng.below(round + 6)
      if late is none {
        expect_whole(map, step, problem, count, edit model, due)
      } else {
        expect map.survey_count == count
        expect_all_as_model(map, model, due)
      }

      _ = map.free_detached(rng.below(3))
    }

    expect_no_page_lost(edit map)
  }
}
