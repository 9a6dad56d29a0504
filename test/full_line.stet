// A long line with a reading for each foot, on ordinary, odd and the largest pages. It takes
// surveys of every size, some of them cut short by the power, and is compared with a flat array.

import random
import wallmap { Problem, Reading, Stretch, WallMap }
import wallmap/disk { PageDisk, PageSize }
import wallmap/simulated_disk { SimulatedDisk }

const unsurveyed: u32 = 0

fn any_stretch(longest: Int, feet: Int, edit rng: random.Rng) -> Stretch {
  length = 1 + rng.below(longest)
  start = rng.below(feet - length)
  Stretch(start, start + length)
}

// A reading for each foot, but for a few that the tool misses.
fn tool_run(over: Stretch, edit rng: random.Rng) -> List<Reading> {
  var survey = List<Reading>()
  for at in over.start..over.end {
    if rng.below(10_000) == 0 { continue }
    survey.push(Reading { stretch: Stretch(at, at + 1), thickness: u32(1 + rng.below(1_000_000)) })
  }

  survey
}

fn paint(survey: [Reading], edit cells: [u32]) {
  for reading in survey {
    cells[reading.stretch.start..reading.stretch.end].fill(reading.thickness)
  }
}

fn compare(map: WallMap, window: Stretch, cells: [u32]) {
  var readings = List<Reading>(), gaps = List<Stretch>(), start = window.start
  for end in window.start + 1..=window.end {
    if end < window.end and cells[end] == cells[start] { continue }
    if cells[start] == unsurveyed {
      gaps.push(Stretch(start, end))
    } else {
      readings.push(Reading { stretch: Stretch(start, end), thickness: cells[start] })
    }

    start = end
  }

  if map.readings(window) != readings { panic("the readings differ") }
  if map.gaps(window) != gaps { panic("the gaps differ") }
  if map.thinnest(window) != readings.min_by(reading => reading.thickness) {
    panic("the thinnest spots differ")
  }
}

fn main() {
  survey_line(miles: 800, page_count: 30_000, page_size: 4096)
  survey_line(miles: 800, page_count: 30_000, page_size: 4099)

  // This is long enough to fill a branch.
  survey_line(miles: 1000, page_count: 2400, page_size: 65_536)
}

fn survey_line(miles: Int, page_count: u32, page_size: PageSize) {
  feet = miles * 5280
  var rng = random.new(1), drive = SimulatedDisk(page_count, page_size)
  var cells = List.filled(feet, unsurveyed)
  with PageDisk = edit drive {
    var map = WallMap.create()
    survey = tool_run(Stretch(0, feet), edit rng)
    map.record(survey)
    paint(survey, edit cells)
  }

  for round in 0..100 {
    stretch = any_stretch(2 << rng.below(19), feet, edit rng)
    is_one_reading = rng.below(2) == 0
    survey: List<Reading> = if is_one_reading {
      [Reading { stretch, thickness: 500_000 }]
    } else {
      tool_run(stretch, edit rng)
    }

    drive.cut_power_after(rng.below(30))
    writes_before = drive.counts.writes
    var count_before: u64? = none
    with PageDisk = edit drive {
      {
        var map = WallMap.open()
        count_before = map.survey_count
        map.record(survey)
      } catch Problem.disk_failed | Problem.in_doubt {}
    }

    if is_one_reading and drive.counts.writes - writes_before > 12 {
      panic("a commit is too large")
    }

    drive.restart(round)
    with PageDisk = edit drive {
      map = WallMap.open()
      if count_before is some(count) and map.survey_count > count { paint(survey, edit cells) }
      compare(map, Stretch(max(stretch.start - 1000, 0), min(stretch.end + 1000, feet)), cells)
    }
  }

  with PageDisk = edit drive {
    map = WallMap.open()
    compare(map, Stretch(0, feet), cells)
    Console.print("{map.survey_count} surveys were committed, and the map agrees with the array")
  }
}
