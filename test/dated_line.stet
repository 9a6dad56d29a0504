// What days cost on an 800-mile line with a reading for each foot, after a second run or after
// 10,000 digs.

import wallmap { Late, Reading, Stretch, Thickness, WallMap }
import wallmap/disk { PageDisk }
import wallmap/simulated_disk { Counts, SimulatedDisk }

const line = Stretch(0, 4_224_000)
const page_count = 30_000

fn reading(start: Int, end: Int, thickness: Thickness) -> Reading {
  Reading { stretch: Stretch(start, end), thickness }
}

fn check_cost(call: Str, before: Counts, after: Counts) {
  (reads, writes) = (after.reads - before.reads, after.writes - before.writes)
  Console.print("{call} read {reads} pages and wrote {writes}")
  if reads > 30 or writes > 30 { panic("a call used too many pages") }
}

// The second run has a hole for every six readings.
fn check_second_run(first: [Reading]) {
  second = List
    .filled_by(line.end, p => reading(p, p + 1, u32(440 + p % 13)))
    .filter(foot => foot.stretch.start % 7 != 0)
  with PageDisk = SimulatedDisk(100_000) {
    var map = WallMap.create()
    map.record_dated(first, 100)
    map.record_dated(second, 200)
    _ = map.free_detached(100_000)
    in_use = 100_000 - 2 - map.free_pages()
    Console.print("two runs take {in_use} pages")

    // That's a third more than the 20,941 that they take without days.
    if in_use > 27_921 { panic("the second run is too large") }
  }
}

fn main() {
  run = List.filled_by(line.end, p => reading(p, p + 1, u32(455 + p % 15)))
  check_second_run(run)

  undated_pages = with PageDisk = SimulatedDisk(page_count) {
    var undated = WallMap.create()
    undated.record(run)
    page_count - undated.free_pages()
  }

  var drive = SimulatedDisk(page_count)
  var map = with PageDisk = edit drive { WallMap.create() }
  with PageDisk = edit drive {
    map.record_dated(run, 100)
    if 3 * (page_count - map.free_pages()) > 4 * undated_pages { panic("the run is too large") }
    for i in 0..10_000 {
      map.record_dated([reading(400 * i, 400 * i + 1, 300)], 101 + i)
    }
  }

  new_pipe = [reading(528_000, 3_168_000, 500)]
  var before = drive.counts, refusal: Late? = none
  with PageDisk = edit drive {
    map.record_dated(new_pipe, 5000) catch Late(late) { refusal = late }
  }

  if refusal != (Late { position: 1_960_000, day: 5001 }) { panic("the refusal is wrong") }
  check_cost("the refusal", before, drive.counts)

  before = drive.counts
  with PageDisk = edit drive { map.record_dated(new_pipe, 20_000) }
  check_cost("the overwrite", before, drive.counts)

  before = drive.counts
  overdue = with PageDisk = edit drive { map.overdue(line, 20_000) }
  if overdue != [Stretch(0, 528_000), Stretch(3_168_000, line.end)] { panic("overdue is wrong") }
  check_cost("overdue", before, drive.counts)

  _ = map.free_detached(page_count)
  reopened = with PageDisk = edit drive { WallMap.open() }
  if map.free_pages() != reopened.free_pages() { panic("pages were lost") }
}
