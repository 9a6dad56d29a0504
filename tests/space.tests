// What a call costs, what becomes of the pages that a commit gives up, and what a full disk does.

import ../disk { PageDisk }
import ../simulated_disk { SimulatedDisk }
import ../tree/helpers { foot_by_foot, reading, spots, stripes }
import ../tree/model { Model }
import ../wallmap { Late, Stretch, WallMap, everywhere }
import ./map_helpers { expect_all_as_model, failure_of, record }

with PageDisk = SimulatedDisk(1100, 256)

// Five levels above 834 leaves, which is 1,045 pages.
fn long_line() -> WallMap {
  var map = WallMap.create()
  map.record(stripes(10_000))
  map
}

test "overwriting most of the line is one small commit, whose pages are freed later" {
  var map = long_line()
  expect map.free_pages() == 1098 - 1045
  before = PageDisk.counts
  map.record([reading(101, 19_901, 50)])

  // It reads two headers and the leaf at each end, and writes what's left and two headers.
  expect PageDisk.counts.reads - before.reads == 4
  expect PageDisk.counts.writes - before.writes <= 10
  expect PageDisk.counts.syncs - before.syncs == 3
  expect map.free_pages() < 70 and map.detached_subtrees() > 0

  // Opening the map frees them too, so a power cut can't leak them.
  reopened = WallMap.open()
  expect map.free_detached(100) == 100
  expect map.free_detached(1000) < 1000 and map.detached_subtrees() == 0
  expect map.free_pages() == reopened.free_pages() and map.free_pages() > 1080

  kept = stripes(10_000)
  expect map.readings(Stretch(0, 100)) == kept[..50]
  expect map.reading_at(5000) == reading(101, 19_901, 50)
  expect map.readings(Stretch(19_902, 20_000)) == kept[9951..]
}

test "detached pages are used again without being asked for" {
  var map = long_line()
  for _ in 0..3 {
    map.record([reading(0, 20_000, 50)])
    map.record(stripes(10_000))
  }

  expect map.readings() == stripes(10_000)
}

test "a survey that doesn't fit changes nothing, and a smaller one still can" {
  var map = long_line()
  free_pages = map.free_pages()
  expect map.record(stripes(1000)
    .map(each => wallmap.Reading { ..each, thickness: each.thickness + 1 })) fails :disk_full
  expect map.free_pages() == free_pages and map.survey_count == 1
  expect map.readings() == stripes(10_000) and WallMap.open().readings() == stripes(10_000)

  map.record([reading(7, 9, 1)])
  expect WallMap.open().thinnest() == reading(7, 9, 1)
}

test "a survey whose thickness fits, but not its day, changes nothing" {
  with PageDisk = SimulatedDisk(5, 256) {
    var map = WallMap.create(), model = Model(100)
    map.record_dated([reading(0, 100, 460)], 1)
    model.record([reading(0, 100, 460)], 1)
    expect record(edit map, [reading(40, 50, 301)], each(some(2), none)) fails :disk_full
    expect map.free_pages() == 1 and map.survey_count == 1
    expect_all_as_model(map, model, due: 1)
    expect_all_as_model(WallMap.open(), model, due: 1)
  }
}

test "on a full disk, an erasure that has to write changes nothing, but starting over works" {
  // With one spare page the thicknesses fit, but not the days.
  spare = each(0, 1)
  with PageDisk = SimulatedDisk(u32(4 + spare), 256) {
    var map = WallMap.create(), model = Model(100)
    map.record_dated([reading(0, 100, 460)], 1)
    model.record([reading(0, 100, 460)], 1)
    expect map.erase(Stretch(40, 50)) fails :disk_full
    expect map.free_pages() == spare and map.survey_count == 1
    expect_all_as_model(map, model, due: 1)
    expect_all_as_model(WallMap.open(), model, due: 1)

    map.erase(everywhere)
    map.record_dated([reading(0, 50, 455)], 0)
    expect WallMap.open().readings() == [reading(0, 50, 455)]
  }
}

test "on a full disk, even an erasure of nothing is refused" with PageDisk = SimulatedDisk(3) {
  var map = WallMap.create()
  map.record([reading(0, 1000, 460), reading(5000, 5060, 288)])
  expect failure_of(() => map.erase(Stretch(7000, 7060))) == "the disk has too few free pages"
  expect map.survey_count == 1 and map.thinnest() == reading(5000, 5060, 288)

  map.erase(everywhere)
  _ = map.free_detached(3)
  expect map.survey_count == 2 and map.free_pages() == 1
}

test "a disk of two pages holds a map with no readings" with PageDisk = SimulatedDisk(2) {
  var map = WallMap.create()
  expect map.record([reading(0, 10, 460)]) fails :disk_full
  map.erase(Stretch(0, 10))
  expect WallMap.open().survey_count == 1
}

test "a full map can be copied to a larger disk" {
  _ = long_line()
  var larger = SimulatedDisk(3000, 256), bytes = List.filled(256, u8(0))
  for page in u32(0)..1100 {
    expect PageDisk.read(page, edit bytes) == :done
    with PageDisk = edit larger { expect PageDisk.write(page, bytes) == :done }
  }

  with PageDisk = edit larger {
    var map = WallMap.open()
    map.record(stripes(12_000))
    expect map.readings() == stripes(12_000)
  }
}

test "a day adds one page to a run, or under a third if it has a hole for every four readings" {
  page_size = each(256, 262, 272, 4096)
  has_holes = each(false, true)
  run = foot_by_foot(9000).filter(foot => not has_holes or foot.stretch.start % 5 != 0)
  undated_pages = with PageDisk = SimulatedDisk(1100, page_size) {
    var map = WallMap.create()
    map.record(run)
    1100 - map.free_pages()
  }

  with PageDisk = SimulatedDisk(1100, page_size) {
    var map = WallMap.create()
    map.record_dated(run, 1)
    expect 1100 - map.free_pages() - undated_pages <= if has_holes { undated_pages / 3 } else { 1 }
  }
}

test "days add under a third to a second run with a hole for every six readings" {
  page_size = each(256, 262, 272, 4096)
  second = List
    .filled_by(100_000, p => reading(p, p + 1, u32(440 + p % 13)))
    .filter(foot => foot.stretch.start % 7 != 0)
  var pages = List<Int>()
  for is_dated in [false, true] {
    with PageDisk = SimulatedDisk(30_000, page_size) {
      var map = WallMap.create()
      record(edit map, foot_by_foot(100_000), if is_dated { 100 } else { none })
      record(edit map, second, if is_dated { 200 } else { none })
      _ = map.free_detached(30_000)
      pages.push(30_000 - 2 - map.free_pages())
    }
  }

  expect pages[1] - pages[0] <= pages[0] / 3
}

// The feet up to 4,000 are from days 2 and 1 by turns, so the tree of days is deep too.
fn line_of_mixed_days() -> WallMap {
  var map = WallMap.create()
  map.record_dated([reading(0, 4000, 460)], 1)
  map.record_dated(spots(2000), 2)
  map
}

test "overdue reads only the headers for a line that's all up to date, or all overdue" {
  var map = line_of_mixed_days(), reads = PageDisk.counts.reads
  expect map.overdue(Stretch(7, 3993), 1) == [] and PageDisk.counts.reads == reads + 2

  // Older, undated and unsurveyed feet are all overdue, however they're mixed.
  map.record(spots(2200)[1900..])
  reads = PageDisk.counts.reads
  expect map.overdue(Stretch(7, 5000), 3) == [Stretch(7, 5000)]
  expect PageDisk.counts.reads == reads + 2
}

test "neither a long dated overwrite nor its refusal reads through what it covers" {
  var map = line_of_mixed_days()
  map.record_dated([reading(3000, 3001, 250)], 9)
  var before = PageDisk.counts
  expect map.record_dated([reading(101, 3901, 500)], 8) fails Late { position: 3000, day: 9 }
  expect PageDisk.counts.reads - before.reads == 3

  // It reads two headers, and the leaf at each end in each tree.
  before = PageDisk.counts
  map.record_dated([reading(101, 3901, 500)], 9)
  expect PageDisk.counts.reads - before.reads == 6
  expect PageDisk.counts.writes - before.writes <= 20
  expect PageDisk.counts.syncs - before.syncs == 3
}

test "a long erasure doesn't read through what it covers, in either tree" {
  var map = line_of_mixed_days()
  before = PageDisk.counts
  map.erase(Stretch(101, 3901))

  // It reads two headers, and the leaf at each end in each tree.
  expect PageDisk.counts.reads - before.reads == 6
  expect PageDisk.counts.writes - before.writes <= 20
  expect PageDisk.counts.syncs - before.syncs == 3

  _ = map.free_detached(1100)
  expect map.free_pages() == WallMap.open().free_pages() and map.free_pages() > 1000
}
