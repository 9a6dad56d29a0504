// What a map says once another has committed, or when the two copies of the header disagree.

import ../disk { PageDisk }
import ../simulated_disk { SimulatedDisk }
import ../tree/device
import ../tree/helpers { BadPage, reading }
import ../wallmap { Problem, Stretch, WallMap, everywhere }
import ./map_helpers { expect_queries_fail, failure_of }

with PageDisk = SimulatedDisk(100)

test "a map that another has overtaken refuses to write" {
  var first = WallMap.create(), second = WallMap.open()
  first.record([reading(0, 10, 5)])
  expect second.record([reading(20, 30, 6)]) fails :must_reopen
  expect second.readings() fails :must_reopen
  expect WallMap.open().readings() == [reading(0, 10, 5)]
}

test "a map that another has overtaken gives no old answer, and reports no damage" {
  var first = WallMap.create()
  if each(true, false) { first.record([reading(0, 100, 462)]) }
  second = WallMap.open()

  // The second of these surveys uses the old leaf's page again.
  for i in 0..each(1, 2) { first.record([reading(10, 20 + i, 301)]) }
  expect_queries_fail(second, :must_reopen)
}

test "a map that another has overtaken doesn't judge a survey by its old days" {
  var first = WallMap.create()
  first.record_dated([reading(0, 1000, 460)], 100)
  first.record_dated([reading(400, 500, 301)], 200)
  var second = WallMap.open()
  first.record([reading(400, 500, 301)])
  expect second.record_dated([reading(450, 470, 456)], each(150, 250)) fails :must_reopen
}

test "an erasure overtakes another map, which then can't erase" {
  var first = WallMap.create()
  first.record([reading(0, 1000, 460)])
  var second = WallMap.open()
  second.erase(Stretch(400, 500))
  expect_queries_fail(first, :must_reopen)
  expect first.erase(Stretch(0, 100)) fails :must_reopen

  first = WallMap.open()
  expect first.readings() == [reading(0, 400, 460), reading(500, 1000, 460)]
  expect first.survey_count == 2
}

test "an erasure of nothing overtakes another map" {
  var first = WallMap.create(), second = WallMap.open()
  second.erase(Stretch(400, 500))
  expect first.erase(Stretch(0, 100)) fails :must_reopen
}

test "an overtaken map has to be reopened, though one copy of the header has gone back" {
  page = u32(each(0, 1))
  var first = WallMap.create()
  first.record([reading(0, 1000, 460)])
  older = device.read_page(0, 4096)
  var second = WallMap.open()
  second.record([reading(400, 500, 301)])
  device.write_page(page, older)

  expect_queries_fail(first, :must_reopen)
  if page == 1 { expect second.thinnest() == reading(400, 500, 301) }
  first = WallMap.open()
  expect first.thinnest() == reading(400, 500, 301) and first.survey_count == 2
}

test "an up-to-date map answers if one copy is damaged, or the mirror can't be read" {
  var first = WallMap.create()
  first.record([reading(0, 1000, 460)])
  var second = WallMap.open()
  second.record([reading(400, 500, 301)])

  with PageDisk = BadPage { page: 1 } { expect second.thinnest() == reading(400, 500, 301) }
  PageDisk.flip_bit(each(0, 1), 100)
  expect second.thinnest() == reading(400, 500, 301)
}

// What has become of a copy of the header, as the open map sees it.
type Fate = own | newer | older | flipped | other_page_size | unreadable

// Why a query fails, or none if it answers.
table outcome(primary: Fate, mirror: Fate) -> Problem? {
  :newer           | _                => :must_reopen
  _                | :newer           => :must_reopen
  :own             | _                => none
  :flipped         | :own             => none
  :unreadable      | _                => :disk_failed
  :flipped         | :unreadable      => :disk_failed
  :other_page_size | _                => :wrong_page_size(8192)
  :flipped         | :other_page_size => :wrong_page_size(8192)
  _                | _                => :must_reopen
}

test "whatever becomes of the two copies, no query answers while one shows a later survey" {
  (primary, mirror) = (each(Fate.all), each(Fate.all))
  var map = WallMap.create()
  older = device.read_page(0, 4096)
  has_reading = each(true, false)
  if has_reading { map.record_dated([reading(0, 1000, 460)], 1) } else { map.erase(everywhere) }
  own = device.read_page(0, 4096)
  var other = WallMap.open()
  if each(true, false) { other.record([reading(400, 500, 301)]) } else { other.erase(everywhere) }
  foreign = with PageDisk = SimulatedDisk(2, 8192) {
    _ = WallMap.create()
    copy device.read_page(0, 8192)[..4096]
  }

  // Nothing reads page 99.
  var bad_pages: List<u32> = [99, 99]
  for at, fate in [primary, mirror] {
    page = u32(at)
    match fate {
      :own => device.write_page(page, own)
      :newer => {}
      :older => device.write_page(page, older)
      :flipped => PageDisk.flip_bit(page, 100)
      :other_page_size => device.write_page(page, foreign)
      :unreadable => bad_pages[at] = page
    }
  }

  with PageDisk = BadPage { page: bad_pages[0] } {
    with PageDisk = BadPage { page: bad_pages[1] } {
      if outcome(primary, mirror) is some(problem) {
        expect_queries_fail(map, problem)
      } else {
        expect map.thinnest() == if has_reading { reading(0, 1000, 460) } else { none }
        expect map.overdue(Stretch(0, 1000), 1).is_empty() == has_reading
      }
    }
  }
}

test "a query doesn't answer if its read of the mirror is interrupted" {
  map = WallMap.create()
  with PageDisk = BadPage { page: 1, outcome: each(:canceled, :timed_out, :malformed) } {
    expect_queries_fail(map, :disk_failed)
  }
}

test "a survey is refused for an overlap, then for being overtaken, and then for being late" {
  var first = WallMap.create()
  first.record_dated([reading(0, 1000, 460)], 100)
  var second = WallMap.open()
  second.record_dated([reading(400, 500, 301)], 200)
  writes = PageDisk.counts.writes

  overlapping = [reading(0, 10, 450), reading(9, 20, 450)]
  expect failure_of(() => first.record_dated(overlapping, 50))
    == "two readings of the survey overlap at 9"

  must_reopen = "the map has to be opened again, as the disk may have moved on without it"
  expect failure_of(() => first.record([])) == must_reopen
  expect failure_of(() => first.record_dated([], 50)) == must_reopen
  expect failure_of(() => first.record_dated([reading(0, 10, 450)], 50)) == must_reopen
  expect failure_of(() => second.record_dated([reading(0, 10, 450)], 50))
    == "the survey is late: position 0 has a reading from day 100"
  expect PageDisk.counts.writes == writes
}
