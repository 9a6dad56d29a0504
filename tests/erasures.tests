// Erasing a stretch, from maps with and without days.

import ../disk { PageDisk }
import ../simulated_disk { SimulatedDisk }
import ../tree/helpers { foot_by_foot, reading, spots, surveyed }
import ../wallmap { Late, Stretch, WallMap, everywhere }

with PageDisk = SimulatedDisk(2000, 256)

test "a reading at the wrong distance is taken out" {
  var map = WallMap.create()
  map.record([reading(0, 1000, 460)])
  map.record([reading(5000, 5060, 288)])
  map.erase(Stretch(5000, 5060))
  expect map.survey_count == 3
  expect map.readings() == [reading(0, 1000, 460)] and map.thinnest() == reading(0, 1000, 460)
  expect map.reading_at(5000) is none and map.gaps(Stretch(0, 6000)) == [Stretch(1000, 6000)]
}

test "readings are trimmed or split, none comes back, and the gap can be surveyed again" {
  var map = WallMap.create()
  map.record([reading(0, 1000, 460)])
  map.record([reading(400, 500, 301)])
  map.erase(Stretch(380, 450))
  expect map.readings() == [reading(0, 380, 460), reading(450, 500, 301), reading(500, 1000, 460)]
  expect map.thinnest() == reading(450, 500, 301)

  map.erase(Stretch(450, 500))
  expect map.gaps(Stretch(0, 1000)) == [Stretch(380, 500)]
  expect map.thinnest() == reading(0, 380, 460)

  map.record([reading(380, 500, 460)])
  expect map.readings() == [reading(0, 1000, 460)] and map.survey_count == 5

  map.erase(Stretch(600, 601))
  expect map.readings() == [reading(0, 600, 460), reading(601, 1000, 460)]
}

test "an erasure counts even if there's nothing to erase, and leaves what it only touches" {
  var map = WallMap.create()
  map.erase(Stretch(0, 100))
  expect map.survey_count == 1 and map.readings() == [] and WallMap.open().survey_count == 1

  map.record([reading(-50, 0, 0), reading(100, 200, 470)])
  map.erase(Stretch(0, 100))
  expect map.readings() == [reading(-50, 0, 0), reading(100, 200, 470)] and map.survey_count == 3

  map.erase(Stretch(-1, 101))
  expect map.readings() == [reading(-50, -1, 0), reading(101, 200, 470)]
}

test "erasing the whole line starts over" {
  var map = WallMap.create()
  free_when_new = map.free_pages()
  map.record(foot_by_foot(5000))
  map.erase(each(everywhere, Stretch(0, 5000)))
  expect map.readings() == [] and map.thinnest() is none
  expect map.gaps(Stretch(0, 5000)) == [Stretch(0, 5000)]

  _ = map.free_detached(2000)
  expect map.free_pages() == free_when_new

  map = WallMap.open()
  expect map.survey_count == 2 and map.free_pages() == free_when_new
  map.record([reading(10, 20, 400)])
  expect map.readings() == [reading(10, 20, 400)]
}

test "an erased stretch loses its day, is overdue, and takes a survey of any day" {
  var map = WallMap.create()
  map.record_dated([reading(0, 1000, 460)], 100)
  map.record_dated([reading(400, 500, 301)], 200)
  map.erase(Stretch(380, 450))
  expect map.days() == [surveyed(0, 380, 100), surveyed(450, 500, 200), surveyed(500, 1000, 100)]
  expect map.overdue(Stretch(0, 1000), 0) == [Stretch(380, 450)]

  expect map.record_dated([reading(380, 451, 455)], 50) fails Late { position: 450, day: 200 }
  map.record_dated([reading(380, 450, 455)], 50)
  expect WallMap.open().days(Stretch(370, 460))
    == [surveyed(370, 380, 100), surveyed(380, 450, 50), surveyed(450, 460, 200)]
}

test "erasing the only dated stretch leaves the undated ones" {
  var map = WallMap.create()
  map.record([reading(0, 1000, 460)])
  map.record_dated([reading(400, 500, 301)], 200)
  map.erase(Stretch(400, 500))
  expect WallMap.open().days() == [surveyed(0, 400, none), surveyed(500, 1000, none)]
}

test "starting over frees the pages of days too, and an undated survey then takes none" {
  var map = WallMap.create()
  free_when_new = map.free_pages()
  map.record_dated(foot_by_foot(5000), 1)
  map.record_dated(spots(2000), 2)
  map.record([reading(6000, 6010, 460)])
  map.erase(everywhere)
  if each(true, false) { map = WallMap.open() }
  expect map.days() == [] and map.overdue(everywhere, 0) == [everywhere]

  _ = map.free_detached(2000)
  expect map.free_pages() == free_when_new and map.survey_count == 4

  map.record([reading(10, 20, 400)])
  expect map.free_pages() == free_when_new - 1
  map.record_dated([reading(0, 10, 400)], 0)
  expect WallMap.open().days() == [surveyed(0, 10, 0), surveyed(10, 20, none)]
}
