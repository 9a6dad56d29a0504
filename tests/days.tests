// Dated surveys, and the queries about their days.

import ../disk { PageDisk }
import ../simulated_disk { SimulatedDisk }
import ../tree/helpers { reading, surveyed }
import ../wallmap { Late, Overlap, Stretch, WallMap }

with PageDisk = SimulatedDisk(100, 256)

fn run_and_dig() -> WallMap {
  var map = WallMap.create()
  map.record_dated([reading(0, 1000, 460)], 100)
  map.record_dated([reading(400, 500, 301)], 200)
  map
}

test "a dig splits a run" {
  map = run_and_dig()
  expect map.days(Stretch(0, 1200))
    == [surveyed(0, 400, 100), surveyed(400, 500, 200), surveyed(500, 1000, 100)]
  expect map.overdue(Stretch(0, 1200), 100) == [Stretch(1000, 1200)]
  expect map.overdue(Stretch(0, 1200), 200) == [Stretch(0, 400), Stretch(500, 1200)]
  expect map.overdue(Stretch(0, 1200), 201) == [Stretch(0, 1200)]
  expect map.overdue(Stretch(420, 480), 200) == []
}

test "the same thickness again takes the new day, and is still one reading" {
  var map = WallMap.create()
  whole = reading(0, 1000, 460)
  map.record_dated([whole], 100)
  map.record_dated([reading(300, 600, 460)], 200)
  expect map.survey_count == 2
  expect map.readings() == [whole] and map.thinnest() == whole and map.reading_at(450) == whole
  expect map.days(Stretch(250, 700))
    == [surveyed(250, 300, 100), surveyed(300, 600, 200), surveyed(600, 700, 100)]
}

test "a run that misses five feet leaves them their old day" {
  var map = WallMap.create()
  line = Stretch(0, 100)
  map.record_dated([reading(0, 100, 460)], 100)
  map.record_dated([reading(45, 100, 452), reading(0, 20, 455), reading(20, 40, 450)], 300)
  expect map.gaps(line) == []
  expect map.days(line) == [surveyed(0, 40, 300), surveyed(40, 45, 100), surveyed(45, 100, 300)]
  expect map.overdue(line, 300) == [Stretch(40, 45)]

  map.record_dated([reading(40, 45, 449)], 300)
  expect map.days(line) == [surveyed(0, 100, 300)] and map.overdue(line, 300) == []
}

test "a late report is refused whole, and the map carries on" {
  var map = run_and_dig()
  writes = PageDisk.counts.writes
  expect map.record_dated([reading(480, 700, 455), reading(450, 470, 456)], 150) fails Late {
    position: 450,
    day: 200,
  }

  expect map.survey_count == 2 and map.thinnest() == reading(400, 500, 301)
  expect map.readings(Stretch(500, 1000)) == [reading(500, 1000, 460)]
  expect map.days(Stretch(500, 1000)) == [surveyed(500, 1000, 100)]

  expect map.record_dated([reading(450, 700, 455), reading(600, 800, 455)], 150) fails Overlap {
    position: 600,
  }

  map.record_dated([], 0)
  expect map.survey_count == 2 and PageDisk.counts.writes == writes

  map.record_dated([reading(0, 400, 455), reading(500, 1000, 455)], 150)
  map.record_dated([reading(420, 430, 295)], 200)
  expect map.survey_count == 4
  expect map.days() == [surveyed(0, 400, 150), surveyed(400, 500, 200), surveyed(500, 1000, 150)]
}

test "undated differs from the first day, and the last day works like any other" {
  var map = run_and_dig()
  map.record([reading(450, 600, 301)])
  expect map.thinnest() == reading(400, 600, 301)
  expect map.days(Stretch(400, 700))
    == [surveyed(400, 450, 200), surveyed(450, 600, none), surveyed(600, 700, 100)]
  expect map.overdue(Stretch(0, 1200), 0) == [Stretch(450, 600), Stretch(1000, 1200)]

  map.record_dated([reading(450, 600, 301)], 0)
  expect map.days(Stretch(450, 600)) == [surveyed(450, 600, 0)]
  expect map.overdue(Stretch(0, 1200), 0) == [Stretch(1000, 1200)]

  map.record_dated([reading(-50, 0, 470)], 2_147_483_647)
  expect WallMap.open().days(Stretch(-100, 0)) == [surveyed(-50, 0, 2_147_483_647)]
  expect map.overdue(Stretch(-100, 1200), 2_147_483_647) == [Stretch(-100, -50), Stretch(0, 1200)]
}

test "undated neighbors are one stretch, whether they came before the first day or after it" {
  var map = WallMap.create()
  expect map.days() == [] and map.overdue(Stretch(3, 9), 0) == [Stretch(3, 9)]
  map.record([reading(0, 10, 5), reading(30, 40, 6)])
  map.record_dated([reading(10, 25, 7)], 1)
  map.record([reading(10, 20, 8)])
  expect map.days() == [surveyed(0, 20, none), surveyed(20, 25, 1), surveyed(30, 40, none)]
}

test "a mistyped day hides pipe from overdue and makes surveys late, until it's cleared" {
  with PageDisk = SimulatedDisk(100) {
    var map = WallMap.create()
    (line, run, dig) = (Stretch(0, 1000), reading(0, 1000, 460), reading(400, 500, 301))
    map.record_dated([run], 20_270_108)
    expect map.overdue(line, 30_000) == []
    expect map.record_dated([dig], 20_830) fails Late { position: 400, day: 20_270_108 }

    map.record([run])
    map.record_dated([dig], 20_830)
    expect map.overdue(line, 20_830) == [Stretch(0, 400), Stretch(500, 1000)]
  }
}
