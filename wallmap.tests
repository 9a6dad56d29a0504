import ./simulated_disk { SimulatedDisk }
import ./tree/helpers { reading, stripes }

with PageDisk = SimulatedDisk(4000, 256)

test "a map is created once, and opened from then on" {
  expect WallMap.open() fails :no_map
  var map = WallMap.create()
  expect WallMap.create() fails :not_blank
  expect WallMap.open().readings() == [] and map.reading_at(0) is none

  map.record([reading(0, 10, 5)])
  map.record([reading(4, 6, 3)])
  map = WallMap.open()
  expect map.readings() == [reading(0, 4, 5), reading(4, 6, 3), reading(6, 10, 5)]
  expect map.survey_count == 2
}

test "a list of readings is trimmed to its window, and a reading at a position isn't" {
  var map = WallMap.create()
  map.record([reading(0, 10, 5), reading(20, 30, 6)])
  expect map.readings(Stretch(8, 21)) == [reading(8, 10, 5), reading(20, 21, 6)]
  expect map.readings(Stretch(10, 20)) == []
  expect map.reading_at(9) == reading(0, 10, 5) and map.reading_at(10) is none
}

test "an empty map is one gap" {
  map = WallMap.create()
  expect map.thinnest() is none and map.gaps(Stretch(3, 9)) == [Stretch(3, 9)]
}

test "the thinnest spot is the first of its equals, and is forgotten when it's surveyed again" {
  var map = WallMap.create()
  map.record([reading(0, 10, 5), reading(10, 20, 2), reading(30, 40, 2)])
  expect map.thinnest() == reading(10, 20, 2)
  expect map.thinnest(Stretch(15, 35)) == reading(15, 20, 2)
  expect map.thinnest(Stretch(20, 30)) is none
  expect map.gaps(Stretch(-5, 45)) == [Stretch(-5, 0), Stretch(20, 30), Stretch(40, 45)]

  map.record([reading(10, 40, 9)])
  expect map.thinnest() == reading(0, 10, 5)
}

test "a query about the whole line reads the headers, and no leaf that has no gap" {
  var map = WallMap.create()
  map.record(stripes(1000) + [reading(2001, 2002, 7)])
  reads = PageDisk.counts.reads
  expect map.thinnest() == reading(2001, 2002, 7) and PageDisk.counts.reads == reads + 2
  expect map.gaps(Stretch(1, 2002)) == [Stretch(2000, 2001)] and PageDisk.counts.reads == reads + 5
}

test "a survey that's empty or overlaps itself writes nothing" {
  var map = WallMap.create()
  writes = PageDisk.counts.writes
  map.record([])
  expect map.record([reading(0, 10, 5), reading(9, 11, 6)]) fails Overlap { position: 9 }
  expect PageDisk.counts.writes == writes and map.survey_count == 0
}

test "the furthest positions and thicknesses work like any others" {
  (low, high) = (Int.min_value(), Int.max_value())
  var map = WallMap.create()
  map.record([reading(low, high, 0xffff_ffff)])
  map.record([reading(high - 1, high, 0), reading(low, low + 1, 0)])
  map = WallMap.open()
  expect map.readings() == [
    reading(low, low + 1, 0),
    reading(low + 1, high - 1, 0xffff_ffff),
    reading(high - 1, high, 0),
  ]
  expect map.reading_at(low)?.thickness == 0 and map.reading_at(high) is none
  expect map.thinnest() == reading(low, low + 1, 0) and map.gaps(everywhere) == []
}

data Enough {}

test "a visit stops when the visitor fails" {
  var map = WallMap.create(), seen = 0
  map.record(stripes(100))
  expect map.each_reading(everywhere, _ => {
    seen += 1
    if seen == 30 { fail Enough {} }
  }) fails Enough {}

  expect seen == 30
}
