import random
import ./simulated_disk { SimulatedDisk }
import ./tree/helpers { reading, stripes }
import ./tree/model { Model }

with PageDisk = SimulatedDisk(4000, 256)

test "a map is created once, and opened from then on" {
  expect WallMap.open() fails :no_map
  var map = WallMap.create()
  expect WallMap.create() fails :not_blank
  expect WallMap.open().readings() == [] and map.reading_at(0) is none

  map.record([reading(0, 10, 5)])
  map.record([reading(4, 6, 3)])
  map = WallMap.open()
  expect map.readings() == [reading(0, 4, 5), reading(4, 6, 3), reading(6, 10, 5)]
  expect map.survey_count == 2
}

test "a list of readings is trimmed to its window, and a reading at a position isn't" {
  var map = WallMap.create()
  map.record([reading(0, 10, 5), reading(20, 30, 6)])
  expect map.readings(Stretch(8, 21)) == [reading(8, 10, 5), reading(20, 21, 6)]
  expect map.readings(Stretch(10, 20)) == []
  expect map.reading_at(9) == reading(0, 10, 5) and map.reading_at(10) is none
}

test "an empty map is one gap" {
  map = WallMap.create()
  expect map.thinnest() is none and map.gaps(Stretch(3, 9)) == [Stretch(3, 9)]
}

test "the thinnest spot is the first of its equals, and is forgotten when it's surveyed again" {
  var map = WallMap.create()
  map.record([reading(0, 10, 5), reading(10, 20, 2), reading(30, 40, 2)])
  expect map.thinnest() == reading(10, 20, 2)
  expect map.thinnest(Stretch(15, 35)) == reading(15, 20, 2)
  expect map.thinnest(Stretch(20, 30)) is none
  expect map.gaps(Stretch(-5, 45)) == [Stretch(-5, 0), Stretch(20, 30), Stretch(40, 45)]

  map.record([reading(10, 40, 9)])
  expect map.thinnest() == reading(0, 10, 5)
}

test "a query about the whole line reads the headers, and no leaf that has no gap" {
  var map = WallMap.create()
  map.record(stripes(1000) + [reading(2001, 2002, 7)])
  reads = PageDisk.counts.reads
  expect map.thinnest() == reading(2001, 2002, 7) and PageDisk.counts.reads == reads + 2
  expect map.gaps(Stretch(1, 2002)) == [Stretch(2000, 2001)] and PageDisk.counts.reads == reads + 5
}

test "a survey that's empty or overlaps itself writes nothing" {
  var map = WallMap.create()
  writes = PageDisk.counts.writes
  map.record([])
  expect map.record([reading(0, 10, 5), reading(9, 11, 6)]) fails Overlap { position: 9 }
  expect PageDisk.counts.writes == writes and map.survey_count == 0
}

test "the furthest positions and thicknesses work like any others" {
  (low, high) = (Int.min_value(), Int.max_value())
  var map = WallMap.create()
  map.record([reading(low, high, 0xffff_ffff)])
  map.record([reading(high - 1, high, 0), reading(low, low + 1, 0)])
  map = WallMap.open()
  expect map.readings() == [
    reading(low, low + 1, 0),
    reading(low + 1, high - 1, 0xffff_ffff),
    reading(high - 1, high, 0),
  ]
  expect map.reading_at(low)?.thickness == 0 and map.reading_at(high) is none
  expect map.thinnest() == reading(low, low + 1, 0) and map.gaps(everywhere) == []
}

data Enough {}

test "a visit stops when the visitor fails" {
  var map = WallMap.create(), seen = 0
  map.record(stripes(100))
  expect map.each_reading(everywhere, _ => {
    seen += 1
    if seen == 30 { fail Enough {} }
  }) fails Enough {}

  expect seen == 30
}

test "every query agrees with the model, through surveys and reopenings" (seed: Int) {
  compare_with_model(seed, 3000, [])
}

// These sizes have every remainder by the size of a reading or a link, and odd and even capacities.
type SmallPageSize = Int where 257 <= it <= 440

test "so it does on pages of any small size" (seed: Int, page_size: SmallPageSize) {
  with PageDisk = SimulatedDisk(4000, page_size) { compare_with_model(seed, 3000, stripes(1400)) }
}

// A leaf ends on the last byte of a page of 65,522, and a branch does too.
test "so it does on the largest pages" {
  with PageDisk = SimulatedDisk(40, each(65_521, 65_522, 65_535, 65_536)) {
    compare_with_model(1, 20_000, stripes(10_000))
  }
}

fn compare_with_model(seed: Int, length: Size, first_survey: [Reading]) {
  var rng = random.new(seed), model = Model(length), map = WallMap.create()
  map.record(first_survey)
  model.record(first_survey)
  for _ in 0..15 {
    readings = model.any_survey(edit rng)
    map.record(readings)
    model.record(readings)
    if rng.below(4) == 0 { map = WallMap.open() }

    all = model.readings(model.whole())
    expect map.readings() == all
    for _ in 0..10 {
      window = model.any_window(edit rng)
      expect map.readings(window) == model.readings(window)
      expect map.gaps(window) == model.gaps(window)

      reads = PageDisk.counts.reads
      expect map.thinnest(window) == model.thinnest(window)
      expect PageDisk.counts.reads - reads <= 4  // Two headers and two leaves.
      expect map.reading_at(window.start)
        == all.first_where(found => found.stretch.start <= window.start < found.stretch.end)
    }
  }
}

// The model's 1,285 cells, spread evenly over every position that there is.
const spread_length = 1285

fn spread(stretch: Stretch) -> Stretch {
  step = i128(u64.max_value()) / spread_length
  Stretch(Int(everywhere.start + step * stretch.start), Int(everywhere.start + step * stretch.end))
}

// The model's thicknesses are under 24, so these lie on both sides of a u32's top bit.
fn spread_reading(small: Reading) -> Reading {
  Reading { stretch: spread(small.stretch), thickness: small.thickness * (u32.max_value() / 23) }
}

expect spread(Stretch(0, spread_length)) == everywhere

test "every query agrees with the model at negative and huge positions" (seed: Int) {
  var rng = random.new(seed), model = Model(spread_length), map = WallMap.create()
  for _ in 0..15 {
    readings = model.any_survey(edit rng)
    map.record(readings.map(spread_reading))
    model.record(readings)
    if rng.below(4) == 0 { map = WallMap.open() }

    for window in [model.whole(), model.any_window(edit rng), model.any_window(edit rng)] {
      expect map.readings(spread(window)) == model.readings(window).map(spread_reading)
      expect map.gaps(spread(window)) == model.gaps(window).map(spread)
      expect map.thinnest(spread(window)) == model.thinnest(window).map(spread_reading)
    }
  }

  for expected in model.readings(model.whole()).map(spread_reading) {
    expect map.reading_at(expected.stretch.start) == expected
    expect map.reading_at(expected.stretch.end - 1) == expected
  }
}

test "dated and undated surveys agree with the model, at any position and on any small page" (
  seed: Int,
  page_size: SmallPageSize,
) {
  with PageDisk = SimulatedDisk(4000, page_size) { compare_days_with_model(seed) }
}

fn compare_days_with_model(seed: Int) {
  var rng = random.new(seed), model = Model(spread_length), map = WallMap.create()
  first_day = [0, 2_147_483_647 - 9][rng.below(2)]
  for round in 0..24 {
    readings = model.any_survey(edit rng)
    day = first_day + round / 3 + rng.below(3)
    if rng.below(3) == 0 {
      map.record(readings.map(spread_reading))
      model.record(readings)
    } else if model.lateness(:survey(readings, day)) is some(late) {
      position = spread(Stretch(late.position, spread_length)).start
      writes = PageDisk.counts.writes
      var refusal: Late? = none
      map.record_dated(readings.map(spread_reading), day) catch Late(found) { refusal = found }
      expect refusal == Late { position, day: late.day } and PageDisk.counts.writes == writes
    } else {
      map.record_dated(readings.map(spread_reading), day)
      model.record(readings, day)
    }

    if rng.below(4) == 0 { map = WallMap.open() }
    for window in [model.whole(), model.any_window(edit rng), model.any_window(edit rng)] {
      expect map.readings(spread(window)) == model.readings(window).map(spread_reading)
      expect map.thinnest(spread(window)) == model.thinnest(window).map(spread_reading)
      expect map.days(spread(window))
        == model.days(window).map(small => Surveyed { ..small, stretch: spread(small.stretch) })
      due = first_day + rng.below(10)
      expect map.overdue(spread(window), due) == model.overdue(window, due).map(spread)
    }
  }

  _ = map.free_detached(4000)
  expect map.free_pages() == WallMap.open().free_pages()
}

test "erasures among the surveys agree with the model, at any position and on any small page" (
  seed: Int,
  page_size: SmallPageSize,
) {
  with PageDisk = SimulatedDisk(4000, page_size) { compare_erasures_with_model(seed) }
}

fn compare_erasures_with_model(seed: Int) {
  var rng = random.new(seed), model = Model(spread_length), map = WallMap.create()
  for round in 0..24 {
    readings = model.any_survey(edit rng)
    day = rng.below(10)
    if rng.below(3) == 0 {
      erased = model.any_erasure(edit rng)
      map.erase(spread(erased))
      model.erase(erased)
    } else if rng.below(4) == 0 or model.lateness(:survey(readings, day)) is not none {
      map.record(readings.map(spread_reading))
      model.record(readings)
    } else {
      map.record_dated(readings.map(spread_reading), day)
      model.record(readings, day)
    }

    if rng.below(4) == 0 { map = WallMap.open() }
    expect map.survey_count == round + 1
    for window in [model.whole(), model.any_window(edit rng)] {
      expect map.readings(spread(window)) == model.readings(window).map(spread_reading)
      expect map.thinnest(spread(window)) == model.thinnest(window).map(spread_reading)
      expect map.gaps(spread(window)) == model.gaps(window).map(spread)
      expect map.days(spread(window))
        == model.days(window).map(small => Surveyed { ..small, stretch: spread(small.stretch) })
      expect map.overdue(spread(window), day) == model.overdue(window, day).map(spread)
    }
  }

  map.erase(everywhere)
  _ = map.free_detached(4000)
  expect map.free_pages() == 4000 - 2
}
