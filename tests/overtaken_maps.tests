// What a map's queries say when the two copies of the header disagree.

import ../disk { PageDisk }
import ../simulated_disk { SimulatedDisk }
import ../tree/device
import ../tree/helpers { BadPage, reading }
import ../wallmap { WallMap, everywhere }

with PageDisk = SimulatedDisk(100)

fn expect_must_reopen(map: WallMap) {
  expect map.thinnest() fails :must_reopen
  expect map.gaps(everywhere) fails :must_reopen
  expect map.readings() fails :must_reopen
  expect map.each_reading(everywhere, _ => panic("a reading was visited")) fails :must_reopen
  expect map.reading_at(450) fails :must_reopen
  expect map.days() fails :must_reopen
  expect map.overdue(everywhere, 0) fails :must_reopen
}

test "an overtaken map has to be reopened, though one copy of the header has gone back" {
  page = u32(each(0, 1))
  var first = WallMap.create()
  first.record([reading(0, 1000, 460)])
  older = device.read_page(0, 4096)
  var second = WallMap.open()
  second.record([reading(400, 500, 301)])
  device.write_page(page, older)

  expect_must_reopen(first)
  if page == 1 { expect second.thinnest() == reading(400, 500, 301) }
  first = WallMap.open()
  expect first.thinnest() == reading(400, 500, 301) and first.survey_count == 2
}

test "an up-to-date map answers if one copy is damaged, or the mirror can't be read" {
  var first = WallMap.create()
  first.record([reading(0, 1000, 460)])
  var second = WallMap.open()
  second.record([reading(400, 500, 301)])

  with PageDisk = BadPage { page: 1 } { expect second.thinnest() == reading(400, 500, 301) }
  PageDisk.flip_bit(each(0, 1), 100)
  expect second.thinnest() == reading(400, 500, 301)
}
