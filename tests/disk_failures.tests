// Reads, writes and syncs that fail.

import ../disk { PageDisk, PageNumber }
import ../simulated_disk { SimulatedDisk }
import ../tree/helpers { BadPage, reading }
import ../wallmap { WallMap, everywhere }
import ./map_helpers { FailingSync, expect_whole, failure_of, record, surveyed_disk }

test "a map carries on after a read, a write or a sync fails" {
  var (disk, model) = surveyed_disk()
  (lost, saved) = ([reading(33, 777, 1)], [reading(500, 503, 2)])
  with PageDisk = edit disk {
    var map = WallMap.open()
    free_pages = map.free_pages()
    match each("read", "write", "sync") {
      "read" => PageDisk.read.answer_next(each(:failed, :canceled))
      "write" => PageDisk.write.answer_next(each(:failed, :canceled))
      else => PageDisk.sync.answer_next(each(:failed, :canceled))
    }

    expect map.record(lost) fails :disk_failed
    expect map.free_pages() == free_pages and map.detached_subtrees() == 0
    expect_whole(map, :survey(lost, none), :disk_failed, 2, edit model)

    map.record(saved)
    expect_whole(WallMap.open(), :survey(saved, none), none, 2, edit model)
  }
}

test "a survey in doubt stops the map, and what reopening shows stays true" {
  var (disk, model) = surveyed_disk()
  survey = [reading(33, 777, 1)]
  with PageDisk = edit disk {
    var map = WallMap.open()

    // The commit's second sync fails, with the new header in the disk's cache.
    with PageDisk = FailingSync { syncs_left: 1 } { expect map.record(survey) fails :in_doubt }
    expect map.thinnest() fails :must_reopen
    expect map.record(survey) fails :must_reopen
    expect WallMap.open().survey_count == 3
  }

  disk.restart(each(0..10))
  with PageDisk = edit disk {
    expect_whole(WallMap.open(), :survey(survey, none), none, 2, edit model)
  }
}

test "an erasure in doubt stops the map, and the count says whether it was saved" {
  with PageDisk = SimulatedDisk(9, 256) {
    var map = WallMap.create()
    map.record([reading(0, 100, 460)])

    // The power fails as the mirror is written.
    PageDisk.cut_power_after(3)
    expect map.erase(everywhere) fails :in_doubt
    PageDisk.restart(each(0..10))
    expect map.thinnest() fails :must_reopen
    expect map.erase(everywhere) fails :must_reopen
    expect WallMap.open().survey_count == 2 and WallMap.open().readings() == []
  }
}

test "the queries about days fail while the disk is down" with PageDisk = SimulatedDisk(9, 256) {
  var map = WallMap.create()
  record(edit map, [reading(0, 100, 460)], each(some(1), none))
  PageDisk.cut_power_after(0)
  expect PageDisk.sync() == :failed
  expect map.days() fails :disk_failed
  expect map.overdue(everywhere, 1) fails :disk_failed
}

// The disk around it, except that each write to one page fails.
data UnwritablePage { page: PageNumber }

UnwritablePage is PageDisk {
  forward shape, read, sync

  fn write(self, page: PageNumber, bytes: [u8]) -> PageDisk.write {
    if page == @page { :failed } else { PageDisk.write(page, bytes) }
  }
}

test "a free page that can't be written stops a survey, even after reopening, until it can be" {
  with PageDisk = SimulatedDisk(100) {
    var map = WallMap.create()
    map.record([reading(0, 1000, 460)])
    with PageDisk = UnwritablePage { page: 3 } {
      for is_reopened in [false, true] {
        if is_reopened { map = WallMap.open() }
        expect failure_of(() => map.record([reading(400, 500, 301)])) == "the disk failed"
        expect map.free_pages() == 97 and map.survey_count == 1
        expect map.thinnest() == reading(0, 1000, 460)
      }
    }

    map.record([reading(400, 500, 301)])
    expect map.survey_count == 2
  }
}

test "a header that can't be read stops opening and recording, and costs no reopening" {
  (page, why_not_created) = each<(PageNumber, Text)>(
    (0, "the disk failed"),
    (1, "the disk already holds a map or other data"),
  )

  with PageDisk = SimulatedDisk(100) {
    var map = WallMap.create()
    map.record([reading(0, 1000, 460)])
    writes = PageDisk.counts.writes
    with PageDisk = BadPage { page } {
      expect failure_of(() => WallMap.open()) == "the disk failed"
      expect failure_of(() => WallMap.create()) == why_not_created
      expect failure_of(() => map.record([reading(400, 500, 301)])) == "the disk failed"
    }

    expect PageDisk.counts.writes == writes
    map.record([reading(400, 500, 301)])
    expect map.survey_count == 2
  }
}
