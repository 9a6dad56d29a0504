// What erasing 500 miles costs, on an 800-mile line with a reading for each foot.

import wallmap { Reading, Stretch, Thickness, WallMap, everywhere }
import wallmap/disk { PageDisk }
import wallmap/simulated_disk { SimulatedDisk }

const line = Stretch(0, 4_224_000)
const cut_out = Stretch(528_000, 3_168_000)
const page_count = 30_000

fn reading(start: Int, end: Int, thickness: Thickness) -> Reading {
  Reading { stretch: Stretch(start, end), thickness }
}

fn erase_cheaply(edit map: WallMap, stretch: Stretch, edit drive: SimulatedDisk) {
  before = drive.counts
  with PageDisk = edit drive { map.erase(stretch) }
  (reads, writes) = (drive.counts.reads - before.reads, drive.counts.writes - before.writes)
  Console.print("erasing {stretch} read {reads} pages and wrote {writes}")
  if reads > 30 or writes > 30 { panic("an erasure used too many pages") }
}

fn main() {
  erase_from_line(is_dated: false)
  erase_from_line(is_dated: true)
}

// The dated line has 10,000 later digs, so that its tree of days is deep too.
fn erase_from_line(is_dated: Bool) {
  run = List.filled_by(line.end, p => reading(p, p + 1, u32(455 + p % 15)))
  var drive = SimulatedDisk(page_count)
  var map = with PageDisk = edit drive { WallMap.create() }
  free_when_new = map.free_pages()
  with PageDisk = edit drive {
    if is_dated {
      map.record_dated(run, 100)
      for i in 0..10_000 {
        map.record_dated([reading(400 * i + 1, 400 * i + 2, 500)], 101 + i)
      }
    } else {
      map.record(run)
    }
  }

  erase_cheaply(edit map, cut_out, edit drive)
  with PageDisk = edit drive {
    if map.gaps(line) != [cut_out] { panic("the gaps are wrong") }
    if map.overdue(line, 100) != [if is_dated { cut_out } else { line }] {
      panic("overdue is wrong")
    }

    if map.thinnest(Stretch(527_990, 3_168_010)) != reading(3_168_000, 3_168_001, 455) {
      panic("the thinnest spot is wrong")
    }

    _ = map.free_detached(page_count)
    if map.free_pages() != WallMap.open().free_pages() { panic("pages were lost") }
  }

  erase_cheaply(edit map, everywhere, edit drive)
  _ = map.free_detached(page_count)
  if map.free_pages() != free_when_new { panic("starting over left pages in use") }
}
