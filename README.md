# wallmap
A crash-safe map from distance along a pipeline to wall thickness, as a Stet package. Each survey overwrites the stretches that it covers, trims those that it covers in part, and is joined with equal neighbors. You can then ask for the thinnest spot, or for what has never been surveyed.

Add it to a program with `stet add PATH/TO/wallmap pipeline/wallmap`.

```stet
import pipeline/wallmap { Reading, Stretch, WallMap }
import pipeline/wallmap/disk { PageDisk }
import pipeline/wallmap/simulated_disk { SimulatedDisk }

fn main() {
  with PageDisk = SimulatedDisk(page_count: 1000) {
    var map = WallMap.open() catch :no_map { WallMap.create() }
    map.record([Reading { stretch: Stretch(0, 5280), thickness: 462 }])
    map.record([Reading { stretch: Stretch(1200, 1260), thickness: 388 }])

    if map.thinnest() is some(spot) { Console.print("{spot.thickness} at {spot.stretch}") }
    for gap in map.gaps(Stretch(0, 8000)) { Console.print("unsurveyed: {gap}") }
  }
}
```
This prints `388 at 1200..1260` and `unsurveyed: 5280..8000`. demo/main.stet goes on to a power cut. Build it with `stet build demo/main.stet -o tmp/demo`.

Positions and thicknesses are whole numbers, in units that you choose. A stretch has its start and not its end. `Stretch(a, b)` panics unless `a < b`, so use `Stretch.checked` on numbers from outside.

| Call | What it does |
|-|-|
| `WallMap.create()` | Makes an empty map on a blank disk. |
| `WallMap.open()` | Opens the map as of its last commit. There's nothing more to do after a power cut. |
| `record(readings)` | Commits a survey, all or nothing. Its readings may come in any order, but can't overlap. |
| `thinnest(window)` | Returns the thinnest reading, trimmed to the window. Of equals, it's the first. |
| `gaps(window)` | Lists the stretches that have no reading. |
| `readings(window)`, `each_reading(window, visit)` | List or visit the readings in order, trimmed to the window. |
| `reading_at(position)` | Returns the whole reading that has that position. |
| `free_detached(max_pages)` | Frees pages that long overwrites have detached. It's optional, since `record` frees what it needs. |
| `survey_count`, `free_pages()`, `detached_subtrees()` | Say how things stand. |

`thinnest` and `readings` take the whole line if you give no window.

**If `record` fails,** the map is as it was and can still be used, with two exceptions. After `:in_doubt`, the disk failed as the commit was being made: open the map again, and `survey_count` says whether the survey was saved. After `:must_reopen`, just open it again.

**Keep one WallMap open on a disk at a time.** If another has committed since yours was opened, yours refuses to record. But it doesn't lock the disk, so two that record at the same moment aren't caught, and until it tries to record, yours may give old answers or report damage.

`SimulatedDisk` has `cut_power_after(operations)`, `restart(seed)`, `flip_bit(page, bit)` and `counts`, for your own tests. To use other storage, provide the `PageDisk` port in disk.stet.

## How it works
The readings are the leaves of a copy-on-write B-tree. For each child, a branch holds its checksum, its extent, its thinnest reading and whether it has a gap. Branches stay in memory, at a few percent of the size of the leaves, so `thinnest` reads at most two pages, and `gaps` reads only leaves that have one.

A survey is laid over the tree in one pass. Subtrees that it covers are detached unread, those that it doesn't touch are reused, and new pages go where the committed tree has none. Then come the header and its mirror, with a sync before, between and after them. Free pages aren't saved: `open` works them out from the branches, so a power cut can't leak any.

These times are for an 800-mile line with a reading for each foot (4.2 million), on a simulated disk with 4 KB pages. Slower runs took two or three times as long. To measure your own machine, run `stet build bench/main.stet -o tmp/bench && tmp/bench`.

| Call | Time |
|-|-:|
| `record`, the whole line | 100 ms |
| `record`, one foot | 8 µs |
| `record`, one reading over 100 miles | 13 µs |
| `open` | 0.4 ms |
| `thinnest`, over 1 to 400 miles | 0.2 µs |
| `gaps`, the whole line | 23 µs |
| `reading_at` | 1 µs |

## What's proved
- Every branch remembers the extent, the least thickness and the gaps that a scan of its children's summaries would find. The summary of a newly written leaf is what a scan of its readings would find.
- A survey is refused for an overlap exactly when it has one. Otherwise no reading is lost in sorting it, and the stretches that it marks for overwriting have exactly the positions of its readings.
- Each copy of the header is written only after a sync of its own has succeeded. `record` reports a survey with any readings as saved only after both copies are written and synced.
- A `record` that fails leaves the open map's tree and count as they were. After `:in_doubt`, that map's `record` writes nothing more.

## What's only tested
- That each position has the reading of the last survey over it, that equal neighbors are joined, and that the queries match a full scan. They're compared with a model that has a cell for each position, on deep trees of small pages, and on the 800-mile line (test/full_line.stet).
- That a power cut leaves a survey whole or absent, and its neighbors alone. The power is cut at every write and sync of sample commits, at random in longer runs, and during recovery, with unsynced pages lost, torn or garbled.
- That a commit never writes a page that's in use, that a long overwrite is a small commit, that the tree stays balanced, and that no page is lost.
- That pages read back as they were written, and that a damaged one is reported. Each page's CRC-32C is checked on every read.
