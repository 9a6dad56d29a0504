# wallmap
A crash-safe map from distance along a pipeline to wall thickness, as a Stet package. Each survey overwrites the stretches that it covers, trims those that it covers in part, and is joined with equal neighbors. A survey may have a day, and a stretch can be erased. You can then ask for the thinnest spot, for what has no reading, or for what's overdue.

Add it to a program with `stet add PATH/TO/wallmap pipeline/wallmap`.

```stet
import pipeline/wallmap { Reading, Stretch, WallMap }
import pipeline/wallmap/disk { PageDisk }
import pipeline/wallmap/simulated_disk { SimulatedDisk }

fn main() {
  with PageDisk = SimulatedDisk(page_count: 1000) {
    var map = WallMap.open() catch :no_map { WallMap.create() }
    map.record_dated([Reading { stretch: Stretch(0, 5280), thickness: 462 }], day: 100)
    map.record_dated([Reading { stretch: Stretch(1200, 1260), thickness: 388 }], day: 200)

    if map.thinnest() is some(spot) { Console.print("{spot.thickness} at {spot.stretch}") }
    for gap in map.gaps(Stretch(0, 8000)) { Console.print("unsurveyed: {gap}") }
    for due in map.overdue(Stretch(0, 8000), day: 150) { Console.print("overdue: {due}") }
  }
}
```
This prints `388 at 1200..1260`, `unsurveyed: 5280..8000`, `overdue: 0..1200` and `overdue: 1260..8000`. demo/main.stet goes on to a power cut. Build it with `stet build demo/main.stet -o tmp/demo`.

Positions and thicknesses are whole numbers, in units that you choose. A stretch has its start and not its end. `Stretch(a, b)` panics unless `a < b`, so use `Stretch.checked` on numbers from outside. A `Day` is from 0 to 2,147,483,647, counted as you choose, and `Day.of` checks one from outside.

| Call | What it does |
|-|-|
| `WallMap.create()` | Makes an empty map on a blank disk. |
| `WallMap.open()` | Opens the map as of its last commit. There's nothing more to do after a power cut. |
| `record(readings)` | Commits a survey, all or nothing. Its readings may come in any order, but can't overlap. What it covers is left undated, which is how to clear a mistyped day. |
| `record_dated(readings, day)` | Does the same, and gives what it covers that day. If any of that has a later day, it fails with `Late`, which has the lowest such position and its day. |
| `erase(stretch)` | Removes the readings there and their days, all or nothing, and leaves a gap that can be surveyed again. Readings that it covers in part are trimmed or split, and none that was overwritten comes back. It counts as one survey, even if there's nothing to erase. `erase(everywhere)` starts over. |
| `thinnest(window)` | Returns the thinnest reading, trimmed to the window. Of equals, it's the first. |
| `gaps(window)` | Lists the stretches that have no reading. |
| `days(window)` | Lists the surveyed stretches in order, trimmed to the window, each with its day, or none if it's undated. Neighbors that touch and have the same day, or none, are one stretch. |
| `overdue(window, day)` | Lists the stretches that have no reading from that day or later: older, undated, erased or never surveyed. |
| `readings(window)`, `each_reading(window, visit)` | List or visit the readings in order, trimmed to the window. |
| `reading_at(position)` | Returns the whole reading that has that position. |
| `free_detached(max_pages)` | Frees pages that long overwrites and erasures have detached. It's optional, since a commit frees what it needs. |
| `survey_count`, `free_pages()`, `detached_subtrees()` | Say how things stand. |

`thinnest`, `readings` and `days` take the whole line if you give no window. Equally thick neighbors are one reading, whatever their days.

**If `record`, `record_dated` or `erase` fails,** the map is as it was and can still be used, with two exceptions. After `:in_doubt`, the disk failed as the commit was being made: open the map again, and `survey_count` says whether the survey or erasure was saved. After `:must_reopen`, just open it again.

**Keep one WallMap open on a disk at a time.** If another has committed since yours was opened, your queries, surveys and erasures fail with `:must_reopen`. That's checked as each call begins, and the disk isn't locked, so calls on two maps mustn't overlap. Two that record at the same moment can both report success, and yet lose a survey or leave the whole map unable to open. Recording during another's `each_reading` can make that report damage.

**Every query reads both copies of the header,** and fails with `:must_reopen` if either is intact and has counted more surveys than your map. So an overtaken map gives no old answer, even if one copy has gone back to what it held before. A mirror that's spoiled, unreadable or older doesn't stop an up-to-date map's queries. Nothing can tell if both copies go back, or if page 0 does while the mirror is spoiled or unreadable.

**A disk is blank** exactly when no intact header lies anywhere within page 0, and every other page that starts in its first 2,097,152 bytes is all zeros. A page that can't be read doesn't count as zeros. Only a blank disk makes `open` fail with `:no_map`, or lets `create` succeed. If a disk isn't blank and neither page 0 nor page 1 begins with an intact header, `open` fails with `:damaged(0)`, `create` fails with `:not_blank`, and neither writes. A copy of the header that can't be read at all stops `open` with `:disk_failed`.

The rule can't see other data that's only on page 0, since a power cut during `create` may leave anything there, or only on pages that start after the first 2,097,152 bytes. So a map passes for blank if every page that starts in those bytes is zeroed, and one that has never had a reading can if just its two headers are.

**A disk from before surveys had days** opens with every reading undated, and keeps its format until its first dated survey. From then on, the older version's `open` fails with `:damaged(0)`, and its `create` with `:not_blank`, even after you start over. The version that had days but no `erase` fails in the same way while erasures have left a dated map with no page of days.

`SimulatedDisk` has `cut_power_after(operations)`, `restart(seed)`, `flip_bit(page, bit)` and `counts`, for your own tests. To use other storage, provide the `PageDisk` port in disk.stet.

## How it works
The readings are the leaves of a copy-on-write B-tree. For each child, a branch holds its checksum, its extent, its thinnest reading and whether it has a gap. Branches stay in memory, at a few percent of the size of the leaves, so besides the header and its mirror, `thinnest` reads at most two leaves, and `gaps` only those that have one.

Days are in a second tree, built by the same code, with one item for each unbroken stretch of one day. Its branches hold the earliest and latest day below each child. So `overdue` reads only the leaves that are partly overdue, and the check for a late survey only those that have a later day. One header names both trees.

The cost of days grows with each separate stretch of days, which takes as much room as a reading. A run without holes takes one more page with a day than without. Days add at most a third for a long first run with up to one hole for every four readings, and for a second run over a complete first with up to one for every six, since each of its holes keeps the older day. Equally thick neighbors count as one reading, and a reading that's joined with the older one in a hole doesn't count. Spot readings that never touch take twice the pages.

A survey is laid over each tree in one pass. Subtrees that it covers are detached unread, those that it doesn't touch are reused, and new pages go where the committed tree has none. An erasure is the same pass, with no readings to put in. Then come the header and its mirror, with a sync before, between and after them. Free pages aren't saved: `open` works them out from the branches, so a power cut can't leak any.

These times are for an 800-mile line with a reading for each foot (4.2 million), on a simulated disk with 4 KB pages. The last eight are after 10,000 one-foot digs, each on a day of its own. Slower runs took two or three times as long. To measure your own machine, run `stet build bench/main.stet -o tmp/bench && tmp/bench`.

| Call | Time |
|-|-:|
| `record`, the whole line | 45 ms |
| `record`, one foot | 9 µs |
| `record`, one reading over 100 miles | 14 µs |
| `open` | 0.5 ms |
| `thinnest`, over 1 to 400 miles | 0.5 µs |
| `gaps`, the whole line | 32 µs |
| `reading_at` | 1 µs |
| `record_dated`, the whole line | 45 ms |
| `record_dated`, one foot | 14 µs |
| `record_dated`, one reading over 100 miles | 33 µs |
| `record_dated`, the same refused as late | 1.5 µs |
| `days`, the whole line (20,000 stretches) | 210 µs |
| `overdue`, the whole line, when only its 42 gaps are | 18 µs |
| `overdue`, when all but the digs are (10,000 stretches) | 74 µs |
| `overdue`, when all of it is | 0.2 µs |
| `erase`, one foot | 13 µs |
| `erase`, 100 miles | 19 µs |

## What's proved
The proofs are about one call at a time, on a disk that nothing else is writing, and about calls that return. They allow a call to fail. So two things that you rely on are only tested: that a survey is saved and can be read back when nothing is wrong, and that a power cut leaves it whole or absent.

The rules on readings and days also assume that a page which passes its checksum is the one that was written there, and that the map is as its last survey or erasure left it. That `open` brings it back that way is only tested. A survey here is a call of `record` or `record_dated`. tree/line.stet defines a full scan, and tree/days.stet a position's day.

**Readings.**
- After a survey succeeds, each of its positions has the survey's thickness, and every other position is as it was.
- After an erasure succeeds, no position in its stretch has a reading, and every other position is as it was.
- After either, no two neighbors that touch are equally thick.
- `thinnest` returns the first of the thinnest readings that a full scan of the window would find, trimmed to it, or none if there's no reading there.
- `gaps` returns just the window's positions that have no reading, in order, with each gap as long as it can be.
- What a branch remembers is right: it has the first of the thinnest readings below it, its extent covers them all, and if it says that there's no gap, there's none.
- The check for overlaps refuses a survey exactly when it has one.

**Days.**
- After a survey succeeds, each of its positions has its day, or none after `record`, and every other position keeps what it had.
- After an erasure succeeds, no position in its stretch has a day, and every other keeps what it had.
- No position has a day without a reading.
- `record_dated` never succeeds if a position that it covers has a later day. When it fails with `Late`, that names the lowest such position and its day, nothing has been written, and the map needn't be reopened.
- `overdue` returns just the window's positions that have no reading from that day or later, in order, with each stretch as long as it can be. That includes all that have no reading at all.

**Queries.**
- `thinnest`, `gaps` and `overdue` fail only if the map has to be reopened, or the header or a leaf can't be read.
- A query succeeds only if one of the header's two copies on the disk still matches the open map. It has tried to read both, and neither is an intact header, for this page size, that has counted more surveys.

**Pages.**
- Between calls, each page but the header's two is either in use or spare (free or detached), and only once. So no page is handed out twice, and none is lost, even after `open` or a call that fails. The number that `free_pages` reports is only tested.
- A survey or an erasure never writes over a leaf or a branch that the saved map uses. It's refused a page only when none is spare.
- After `erase(everywhere)`, every page but the header's is spare.
- The bytes of a leaf, a branch or a header decode to what was encoded.

**Commits.** What's said here of a survey holds for an erasure too.
- A survey is committed only if both copies of the header on the disk still match the open map.
- Each copy of the header is written only after a sync of its own has succeeded.
- A survey is reported as saved only after both copies are written and synced, and they name the map's new trees and a count that's one higher. The exception is a survey with no readings, which isn't counted. An erasure is counted even if there was nothing to erase.
- A survey that fails leaves the open map's readings, days and count as they were. If it had begun to write the header, it fails with `:in_doubt`, and that map writes nothing more.
- Of the copies of the header that are intact, `open` takes the one with the higher count, or page 0 if they tie. It writes at most one copy, with the other's bytes, and syncs it before it succeeds.

**Blank disks.**
- `create` writes, and `open` fails with `:no_map`, only after reading every page that the rule covers and finding the disk blank. An intact header here is one that passes the same check of its magic and checksum as `open` makes.

## What's checked on every call
- That no position has two readings. A page's items are checked to be in order as it's written, with a panic if they aren't, and the proofs rest on that check. That it never fires is only tested.
- That the pages it reads aren't damaged. Each leaf or branch that's read has to match the CRC-32C in the link to it, and each header its own. Damage that leaves a CRC-32C unchanged isn't caught.

## What's only tested
- That `record` accepts a valid survey when there's room, and that `readings`, `each_reading` and `reading_at` match a full scan. They're compared, as `thinnest` and `gaps` are, with a model that has a cell for each position, on deep trees of pages from 256 to 440 bytes, on the largest pages, and at negative and huge positions. test/full_line.stet does the same for `record`, `readings`, `gaps` and `thinnest` on lines of 800 and 1,000 miles, with pages of 4,096, 4,099 and 65,536 bytes.
- That `record_dated` accepts a valid survey that isn't late, and that `days` matches a full scan. They're compared with the same model, as `overdue` is. One example shows that an overlap is reported before lateness.
- That `erase` succeeds when there's room, and that starting over needs no free page. Erasures are mixed with surveys and compared with the same model.
- That an undated map has the bytes that the older version wrote, and that a dated one has no header which that version knows, even after it's erased.
- That `open` rebuilds the trees that were committed, so that the proofs above carry on from where they left off.
- That a power cut leaves a survey or an erasure whole or absent, days included, and its neighbors alone. The power is cut at every write and sync of sample commits, at random in longer runs, and during recovery, with unsynced pages lost, torn or garbled.
- That damage is reported by its page, and never changes an answer or loses a saved survey unnoticed, even before or after a power cut on the same disk.
- That an overtaken map's queries fail with `:must_reopen` and not in some other way, and that an up-to-date map's still answer when the mirror is spoiled, unreadable or older. Every pair of such mishaps to the two copies is tried.
- That `create` succeeds on a blank disk, that a power cut during it leaves an empty map or a blank disk, and that a disk which isn't blank is refused with the failures above.
- That a map which has saved a reading isn't blank once its headers are spoiled, whatever surveys failed before its first saved one, and that one with a damaged page 0 isn't blank at the wrong page size.
- That a long overwrite or erasure is a small commit, that the tree stays balanced, and that a query or a refusal reads few pages. test/dated_line.stet counts the pages that days cost on 800 miles, and test/erased_line.stet those that erasing 500 of them costs.
