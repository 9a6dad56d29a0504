# wallmap
This Stet package keeps the wall thickness along a pipeline, for programs that record inspection surveys. Each survey overwrites the stretches that it covers, and is saved whole or not at all, even if the power fails. You can then ask for the thinnest spot, for what has no reading, or for what's overdue.

## Recording a survey
Make a program, and add the package to it:
```sh
stet new walls tool empty
cd walls
stet add PATH/TO/wallmap pipeline/wallmap
```
Put this in src/main.stet, and run `stet run src/main.stet`. It records a mile of pipe on day 100, and a thinner stretch on day 200.
```stet
import pipeline/wallmap { Reading, Stretch, WallMap }
import pipeline/wallmap/disk { PageDisk }
import pipeline/wallmap/simulated_disk { SimulatedDisk }

fn main() {
  with PageDisk = SimulatedDisk(page_count: 1000) {
    var map = WallMap.open() catch :no_map { WallMap.create() }
    map.record_dated([Reading { stretch: Stretch(0, 5280), thickness: 462 }], day: 100)
    map.record_dated([Reading { stretch: Stretch(1200, 1260), thickness: 388 }], day: 200)

    if map.thinnest() is some(spot) { Console.print("{spot.thickness} at {spot.stretch}") }
    for gap in map.gaps(Stretch(0, 8000)) { Console.print("unsurveyed: {gap}") }
    for due in map.overdue(Stretch(0, 8000), day: 150) { Console.print("overdue: {due}") }
  }
}
```
It prints:
```text
388 at 1200..1260
unsurveyed: 5280..8000
overdue: 0..1200
overdue: 1260..8000
```
A `SimulatedDisk` lives in memory, and has `cut_power_after`, `restart`, `flip_bit` and `counts` for your own tests. demo/main.stet uses it to show a power cut. To use real storage, provide the `PageDisk` port in disk.stet.

Positions, thicknesses and days are whole numbers, in units that you choose. A stretch has its start and not its end, and a `Day` is from 0 to 2,147,483,647. `Stretch(a, b)` panics unless `a < b`, so check numbers from outside with `Stretch.checked` and `Day.of`.

| Call | What it does |
|-|-|
| `WallMap.create()` | It makes an empty map on a blank disk. |
| `WallMap.open()` | It opens the map as of its last commit, which is all that a power cut calls for. |
| `record(readings)` | It commits a survey, and leaves what that covers undated. The readings may come in any order, but can't overlap. |
| `record_dated(readings, day)` | It commits a survey with a day. If it covers a position that has a later day, it fails with `Late`. |
| `erase(stretch)` | It removes the readings and days there, and brings back none that were overwritten. `erase(everywhere)` starts over. |
| `thinnest(window)` | It returns the thinnest reading, or the first of several that tie. |
| `gaps(window)` | It lists the stretches that have no reading. |
| `overdue(window, day)` | It lists the stretches that have no reading from that day or later, which includes undated ones. |
| `days(window)` | It lists the surveyed stretches with their days. Neighbors that touch and have the same day, or none, are one stretch. |
| `readings(window)`, `each_reading(window, visit)` | They list or visit the readings. Neighbors that touch and are equally thick are one reading, whatever their days. |
| `reading_at(position)` | It returns the whole reading that has that position. |
| `free_detached(max_pages)` | It frees pages that long overwrites and erasures have detached. It's optional, since a commit frees what it needs. |
| `survey_count`, `free_pages()`, `detached_subtrees()` | They say how things stand. |

Answers are in order, and trimmed to the window. `thinnest`, `readings` and `days` take the whole line if you give no window.

If a survey or an erasure fails, the map is as it was and can still be used, with two exceptions. After `:must_reopen`, open it again. After `:in_doubt`, the disk failed during the commit, so open the map again and see whether `survey_count` has gone up.

## How it works
The readings are the leaves of a copy-on-write B-tree, and the days are in a second tree that's built by the same code. For each child, a branch holds its checksum, its extent, its thinnest reading or its earliest and latest days, and whether it has a gap. Branches stay in memory, at a few percent of the size of the leaves. So `thinnest` reads at most two leaves, `gaps` only those that have one, and `overdue` only those that are partly overdue.

A survey or an erasure is laid over each tree in one pass. Subtrees that it covers are detached unread, those that it doesn't touch are reused, and new pages go where the committed trees have none. It's committed by writing a header that names both trees to page 0, and then a mirror of it to page 1. Free pages aren't saved, since `open` works them out from the branches.

## What's proved
The proofs are about one call at a time, on a disk that nothing else is writing, and about calls that return. They allow a call to fail. The rules on readings and days also assume that a page which passes its checksum is the one that was written there, and that the map is as its last survey or erasure left it.

**Readings.**
- After a survey succeeds, each of its positions has the survey's thickness and its day, or no day after `record`. After an erasure succeeds, no position in its stretch has a reading or a day.
- After either, every other position is as it was, no position has a day without a reading, and no two neighbors that touch are equally thick.
- The check for overlaps refuses a survey exactly when it has one.
- `record_dated` never succeeds if a position that it covers has a later day. When it fails with `Late`, that names the lowest such position and its day, nothing has been written, and the map needn't be reopened.

**Queries.**
- `thinnest` returns the first of the thinnest readings that a full scan of the window would find, trimmed to it, or none if there's no reading there.
- `gaps` returns just the window's positions that have no reading, and `overdue` just those that have none from that day or later. Both are in order, with each stretch as long as it can be.
- Those three fail only if the map has to be reopened, or the header or a leaf can't be read.
- A query succeeds only if one of the header's two copies on the disk still matches the open map. It has tried to read both, and neither is an intact header, for this page size, that has counted more surveys.

**Pages.**
- What a branch remembers is right: it has the first of the thinnest readings below it, its extent covers them all, and if it says that there's no gap, there's none.
- Between calls, each page but the header's two is either in use or spare (free or detached), and only once, even after `open` or a call that fails. After `erase(everywhere)`, all of those are spare.
- A survey or an erasure never writes over a leaf or a branch that the saved map uses. It's refused a page only when none is spare.
- The bytes of a leaf, a branch or a header decode to what was encoded.

**Commits.** What's said here of a survey holds for an erasure too.
- A survey is committed only if both copies of the header on the disk still match the open map. Each copy is written only after a sync of its own has succeeded.
- A survey is reported as saved only after both copies are written and synced, and they name the map's new trees and a count that's one higher. The exception is a survey with no readings, which isn't counted. An erasure is counted even if there was nothing to erase.
- A survey that fails leaves the open map's readings, days and count as they were. If it had begun to write the header, it fails with `:in_doubt`, and that map writes nothing more.
- Of the copies of the header that are intact, `open` takes the one with the higher count, or page 0 if they tie. It writes at most one copy, with the other's bytes, and syncs it before it succeeds.
- `create` writes, and `open` fails with `:no_map`, only after reading the disk and finding it blank by the rule under Limits. An intact header there is one that passes the same check of its magic and checksum as `open` makes.

## What's checked on every call
- No position has two readings. A page's items are checked to be in order as it's written, with a panic if they aren't, and the proofs rest on that check. That it never fires is only tested.
- Each leaf or branch that's read has to match the CRC-32C in the link to it, and each header its own.

## What's only tested
- A valid survey or erasure is saved when there's room, and starting over needs no free page. `open` rebuilds the trees that were committed, so that the proofs carry on from where they left off.
- `readings`, `each_reading`, `reading_at` and `days` match a full scan. The queries are compared with a model that has a cell for each position, on pages from 256 to 440 bytes and at negative and huge positions. Undated maps are also compared on the largest pages, and their `readings`, `gaps` and `thinnest` on lines of 800 and 1,000 miles.
- A power cut leaves a survey or an erasure whole or absent, days included, and its neighbors alone. The power is cut at every write and sync of sample commits, at random in longer runs, and during recovery, with unsynced pages lost, torn or garbled.
- Damage is reported by its page, and never changes an answer or loses a saved survey unnoticed, even before or after a power cut.
- An overtaken map's queries fail with `:must_reopen` and not in some other way. An up-to-date map's still answer when the mirror is spoiled, unreadable or older.
- `create` succeeds on a blank disk, a power cut during it leaves an empty map or a blank disk, and other disks are refused with the failures below. A map that has saved a reading isn't blank once its headers are spoiled, nor is one with a damaged page 0 at the wrong page size.
- An undated map has the bytes that the version before days wrote, and a dated one has no header which that version knows.
- A long overwrite or erasure is a small commit, the tree stays balanced, a query or a refusal reads few pages, and `free_pages` counts right.

To run the proofs and the tests, use `stet prove --thorough` and `stet test --thorough --scripts`.

## Limits
These are the main ones. NOTES.md has the finer rules on full and failing disks.

**The disk isn't locked,** so keep one WallMap open on it at a time. If another has committed since yours was opened, your queries, surveys and erasures fail with `:must_reopen`. That's only checked as each call begins, so calls on two maps mustn't overlap.
- Two maps that record at the same moment can both report success, and yet lose a survey or leave the whole map unable to open.
- A program that only opens the map while another records can be told of damage on a sound disk. So can one that's in `each_reading`.
- An overtaken map can't tell if both copies of the header go back to what they held before, or if page 0 does while the mirror is spoiled or unreadable.

**Some damage goes unnoticed, and some stops `open`.**
- A map that's already open goes on saving without warning after a branch is damaged, though it may never open again.
- A copy of the header that can't be read at all stops `open` with `:disk_failed`, even if the other is intact.
- Damage that leaves a CRC-32C unchanged isn't caught.

**A day isn't checked against a calendar.** One that's far in the future keeps that pipe from being overdue, and makes real surveys late. To clear it, `record` that stretch with no day.

**Only the start of a disk shows whether it's blank.** It's blank exactly when no intact header lies anywhere within page 0, and every other page that starts in its first 2,097,152 bytes can be read and is all zeros. If it isn't blank and neither page 0 nor page 1 begins with an intact header, `open` fails with `:damaged(0)`, `create` fails with `:not_blank`, and neither writes.
- The rule can't see other data that's only on page 0, where a power cut during `create` may leave anything, or only on later pages than it covers.
- A map passes for blank if every page that starts in those bytes is zeroed. One that has never had a reading can if just its two headers are.

**Each separate stretch of days takes as much room as a reading.** A run without holes takes one more page with a day than without, but spot readings that never touch take twice the pages. Days add at most a third to a long first run with up to one hole for every four readings, and to a second run over a complete first with up to one for every six. Equally thick neighbors count as one reading, and a reading that's joined with an older one doesn't count toward the six.

**Older versions can't open every map.** A disk from before surveys had days opens with every reading undated, and keeps its format until its first dated survey. From then on, that version's `open` fails with `:damaged(0)`, and its `create` with `:not_blank`, even after you start over. The version that had days but no `erase` fails in the same way while erasures have left a dated map with no page of days.

## Speed
These times are for an 800-mile line with a reading for each foot (4.2 million), on a simulated disk with 4 KB pages. The last eight are after 10,000 one-foot digs, each on a day of its own. Slower runs took two or three times as long. To measure your own machine, run `stet build bench/main.stet -o tmp/bench && tmp/bench`.

| Call | Time |
|-|-:|
| `record`, the whole line | 45 ms |
| `record`, one foot | 9 µs |
| `record`, one reading over 100 miles | 14 µs |
| `open` | 0.5 ms |
| `thinnest`, over 1 to 400 miles | 0.5 µs |
| `gaps`, the whole line | 32 µs |
| `reading_at` | 1 µs |
| `record_dated`, the whole line | 45 ms |
| `record_dated`, one foot | 14 µs |
| `record_dated`, one reading over 100 miles | 33 µs |
| `record_dated`, the same refused as late | 1.5 µs |
| `days`, the whole line (20,000 stretches) | 210 µs |
| `overdue`, the whole line, when only its 42 gaps are | 18 µs |
| `overdue`, when all but the digs are (10,000 stretches) | 74 µs |
| `overdue`, when all of it is | 0.2 µs |
| `erase`, one foot | 13 µs |
| `erase`, 100 miles | 19 µs |
