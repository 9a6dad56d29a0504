# Reviews
Each review describes the commit that it names. Bugs 1 to 3 have since been fixed, and the promise in bug 4 corrected. The owner has settled the rest: README.md has a new rule for blank disks, and the other gaps remain as limits.

## 2027-01-07, at 87489b1
Two bugs, each of which takes two unusual events together. I found no wrong answer from surveys, erasures, power cuts or a full disk alone.

### Bugs
**1. An overtaken map reports the old thinnest wall if page 0 goes back to an older header.** That's the fault which `open` already recovers from, in "a saved survey outlives a page 0 that has gone back to an older header".
- Input: on `SimulatedDisk(100)`, map A records 0..1000 at 460. Keep a copy of page 0. Open map B, and record 400..500 at 301, which is saved. Write the copy back to page 0, and sync. Query A.
- Right answer: `must_reopen`. README.md promises that once another map has committed, and says that damage never changes an answer. The mirror is intact, and has B's survey.
- What it did: `A.thinnest()` gave 460 at 0..1000, and `A.readings()` one reading, with no failure. A map opened just afterwards gave 301 at 400..500.

**2. A map with a saved survey can pass for a blank disk, if its first survey was cut short.**
- Input: on `SimulatedDisk(100)`, create a map, and call `cut_power_after(1)`. Recording 0..1000 at 460 on day 1 fails with `disk_failed`. Call `restart(0)`. With the same open map, as README.md allows, record 0..1000 at 301, which is saved. Write zeros over pages 0 and 1, and sync. Then call `open` and `create`.
- Right answer: `damaged(0)` and `not_blank`, which is what the same steps give without the failed survey. README.md says that a map whose headers are spoiled isn't taken for a blank disk. The three-page rule in NOTES.md is followed to the letter, but the only exception that it draws is a map that has never had a reading.
- What it did: `open` failed with `no_map`, and `create` succeeded. So the README's `open() catch :no_map { create() }` starts an empty map, and nobody is told that a survey was lost.

### For the owner to decide
README.md or NOTES.md names each of these. I tried them all.
- **Two maps that record at once can lose the whole map,** where NOTES.md speaks of one survey. Two tasks each opened a 5,000-foot map and recorded a dig, on a disk whose syncs took 1 to 4 ms. Both reported success in all 300 runs. In 183, one dig was lost. In 73, `open` failed with `damaged(29)`, so the earlier survey was out of reach too. Does the decision to have no lock stand at that price? README.md now gives it.
- **One damaged leaf of days can stop every survey, even a full repeat of the run.** Record each foot of 0..2000 and 2005..5000 on day 1, on 1,000 pages of 4,096 bytes, and flip a bit of page 28. A dig, a survey at 9000, a one-foot erasure, and the same run again, dated or not, all fail with `damaged(28)`. A survey that also covers the five missed feet works, but the failure doesn't say what stretch has to be covered. Should it?
- **A full disk can't erase a wrong reading.** On `SimulatedDisk(3)` with 0..1000 at 460 and 5000..5060 at 288, erasing 5000..5060 fails with `disk_full`, and so does erasing 7000..7060, where there's nothing. Erasing the whole line works.
- **An erasure lets an older report in.** Record 301 on day 200, and erase it. Then 460 on day 100 is accepted there.
- **The version before `erase` calls a dated map damaged once it has been erased whole.** At 5bee511, `open` gives `damaged(0)` and `create` gives `not_blank`. This is the open question in NOTES.md.
- **A `SimulatedDisk` grows while it's full.** Repeating an 800-mile survey that doesn't fit in 30,000 pages took 369 MB after one try, and 1,087 MB after 21.

### What I tried, and found right
- The README's example, in a new program that added the package.
- 450,000 random surveys, dated surveys and erasures, with every query compared to a model of my own after each. They had many ties and holes, pages of 256 to 4,096 bytes, power cuts (12,426 in doubt), full disks (13,801) and late reports (28,161). No page leaked.
- 4.2 million readings in order, reversed, shuffled, all equal, as spots and at huge positions, on pages of 256, 4,096 and 65,536 bytes, each followed by 10,000 digs and erasures. No call took a second, and on 4,096-byte pages no dig or erasure read and wrote more than 21 in all.
- Thinning a line by erasures from either end, and growing it at one end while erasing the other.
- A disk cut short, one with another page size, and one swapped under an open map. Recording a map's own readings into it, and erasing through a second map during `each_reading`, which failed partway as README.md warns.

### What's called proved
In a scratch copy, I made three slips at once, and `stet prove` still passed: every page got a wrong checksum, so that nothing could be read back; `create` took a disk for blank whenever its headers were spoiled; and `free_pages` miscounted. README.md now says that those jobs are only tested. A fourth slip, which left the days out of the header, was caught.

## 2027-01-08, at 9226101
This looked where the review above didn't. The code hasn't changed since, so its two bugs stand. There are two more: one loses a map but takes two mishaps together, and the other only costs pages. I found no wrong thickness, gap or day.

### Bugs
**3. A map with one damaged header passes for a blank disk if it's opened with the wrong page size.**
- Input: on `SimulatedDisk(1000)`, record each foot p of 0..100,000 at 455 + (p mod 15), and call `flip_bit(0, 100)`. Copy the same bytes to a disk with 512-byte pages, as a provider for a file would show them if it were given the wrong size. Run the README's `open() catch :no_map { create() }`, and record 400..500 at 301.
- Right answer: `open` fails with `wrong_page_size(4096)` or `damaged(0)`, and `create` with `not_blank`. Either mishap is harmless alone: without the flip it's `wrong_page_size(4096)`, and at the right size all 100,000 readings open. NOTES.md says that damage to one copy of the header loses nothing. Its three-page rule is followed, but this is neither of README.md's exceptions to "isn't taken for a blank disk".
- What it did: `open` failed with `no_map`, `create` succeeded, and the dig was saved in an empty map. Back on 4,096-byte pages, `open` then failed with `wrong_page_size(512)`, so the old map was out of reach. A map of one reading passed for blank at 512, 1,024, 16,384 and 65,536 bytes, but not at 2,048 or 8,192.

**4. A second dated run takes 40% more pages, where a third is the limit.**
- Input: on 100,000 pages of 4,096 bytes, record each foot p of 0..4,224,000 at 455 + (p mod 15) on day 100. On day 200, record the same feet at 440 + (p mod 13), leaving out those where p mod 5 is 0. Free the detached pages. Do the same without days on another disk, and compare the pages in use.
- Right answer: at most 27,921, a third more than the 20,941 without days. README.md and NOTES.md promise that of a long run with a hole for every four readings, and don't limit it to a line's first run.
- What it did: it took 29,327. A hole for every five readings is just over too, at 27,930, and one for every six is within the limit.

### For the owner to decide
README.md or NOTES.md names all but the third. I tried each.
- **Surveys go on being reported as saved in a map that can never open again.** Record 0..100,000 as in bug 3, keep the map open, and flip a bit of page 137, a branch. A dig at 90,000 is saved, and a full scan succeeds, so nothing gives warning. The next `open` fails with `damaged(137)` and `create` with `not_blank`, though every leaf is intact. A damaged branch of days shuts out the thicknesses too. Should there be a way to check a map, or to salvage one?
- **One unreadable header stops `open`, though the other is intact.** With a provider that can't read page 0, or page 1, `open` fails with `disk_failed`. So the mirror helps with wrong bytes, but not with a bad sector.
- **One free page that can't be written stops surveys, even after reopening.** On `SimulatedDisk(100)`, record 0..1000 at 460, and then fail each write to page 3. Six tries at a dig and one at an erasure all failed with `disk_failed`, with 97 pages free.
- **`create` writes over other data.** On a disk with data on pages 0, 3, 4 and 256, `open` gave `no_map`, and `create` and a survey overwrote pages 0 and 3. A partitioned drive can look like that. A 100,000-foot map whose first three pages are zeroed passes for blank too.
- **A day far in the future hides pipe from `overdue`.** Record 0..1000 on day 20,270,108, a date typed in place of a count. None of it is overdue for day 30,000, and a dig of 301 on day 20,830 is refused as late. The cure, an undated `record`, is never checked, so an old report of 460 sent that way replaced a dated 301.
- **A viewer that only calls `open` can report damage on a sound disk.** One task recorded ten digs while another opened the map 15 times, on a disk that stalled for 200 ms on one call in 30. In 3,000 runs, the viewer got `damaged` in 1,907, and the writer `must_reopen` in 112. No saved dig was lost, even with two viewers.

### What I tried, and found right
- A provider for a real file, with the process killed 300 times, 180 of them partway through its surveys and erasures. The readings, days and count always matched a model, and nothing that was reported as saved was lost.
- Today's version and the two before it (5bee511 and a6a0612), taking 4,500 random turns on shared files. Each matched the model, or refused a dated disk with `damaged(0)` and left the map as it was.
- 5,000 digs and erasures under deadlines that ran out at any point of a commit. In the 1,096 that ended in doubt, the count told the truth, and no page leaked.
- Three million readings, shuffled or in zigzag order, with both of the furthest positions among them, and each such survey doubled so that it overlaps itself. No call took a second.
- Copying one map into another on a second disk from inside `each_reading`. Erasing from the map that's being visited doesn't compile.
- The benchmark, against 5bee511. I saw no slowdown beyond this machine's noise, which was as much as twofold.

I didn't check what README.md calls proved, since the issue left that out.
