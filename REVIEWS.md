# Reviews

## 2027-01-07, at 87489b1
Two bugs, each of which takes two unusual events together. I found no wrong answer from surveys, erasures, power cuts or a full disk alone.

### Bugs
**1. An overtaken map reports the old thinnest wall if page 0 goes back to an older header.** That's the fault which `open` already recovers from, in "a saved survey outlives a page 0 that has gone back to an older header".
- Input: on `SimulatedDisk(100)`, map A records 0..1000 at 460. Keep a copy of page 0. Open map B, and record 400..500 at 301, which is saved. Write the copy back to page 0, and sync. Query A.
- Right answer: `must_reopen`. README.md promises that once another map has committed, and says that damage never changes an answer. The mirror is intact, and has B's survey.
- What it did: `A.thinnest()` gave 460 at 0..1000, and `A.readings()` one reading, with no failure. A map opened just afterwards gave 301 at 400..500.

**2. A map with a saved survey can pass for a blank disk, if its first survey was cut short.**
- Input: on `SimulatedDisk(100)`, create a map, and call `cut_power_after(1)`. Recording 0..1000 at 460 on day 1 fails with `disk_failed`. Call `restart(0)`. With the same open map, as README.md allows, record 0..1000 at 301, which is saved. Write zeros over pages 0 and 1, and sync. Then call `open` and `create`.
- Right answer: `damaged(0)` and `not_blank`, which is what the same steps give without the failed survey. README.md says that a map whose headers are spoiled isn't taken for a blank disk. The three-page rule in NOTES.md is followed to the letter, but the only exception that it draws is a map that has never had a reading.
- What it did: `open` failed with `no_map`, and `create` succeeded. So the README's `open() catch :no_map { create() }` starts an empty map, and nobody is told that a survey was lost.

### For the owner to decide
README.md or NOTES.md names each of these. I tried them all.
- **Two maps that record at once can lose the whole map,** where NOTES.md speaks of one survey. Two tasks each opened a 5,000-foot map and recorded a dig, on a disk whose syncs took 1 to 4 ms. Both reported success in all 300 runs. In 183, one dig was lost. In 73, `open` failed with `damaged(29)`, so the earlier survey was out of reach too. Does the decision to have no lock stand at that price? README.md now gives it.
- **One damaged leaf of days can stop every survey, even a full repeat of the run.** Record each foot of 0..2000 and 2005..5000 on day 1, on 1,000 pages of 4,096 bytes, and flip a bit of page 28. A dig, a survey at 9000, a one-foot erasure, and the same run again, dated or not, all fail with `damaged(28)`. A survey that also covers the five missed feet works, but the failure doesn't say what stretch has to be covered. Should it?
- **A full disk can't erase a wrong reading.** On `SimulatedDisk(3)` with 0..1000 at 460 and 5000..5060 at 288, erasing 5000..5060 fails with `disk_full`, and so does erasing 7000..7060, where there's nothing. Erasing the whole line works.
- **An erasure lets an older report in.** Record 301 on day 200, and erase it. Then 460 on day 100 is accepted there.
- **The version before `erase` calls a dated map damaged once it has been erased whole.** At 5bee511, `open` gives `damaged(0)` and `create` gives `not_blank`. This is the open question in NOTES.md.
- **A `SimulatedDisk` grows while it's full.** Repeating an 800-mile survey that doesn't fit in 30,000 pages took 369 MB after one try, and 1,087 MB after 21.

### What I tried, and found right
- The README's example, in a new program that added the package.
- 450,000 random surveys, dated surveys and erasures, with every query compared to a model of my own after each. They had many ties and holes, pages of 256 to 4,096 bytes, power cuts (12,426 in doubt), full disks (13,801) and late reports (28,161). No page leaked.
- 4.2 million readings in order, reversed, shuffled, all equal, as spots and at huge positions, on pages of 256, 4,096 and 65,536 bytes, each followed by 10,000 digs and erasures. No call took a second, and on 4,096-byte pages no dig or erasure read and wrote more than 21 in all.
- Thinning a line by erasures from either end, and growing it at one end while erasing the other.
- A disk cut short, one with another page size, and one swapped under an open map. Recording a map's own readings into it, and erasing through a second map during `each_reading`, which failed partway as README.md warns.

### What's called proved
In a scratch copy, I made three slips at once, and `stet prove` still passed: every page got a wrong checksum, so that nothing could be read back; `create` took a disk for blank whenever its headers were spoiled; and `free_pages` miscounted. README.md now says that those jobs are only tested. A fourth slip, which left the days out of the header, was caught.
