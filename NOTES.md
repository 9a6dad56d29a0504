# Notes

## Rules that must always hold
1. Every position has at most one reading. Its thickness and its day both come from the last survey that was committed over it, even after a power cut, a full disk or a refusal. An erasure takes both from each position in its stretch, and leaves every other position as it was.
2. The thinnest spot, the gaps and the overdue stretches are exactly those that a full scan would find.
3. A power cut leaves a survey or an erasure whole or absent, and the stretches beside it as they were. It never takes back one that was reported as saved. One during `create` leaves an empty map or a blank disk.
4. Neighbors that touch and are equally thick are one stretch.
5. Overwriting or erasing many miles is one small commit, and every page that it detaches can be used again.
6. A damaged page is reported, and never read as a thickness or a day.
7. A dated survey never replaces a reading from a later day.
8. A map from before surveys had days opens with every reading undated. Once a dated survey has been reported as saved, that older version fails to open the disk, and doesn't take it for blank, even after starting over.
9. A map is created only on a disk that's blank by the rule in README.md, and surveys that failed before its first saved one never make it pass for blank.
10. No query gives an answer while a readable, intact header shows that the map has been overtaken.

## Other rules
**Surveys and erasures.**
- A survey is checked first for overlaps, then for whether the map has to be reopened, and then for whether it's late.
- An empty survey, with or without a day, succeeds and writes nothing, unless the map has to be reopened or a header can't be read.
- A position is any Int but the largest, and may be negative. A thickness of 0 is a reading, and not a gap.
- An erasure has no day, so it's never late. It takes away readings of any day, and a survey of any day can follow it.

**Space.**
- A commit needs free pages for what it writes before it gives any up. So on a full disk even a survey that would shrink the map can fail with `disk_full`, and so can an erasure, even one that finds nothing to erase.
- A map's pages can be copied to a larger disk with the same page size, and opened there.
- Once a map has had a dated survey, every survey writes pages for its days too, even an undated one. That stops if all that was surveyed from then on is erased.
- A disk of fewer than two pages has no room for a map. If it's blank, `open` fails with `no_map` and `create` with `disk_full`. Otherwise they fail with `damaged(0)` and `not_blank`, whatever it holds.
- A `SimulatedDisk` keeps a copy of each write until the next sync, so its memory grows while surveys keep failing with `disk_full`.

**Damage.**
- A damaged map doesn't open in part: one damaged branch stops `open`, and so does a copy of the header that can't be mended.
- A damaged leaf fails only the calls that read it, and a survey or an erasure that covers the whole leaf gets rid of it. Days have leaves of their own, and one of those may span the whole line. No query about thickness reads them, but any survey may, dated or not, and so may any erasure.
- Damage to one copy of the header loses nothing. If the map is open, its next survey or erasure fails with `must_reopen`. Both copies can be spoiled if the power fails while one is being written, and the other is damaged before the map is opened again.
- A mirror that was written for another page size counts as spoiled.

**Pages that can't be read or written.**
- A page can't be read if the disk answers `failed`, so a blank disk that goes down partway through the check is refused that time as not blank.
- If page 0 can't be read, or any read is canceled or times out, `open` and `create` fail with `disk_failed`. If only page 1 can't be read, `create` fails with `not_blank`.
- A query fails with `disk_failed` if page 0 can't be read, as while the disk is down, unless the mirror shows that the map has to be reopened. It does too if its read of the mirror is canceled or times out, since that mirror might show a later survey.
- A free page that can't be written fails each survey or erasure that takes it with `disk_failed`, even after reopening, however many others are free.
