# Notes

## Open questions
- **Is a third promised for a second run that's as thick as the first at the edges of its holes?** Those readings are joined, so the thicknesses take fewer pages and the days no fewer. With a hole for every six readings, and both edges of each one joined, days add 40% (20,947 pages against 14,958 on 800 miles). The format is to be left alone, so README.md leaves such readings out of the six.

## Rules that must always hold
1. Every position has at most one reading, and it's from the last survey that was committed over it. If it has been erased since, it has none.
2. The thinnest spot that's reported is the one that a full scan would find, and so are the gaps.
3. After a power cut, a survey is all there or not there at all, the stretches beside it are as they were, and no survey that was reported as saved is lost.
4. Neighbors that touch and are equally thick are one stretch.
5. Overwriting or erasing many miles is one small commit, and every page that it detaches can be used again.
6. A damaged page is reported, and never read as a thickness or a day.
7. A position's thickness and its day come from the same survey, the last committed over it, even after a power cut, a full disk or a refusal.
8. The overdue stretches are exactly those that a full scan would find.
9. A dated survey never replaces a reading from a later day.
10. A map from before surveys had days opens with every reading undated. Once a dated survey has been reported as saved, that older version fails to open the disk, and doesn't take it for blank. Starting over doesn't let it back in.
11. After an erasure, no position in its stretch has a reading or a day, and every position outside it is as it was.
12. A power cut leaves an erasure whole or absent, and never takes back one that was reported as saved.
13. A map is created only on a disk that's blank by the rule in README.md, and surveys that failed before its first saved one never make it pass for blank.
14. A power cut while a map is created leaves an empty map or a blank disk.
15. No query gives an answer while a readable, intact header shows that the map has been overtaken.

## Other rules
- A survey is a list of readings, which are committed together. Where it has a hole, the older readings stay, with their days.
- A survey that overlaps itself is refused whole. That's checked first, then whether the map has to be reopened, and then whether the survey is late.
- An empty survey succeeds, writes nothing and isn't counted, with or without a day.
- Positions, thicknesses and days are whole numbers, in units that the caller chooses.
- There's no disk lock, so two maps that record at the same moment can both report success while one survey is lost.
- A position is any Int but the largest, and may be negative. A thickness of 0 is a reading, and not a gap.
- An erasure has no day, so it's never late. It takes away readings of any day, and a survey of any day can follow it.
- A commit needs free pages for what it writes before it gives any up, so on a full disk even an erasure, or a survey that would shrink the map, can fail with `disk_full`. So can an erasure that finds nothing to erase. Erasing the whole line needs no free page. A map's pages can be copied to a larger disk with the same page size, and opened there.
- Once a map has had a dated survey, every survey writes pages for its days too, even an undated one. That stops if all that was surveyed from then on is erased.
- The older version can open a map until its first dated survey, and reports `damaged(0)` after that.
- A damaged map doesn't open in part: one damaged branch stops `open`, and so does a copy of the header that can't be read or mended at all.
- A damaged leaf fails only the calls that read it, and a survey or an erasure that covers the whole leaf gets rid of it. Days have leaves of their own, and one of those may span the whole line. No query about thickness reads them, but any survey may, dated or not, and so may any erasure.
- A query fails with `disk_failed` if page 0 can't be read, as while the disk is down, unless the mirror shows that the map has to be reopened. It does too if its read of the mirror is canceled or times out, since that mirror might show a later survey.
- A mirror that was written for another page size counts as spoiled.
- A free page that can't be written fails each survey or erasure that takes it with `disk_failed`, even after reopening, however many others are free.
- `open` may write, to mend a copy of the header.
- Damage to one copy of the header loses nothing. If the map is open, its next `record` fails with `must_reopen`. If both copies are spoiled, as when the power fails while one is being written and the other is damaged before the map is opened again, `open` fails with `damaged(0)`.
- A map that has never had a reading can pass for blank if both headers are wiped, even if it has counted erasures.
- A page can't be read if the disk answers `failed`, so a blank disk that goes down partway through the check is refused that time as not blank. If page 0 can't be read, or any read is canceled or times out, `open` and `create` fail with `disk_failed`. If page 1 can't be read, `open` does too, and `create` fails with `not_blank`.
- A disk of fewer than two pages has no room for a map. If it's blank, `open` fails with `no_map` and `create` with `disk_full`. Otherwise they fail with `damaged(0)` and `not_blank`, whatever it holds.
- A `SimulatedDisk` keeps a copy of each write until the next sync, so its memory grows while surveys keep failing with `disk_full`.
