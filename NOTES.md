# Notes

## Open questions
- **Is a survey one reading or many?** SPEC.md could mean either, so a survey is a list of readings, and all of them are committed together. Where it has a hole between two readings, the older readings there stay.
- **What if two readings of one survey overlap?** Neither is the later one, so the whole survey is refused.
- **What are the units?** SPEC.md names none. Positions and thicknesses are whole numbers, in units that the caller chooses.
- **Will several tasks or programs use one disk at once?** Nothing locks it, so two maps that record at the same moment can both report success while one survey is lost. Tasks can't share a `SimulatedDisk`, so that takes a provider of the caller's own. The alternative is a lock in the `PageDisk` port, which every provider would have to supply.
- **Should a damaged map open in part?** One damaged branch stops `open`, and so does a copy of the header that can't be read or mended at all. The alternative is a read-only way to open what's left, which names the stretches that are lost.
- **Should a full disk always accept a survey that shrinks the map?** It doesn't. The alternative is to hold a few pages back, and refuse other surveys sooner.
- **How sure must `create` be that a disk is blank?** It looks at three pages, so it writes over a map that has had all three zeroed, and over foreign data that leaves pages 1 and 2 as zeros. The alternative is to read the whole disk.

## Rules that must always hold
1. Every position has at most one reading, and it's from the last survey that was committed over it.
2. The thinnest spot that's reported is the one that a full scan would find, and so are the gaps.
3. After a power cut, a survey is all there or not there at all, the stretches beside it are as they were, and no survey that was reported as saved is lost.
4. Neighbors that touch and are equally thick are one stretch.
5. Overwriting many miles is one small commit, and every page that it detaches can be used again.
6. A damaged page is reported, and never read as a thickness.

## Other rules
- An empty survey succeeds, writes nothing and isn't counted.
- A position is any Int but the largest, and may be negative. A thickness of 0 is a reading, and not a gap.
- A reading can be overwritten, but not erased.
- A commit needs free pages for what it writes before it gives any up, so on a full disk even a survey that would shrink the map can fail with `disk_full`. A map's pages can be copied to a larger disk with the same page size, and opened there.
- A damaged branch stops the map from opening. A damaged leaf fails only the calls that read it, and a survey that covers the whole leaf replaces it.
- Every query reads the header, so it fails with `disk_failed` while the disk is down.
- `open` may write, to mend a copy of the header.
- Damage to one copy of the header loses nothing. If the map is open, its next `record` fails with `must_reopen`. If both copies are spoiled, as when the power fails while one is being written and the other is damaged before the map is opened again, `open` fails with `damaged(0)`.
- A disk counts as blank if pages 1 and 2 are all zeros and page 0 holds no header, since that's what a power cut during `create` can leave.
- A `SimulatedDisk` keeps a copy of each write until the next sync, so its memory grows while surveys keep failing with `disk_full`.
