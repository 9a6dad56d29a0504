# Notes

## Open questions
- **Is a survey one reading or many?** SPEC.md could mean either, so a survey is a list of readings, and all of them are committed together. Where it has a hole between two readings, the older readings there stay.
- **What if two readings of one survey overlap?** Neither is the later one, so the whole survey is refused.
- **What are the units?** SPEC.md names none. Positions and thicknesses are whole numbers, in units that the caller chooses.

## Rules that must always hold
1. Every position has at most one reading, and it's from the last survey that was committed over it.
2. The thinnest spot that's reported is the one that a full scan would find, and so are the gaps.
3. After a power cut, a survey is all there or not there at all, the stretches beside it are as they were, and no survey that was reported as saved is lost.
4. Neighbors that touch and are equally thick are one stretch.
5. Overwriting many miles is one small commit, and every page that it detaches can be used again.
6. A damaged page is reported, and never read as a thickness.
