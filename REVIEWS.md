# Reviews

## 2027-01-08: independent review
Tried, through a program that imports the package:
- About 45,000 polygons, against a separate model with exact validity: pixel outlines, slivers, near
  misses, -0, closed rings, map coordinates and scales from 1e-90 to 1e90. None gave a wrong width,
  side, area, loop count or refusal, or a panic.
- About 45 kinds of large shape, at several sizes, to see how the time grows.
- Spines and necks of shapes with known answers, and each gap that NOTES.md names.
- Each sentence that README.md calls proved, against its claims. None says more than they do. The
  claims permit any choice of spine, any geometry and any running time.

### Bugs, all fixed
1. **Half a river was missing from its spine.** For a 100 by 4 river with an island in a cove
   halfway along, the spine should reach (2, 2) and (98, 2). It reached only (2, 2).
2. **A square spiral of 8,000 points took 35 seconds,** where a coast takes a quarter of one. Holes
   that wrap around each other were slow in the same way.
3. **A circle of 32,000 points with one missing took over 40 seconds,** and the whole circle one.
4. **A grille of 8,000 slots took over 40 seconds,** or one if its holes ran the other way round.

### Put to the owner, and all decided
NOTES.md has the rules.
- **Three kinds of shape are still slow.** README.md lists them. Each needs thousands of holes or
  hundreds of turns to show it. A bound for every shape would take another way of tracing.
  Decided: they stay as listed.
- **A thin tail was on the spine or not, by an accident.** A 100 by 10 bar with a hair 0.1 wide and 8
  long at x = 93 had a spine that turned up the hair. Divided and turned, it had one that ran to the
  bar's end. A 10 by 10 square with a tail 80 long, from y = 5 to 5.01, has only its center.
  Decided, and mended: without holes, area chooses at every fork.
- **Islands can still cost a river a short end,** if a larger tributary joins beside or between them.
  The alternative is to choose the two ends as if there were no holes, and then add the loops.
  Decided: the spine stays every loop, what joins them, and the two largest limbs beyond them.
- **A thin stretch with a dead end is no neck.** A strip 0.1 wide reports nothing at an accuracy of 1,
  and nor does that square's tail. Their lines are still inside the shape.
  Decided: that stays, and a neck is unresolved when its half-width is less than the accuracy.
- **A ring has a neck for each side.** One between two 64-sided circles reports 64.
  Decided: that stays.
- **A hole that touches the outline at a point is refused,** though common map formats allow it.
  Decided: that stays.
