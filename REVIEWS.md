# Reviews

## 2027-01-08: independent review
Tried, through a program that imports the package:
- About 45,000 polygons, against a separate model with exact validity: pixel outlines, slivers, near
  misses, -0, closed rings, map coordinates and scales from 1e-90 to 1e90. None gave a wrong width,
  side, area, loop count or refusal, or a panic.
- About 45 kinds of large shape, at several sizes, to see how the time grows.
- Spines and necks of shapes with known answers, and each gap that NOTES.md names.
- Each sentence that README.md calls proved, against its claims. None says more than they do. The
  claims permit any choice of spine, any geometry and any running time.

### Bugs, all fixed
1. **Half a river was missing from its spine.** For a 100 by 4 river with an island in a cove
   halfway along, the spine should reach (2, 2) and (98, 2). It reached only (2, 2).
2. **A square spiral of 8,000 points took 35 seconds,** where a coast takes a quarter of one. Holes
   that wrap around each other were slow in the same way.
3. **A circle of 32,000 points with one missing took over 40 seconds,** and the whole circle one.
4. **A grille of 8,000 slots took over 40 seconds,** or one if its holes ran the other way round.

### Put to the owner, and all decided
NOTES.md has the rules.
- **Three kinds of shape are still slow.** README.md lists them. Each needs thousands of holes or
  hundreds of turns to show it. A bound for every shape would take another way of tracing.
  Decided: they stay as listed.
- **A thin tail was on the spine or not, by an accident.** A 100 by 10 bar with a hair 0.1 wide and 8
  long at x = 93 had a spine that turned up the hair. Divided and turned, it had one that ran to the
  bar's end. A 10 by 10 square with a tail 80 long, from y = 5 to 5.01, has only its center.
  Decided, and mended: without holes, area chooses at every fork.
- **Islands can still cost a river a short end,** if a larger tributary joins beside or between them.
  The alternative is to choose the two ends as if there were no holes, and then add the loops.
  Decided: the spine stays every loop, what joins them, and the two largest limbs beyond them.
- **A thin stretch with a dead end is no neck.** A strip 0.1 wide reports nothing at an accuracy of 1,
  and nor does that square's tail. Their lines are still inside the shape.
  Decided: that stays, and a neck is unresolved when its half-width is less than the accuracy.
- **A ring has a neck for each side.** One between two 64-sided circles reports 64.
  Decided: that stays.
- **A hole that touches the outline at a point is refused,** though common map formats allow it.
  Decided: that stays.

## 2027-01-08: second independent review, after routes and thinning
Tried, through a program that imports the package:
- About 55,000 polygons, whole and pruned, against a separate model of joins, routes, necks and
  thinning: pixel outlines, stars, rings, near ties and map coordinates. That's 880,000 routes, and
  5 million lines thinned at tolerances from 0 to infinity. Only bug 3 turned up. No thinned line
  crossed land or itself, or skipped an island, and nothing panicked.
- About 3,000 shapes made of arcs, at scales from 1e-95 to 1e95, for their widths, areas and loops.
- About 55 kinds of large shape, at several sizes. Wherever they were timed, routes and thinning
  took less time than tracing, even for a few corners at the finest accuracy.
- README.md's three examples, spines with known answers, and the gaps named for routes and thinning.
- Each sentence that README.md calls proved. The claims permit a route that's always one point, or
  always too narrow, and a thinning that drops nothing. README.md now says so.

### Bugs, all fixed
Below, box(a, b, c, d) is the ring (a, b), (c, b), (c, d), (a, d). Times are processor time.

1. **A straight row of small holes in open water takes minutes,** as for the piles of a pier.
   - Input: for n holes, the outline box(0, 0, 4n + 4, 4n), and the holes box(4i + 3, 2n, 4i + 4,
     2n + 1) for i from 0 to n - 1, at an accuracy of 0.01.
   - Right: a few seconds. It's none of the three kinds of shape that may stay slow. With each hole
     moved up or down at random by at most 0.1, n = 10,000 takes under 4 seconds.
   - Seen: 11 seconds for n = 2,500, 52 for 5,000 and 194 for 10,000. It's as slow when turned.
     4,000 diamonds in a row take 92 seconds, 2,000 twelve-sided holes take 49, and 4,000 squares
     along a gentle wave take 19.
2. **A field of 25,000 holes takes 100 seconds if it has open water around it.**
   - Input: the holes box(4i, 4j, 4i + 1, 4j + 1) for i and j from 0 to 157, in the outline
     box(-632, -632, 1264, 1264), at an accuracy of 0.01.
   - Right: about 18 seconds at most. README.md gives a field of 25,000 holes up to six times a
     coastline's 3 seconds, and the same holes in box(-2, -2, 634, 634) take 7.
   - Seen: 101 seconds. In the same proportions, 2,500 holes take 3 seconds and 10,000 take 26.
3. **A route to an unresolved neck's own position may not list that neck.** This one is small.
   - Input: the outline (-6, -8), (0, 0), (12, -9), (15, -5), (-5, 10), (-2, 14), (-6, 17), (-9, 13),
     (-13, 16), (-16, 12), (-4, 3), (-10, -5), at an accuracy of 3. Ask for either kind of route
     from (-6, -8) to `axis.unresolved_necks[0].position`, which is (-2.5, 5.000000000000002).
   - Right: the route lists that neck. The place is the very point where it's reported, and joins
     that are only rounding apart are the same.
   - Seen: the route ends at (-2.499999999999999, 5.000000000000001), and lists no necks. That
     happened for 9 of 1,143 necks in slanted corridors with whole coordinates.

### Put to the owner
Each stays as it is, and README.md gives it as a limit.
- **A boat that exactly fits may be refused.** The outline (-16, -12), (0, 0), (36, -48), (44, -42),
  (-10, 30), (-18, 24), (-6, 8), (-22, -4) has a channel exactly 10 wide. A route from (22, -21) to
  (-11, 23) with a least half-width of 5 fails, at 4.999999999999998. NOTES.md allows that, but
  README.md only says that an equal half-width is enough. It was rare, and only in slanted channels.
- **Near a rough bank, a boat is nearly always refused on the whole axis.** On the ticket's river,
  which is over 60 wide, a least half-width of 20 failed for 98 of 100 places just off the bank.
  Pruned at 1% of the area, it failed for none.
- **A place in a pruned-off arm joins across land, and nothing in the route says so.** Take (0, 0),
  (200, 0), (200, 40), (54, 40), (54, 44), (150, 44), (150, 48), (50, 48), (50, 40), (0, 40). From
  (140, 46) to (180, 20) is 241 on the whole axis, and 40 on the spine.

Thinning's gaps did no harm here. No two thinned lines crossed in 40,000 small shapes, and a neck of
half-width 0.1 in a channel of half-width 10 still showed as 0.14 at a tolerance of 3.

## 2027-01-08: third independent review, of fonts, spines and rings of slots
The code is the same as in the second review, whose bugs aren't repeated here.

Tried, through a program that imports the package:
- About 78,000 outlines of real letters from 22 fonts, as drawn, slanted and snapped to a grid, at
  accuracies up to infinity. Separate checks found no wrong width, side, weight, area, loop count or
  neck, and nothing panicked. The 406 that were refused weren't checked.
- About 5,500 letters against copies that were turned, mirrored, reversed, moved to map coordinates
  and had their edges divided. Routes on the whole axis agreed. Four spines didn't (see below), and
  three lists of necks were one short at map coordinates. The one looked into was only rounding deep.
- Pictures of about 250 spines: letters, and lakes and rivers with an island in various places.
- 6,000 shapes of size 1 with edges or gaps as small as 5e-324. No wrong answer or panic showed.
- About 110 kinds of large shape, such as pixel outlines, gears, viewsheds and towns.
- The demo, and a JavaScript build, which gave the same digits as a native one on 162 shapes.
  WebAssembly wasn't tried, since the engine here couldn't run the caller.

### Bugs, all fixed
As before, box(a, b, c, d) is the ring (a, b), (c, b), (c, d), (a, d). Times are processor time.

1. **A lake with an island can lose its river from the spine, and keep two small ditches instead.**
   - Input: the outline (0, 0), (30, 0), (30, -30), (31, -30), (31, 0), (60, 0), (60, -30),
     (61, -30), (61, 0), (100, 0), (100, 60), (76, 60), (76, 260), (75, 260), (75, 60), (0, 60),
     with the hole box(49, 29, 51, 31), at an accuracy of 0.001. Ask for `spine()`.
   - Right: the spine runs up the river, to (75.5, 259.5). README.md gives it the two largest limbs
     beyond the loops. The river is 200 long, and the ditches are as wide and only 30 long. With the
     river's mouth at x = 72 or 80 in place of 75, the spine does run to its end.
   - Seen: the spine ends in the two ditches, at (30.5, -29.5) and (60.5, -29.5), and has none of
     the river. Without the ditches it's just the loop, for a mouth at any whole x from 75 to 79.
   - The small print on limbs and caps in NOTES.md does lead to this answer, so it may have to
     change too. README.md says that a thin tail is lost to a corner only "without holes", and
     a test says that "beside a loop, a thin tail counts for more than a large corner".
2. **An even ring of slots, as on a dial, takes time that grows with nearly their square.** It only
   hurts at the largest sizes.
   - Input: a ring between regular 360-sided polygons about (0, 0), with corners 1,100 and 800 from
     the center. For i from 0 to n - 1, a four-cornered hole runs from radius 900 to 1,000, between
     the angles 2πi / n and 2π(i + 0.5) / n. The accuracy is 0.01.
   - Right: about 18 seconds at most for n = 25,000, as README.md gives for that many holes. The
     slots are even and there's an island in the middle, so it's none of the three slow kinds. With
     each slot moved in or out at random by at most 0.1, it takes 11 seconds.
   - Seen: 8 seconds for n = 6,250, 31 for 12,500, and 97 to 111 for 25,000.
   - Also slow at 100,000 points, where a coastline takes 3 seconds: a star whose corners are 10 and
     1,000 from its center by turns (44 seconds), and one island with a row of 25,000 even piers
     facing open water (50).

### Put to the owner
Each stays as it is, and README.md gives it as a limit.
- **The main channel wanders far for gains that are much finer than the accuracy.** Take
  box(0, 0, 202, 202) with the holes box(10i + 2, 10j + 2, 10i + 10, 10j + 10) for i and j from 0 to
  19, and go from (11, 101) to (191, 101) on its spine, at an accuracy of 0.01. That's 180, straight
  along one canal. Turn it all by 10 degrees and round the corners to three decimals, as a map file
  would. The main channel is then 619 long, to gain 0.0001 of half-width. Over 89 angles, the median
  was 320 and the worst 759. Should widths within the accuracy count as equal?
- **Dividing a straight edge can change the spine,** since a curve's length is taken as its chord's.
  The arrow (0, -10), (100, -10), (100, -22), (122, 0), (100, 22), (100, 10), (0, 10) has a straight
  spine that ends at (105.71, 0). With (111, -11) and (111, 11) added on its head's edges, the spine
  turns up a barb to (100, 22). Most arrows that were tried take a barb either way. Two squat shapes
  also had a spine of one point become a short line, once they were divided and turned.
