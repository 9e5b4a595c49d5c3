# Notes

## Rules that always hold
The tests cite these by number.

1. The graph stays inside the polygon, and leaves no part of the shape out.
2. Every point of the graph is equally near the two parts of the border that it names, and no other
   part is nearer. That distance is its half-width. All of this is true to within the accuracy.
3. Each branch's line starts and ends at its nodes, and `lines()` has each branch once.
4. However it's pruned, the graph is in one piece, with a loop around each hole, and has all of the
   spine. The spine has every loop and at most two tips. Without holes, it's one line or one point.
5. Stronger pruning keeps a subset of the same branches, and still has the whole polygon's area.
   Just the spine's branches have an infinite weight.
6. In a shape without holes, wherever the spine runs through a fork, no way that it passes by
   accounts for more area than a way that it takes, apart from rounding.
7. A corner that's left off the spine beside a loop never takes a long tail with it.
8. Every neck that's too narrow for the accuracy is reported with its place, however the axis is
   pruned. A route lists each of those that lies on it, ends included, apart from rounding.
9. A polygon that has no clear inside is refused, with the reason, and never traced wrongly.
10. A route is one unbroken line from join to join. It lies on the axis that it was asked of, with
    that axis's half-widths and sides, and never uses a stretch twice.
11. A route is nowhere narrower than the least half-width that was asked for. It fails as too narrow
    only when no way is wide enough, apart from rounding.
12. No way that's wide enough is shorter than the shortest route, and no way between any two points
    of the main channel is wider at its narrowest, apart from rounding.
13. A thinned line is some of the line's own points, unchanged and in order. It keeps both of its
    ends, so lines that met still meet. No point that's dropped is farther than the tolerance from
    the step that replaces it, in position or in half-width, apart from rounding.
14. At any tolerance, a thinned line stays inside the polygon, and passes each hole on the same side
    as the line did. So thinning never breaks a loop.

## Other rules

### How the spine is chosen
The spine is the core, and the ways from it along at most two limbs.

- The **core** is every loop, and what joins them. Without holes, it's the fork that the area
  balances on.
- A **limb** runs away from the core to a tip, and takes the heaviest way at each fork. A tie in
  weight may go either way.
- A limb's **cap** is its end, from the first fork where what's left of the limb is no longer than
  the shape is wide. A curve's length is taken as that of its chord.
- A fork in a cap is **major** if the limb passes by a branch there that's at least half as heavy as
  any other that it passes by in the cap. The spine ends at the last major fork.

Without holes, the two limbs are the heaviest that start at the core, even if they're all cap.
Whatever is left off is an ordinary side branch.

With holes, the two limbs are those with the largest tails.

- A limb's **mouth** is where the way along it, plus the width there, is least.
- Its **tail** is the part beyond its mouth, and counts only for the area there. So a corner that
  leads to a tail adds nothing to it. A limb whose cap starts no later than its mouth has no tail.
- Its **bulge** is the part before its tail, or all of it if it has none. The spine enters a bulge
  only to reach a tail.
- Limbs start at the core, and at each way that a bulge passes by. The cap of such a limb may start
  back in the bulge.
- Where the loops lie off to one side, as in a cove, the second limb may grow from the first one's
  tail, by a way that outweighs the way back to the loops. The first limb's cap then counts only
  from that fork on.
- If a tributary takes the place of a river's end, the spine stops at the last island on that side.

### Tracing
- A corner gets a branch however slight it is, even one that only rounding made. Such a branch
  weighs next to nothing.
- Where rings touch at a point, the refusal names two edges that meet there.
- The largest coordinate has to be between 1e-100 and 1e100, so that areas fit in a float.
- An accuracy below 1e-12 of the largest coordinate is refused, since floats can't meet it. So is
  NaN. A bad polygon is refused before a bad accuracy is.

### Necks
- A ring of even width is one neck, reported at one of its points. But a bend is wider than the
  stretches beside it, so a many-sided ring has a neck for each side, unless it's so thin that the
  difference is lost in rounding.
- Necks of exactly equal width may be listed in either order.
- A place that's only rounding away from an unresolved neck joins at that neck, if the axis has it.
- A route's necks are just as the axis lists them. Their sides aren't turned to face along it.

### Routes
- A join may fall within a step, along which the position and the half-width change evenly.
- Joins that are only rounding apart are the same, so their route is one point.
- A tie between joins, ways or narrowest points may go either way, except that the main channel
  keeps to the shortest route.
- A least half-width is compared exactly with the axis's own, with no allowance for rounding.
- Where two steps of a route meet, its sides are those of the step ahead.
- A place that isn't finite is refused before a bad least half-width is.
- Finding a route takes less time than tracing the shape did.

### Thinning
- A tolerance may be infinite. A bad one is refused even for a line of one point.
- A line and its reverse may keep different points, and a larger tolerance needn't keep a subset of
  what a smaller one does.
- Thinning a line takes less time than tracing the shape did.
