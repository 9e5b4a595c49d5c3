# Notes

## Open questions
None.

## Rules that always hold
1. The graph stays inside the polygon.
2. Every point of the graph is equally near the two parts of the border that it names, and no other
   part is nearer. That distance is its half-width. All of this is true to within the accuracy.
3. The graph is in one piece, with a loop around each hole, and no part of the shape is left out.
4. Pruning never disconnects the graph, and never breaks a loop.
5. Stronger pruning keeps a subset of the same branches.
6. Every neck that's too narrow for the accuracy is reported, with its place.
7. A polygon that has no clear inside is refused, with the reason, and never traced wrongly.
8. Each branch's line starts and ends at its nodes, and `lines()` has each branch once.
9. Just the spine's branches have an infinite weight.
10. A pruned axis still has the whole polygon's area and unresolved necks.
11. In a shape without holes, wherever the spine runs through a fork, no way that it passes by
    accounts for more area than a way that it takes, apart from rounding.
12. The spine of a shape without holes is one line or one point. Every pruning keeps all of it.
13. A route is one unbroken line from join to join. It lies on the axis that it was asked of, with
    that axis's half-widths and sides, and never uses a stretch twice.
14. A route is nowhere narrower than the least half-width that was asked for. It fails as too narrow
    only when no way is wide enough, apart from rounding.
15. No way that's wide enough is shorter than the shortest route, and none is wider at its narrowest
    than the main channel, apart from rounding.
16. A thinned line is some of the line's own points, unchanged and in order. It keeps both of its
    ends, so lines that met still meet.
17. No point that's dropped is farther than the tolerance from the step that replaces it, in position
    or in half-width, apart from rounding.
18. At any tolerance, a thinned line stays inside the polygon, and passes each hole on the same side
    as the line did. So thinning never breaks a loop.
19. A corner that's left off the spine as a mere bulge beside a loop never takes a long tail with it.
20. The spine has every loop, and at most two tips.
21. A route lists every unresolved neck that lies on it, ends included, apart from rounding.

## Other rules
- A neck is unresolved when its half-width is less than the accuracy. It's reported, and the graph
  still runs through it. Necks of exactly equal width may be listed in either order.
- A neck is a place from which the shape widens both ways. A strip, a tip or a dead end that's
  merely thin isn't one. A corridor or a ring of even width is one neck, reported at one of its
  points. A bend is wider than the stretches beside it, so a many-sided ring has a neck for each
  side, unless it's so thin that the difference is lost in rounding.
- A limb takes the heaviest way at each fork. A tie in weight may go either way.
- Without holes, the limbs start at the fork that the area balances on. They're the two heaviest
  there, whether or not they're all cap. A tail that's left off is an ordinary side branch.
- A hair at the very tip of a corner may be on the spine, since that's where area leads. With a hair
  0.1 by 8 on its top at x = 99.4, a 100 by 10 bar's spine ends at (99.45, 17.95).
- With holes, the spine is every loop, what joins them, and the two largest limbs beyond them. So a
  tributary that joins beside or between islands takes the place of an end that's smaller than it,
  and the spine then stops at the last island.
- With holes, a limb counts only for the area beyond its mouth. That's where the way along it, plus
  the width there, is least, so a corner that leads to a tail adds nothing to it.
- With holes, what comes before a limb's mouth is only a bulge, and so is all of a limb whose cap
  starts no later. Each way that a bulge passes by starts a limb of its own, whose cap may start
  back in the bulge. The spine enters a bulge only to reach such a limb, or the mouth.
- Where the loops lie off to one side, as in a cove, the second limb may grow from the first, by a
  way that outweighs the way back to the loops. The first limb's cap starts no earlier.
- The spine ends at the last major fork in a limb's cap, which is the part that's no longer than
  the shape is wide there. A curve's length is taken as that of its chord.
- A fork in a cap is major if the limb passes by a branch there that's at least half as heavy as any
  other that it passes by in the cap.
- A corner gets a branch however slight it is, even one that only rounding made. Such a branch
  weighs next to nothing.
- Rings that touch at a point are refused, and two edges that meet there are named.
- The three kinds of shape that README.md lists as slow may stay slow.
- The largest coordinate has to be between 1e-100 and 1e100, so that areas fit in a float.
- An accuracy below 1e-12 of the largest coordinate is refused, since floats can't meet it. So is NaN.
- A place joins the axis where its distance from the axis, less the half-width there, is least.
  Positions and half-widths change evenly along a step, and a join may fall within one.
- Joins that are only rounding apart are the same, so their route is one point.
- A place that's only rounding away from an unresolved neck joins at that neck, if the axis has it.
- Between any two points of the main channel, no other way is wider at its narrowest, apart from
  rounding. It leaves the shortest route only for a way that's wider than the stretch that it avoids.
- A least half-width never moves the joins or the main channel. It's compared exactly with the axis's
  half-widths, so a way that rounding has left just under it is too narrow.
- Any other tie between joins, ways or narrowest points may go either way.
- A route's necks are just as the axis lists them. Their sides aren't turned to face along the route.
- A route lists a corridor's neck only if it reaches the point where that neck is reported. Its
  narrowest point shows the width anyway.
- Where two steps of a route meet, its sides are those of the step ahead.
- A place that isn't finite is refused before a bad least half-width is.
- Finding a route takes less time than tracing the shape did.
- A tolerance may be infinite. One that's negative or NaN is refused, even for a line of one point.
- Thinning needn't keep the fewest points. A line and its reverse may keep different ones, and a
  larger tolerance needn't keep a subset of what a smaller one does.
- Thinning a line takes less time than tracing the shape did.
