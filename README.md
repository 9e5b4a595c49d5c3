# centerlines
This package finds the line that runs down the middle of a long, irregular shape, such as a river, a
road or a letter. You give it a polygon, which may have holes. It returns the *medial axis*, a
branching graph of the places that are equally near two parts of the border. Every point has a
*half-width*, which is its distance from the border.

You can then prune the graph to its main *spine*, find a route along it, or thin its lines for a
map. The geometry is only tested, while some rules of pruning, routes and thinning are
[proved](#whats-proved-and-whats-only-tested).

## Finding a centerline
Add the package to your project with `stet add PATH/TO/THIS/FOLDER local/centerlines`. Save this
program as main.stet, and run it with `stet run main.stet`.

```stet
import local/centerlines { Point, Polygon, medial_axis }

fn main() {
  // A strip with a deep notch in its top.
  corners = [(0, 0), (40, 0), (40, 8), (22, 8), (20, 1), (18, 8), (0, 8)]
  outline = corners.map(((x, y)) => Point { x: F64(x), y: F64(y) })
  axis = medial_axis(Polygon { outline, holes: [] }, accuracy: 0.6)

  for line in axis.spine().lines() {
    for point in line.points {
      Point { x, y } = point.position
      Console.print("{x.to_fixed(1)}, {y.to_fixed(1)}: half-width {point.half_width.to_fixed(1)}")
    }
  }

  for neck in axis.unresolved_necks { Console.print("too narrow at x = {neck.position.x}") }
}
```

That prints:
```
4.0, 4.0: half-width 4.0
15.0, 4.0: half-width 4.0
19.2, 0.8: half-width 0.8
20.0, 0.5: half-width 0.5
20.8, 0.8: half-width 0.8
25.0, 4.0: half-width 4.0
36.0, 4.0: half-width 4.0
too narrow at x = 20
```

The spine dips under the notch. The shape has a *neck* there, which is a place from which it widens
both ways. This one is reported, because its half-width is less than the accuracy.

For a longer example, `stet run demo/main.stet` in this folder prints a lake and a letter as SVG.

## The axis and its pruning
| Call | What it gives |
|-|-|
| `medial_axis(polygon, accuracy)` | The whole `Axis`, with a branch into every convex corner. |
| `axis.nodes` | The forks and tips, each with a `position` and a `half_width`. |
| `axis.branches` | Each has its two nodes, `from` and `to`, a `line` and a `weight`. |
| `axis.pruned(min_area)` | The axis without the side branches that weigh less. Try `axis.area / 100.0`. |
| `axis.spine()` | The axis without any side branches. |
| `axis.lines()` | The branches, joined into one line wherever there's no longer a fork. |
| `axis.route(from, to, kind)` | A `Route` between two places, as described below. |
| `axis.unresolved_necks` | The necks whose half-width is less than the accuracy, narrowest first. |
| `line.points` | A polyline, with a `position` and a `half_width` at each point. |
| `line.thinned(tolerance)` | Fewer of those points, for a map, as described below. |
| `line.sides` | For each step of the polyline, the nearest border on its `left` and `right`. |

- **The polygon.** Rings may run either way, and may end with their first point. `medial_axis` fails
  with a `Problem` that says where, if rings cross or touch, a hole isn't inside the shape, a ring
  has fewer than three points or a number isn't finite.
- **The accuracy** is a distance: how far the polylines and their half-widths may be from the true
  curves. It sets how many points a line has, but the forks and loops are the same at any accuracy.
  The graph even runs through an unresolved neck, though the error allowed there is more than the
  half-width.
- **A side** is `:edge(place)` or `:corner(place)`. A place is a `ring` (0 for the outline, 1 for
  the first hole) and an `index` into your points. Edge i runs from point i to the next, and corner
  i is where it meets the edge before. Left and right are for a y axis that points up.
- **A side branch's weight** is the area that a straight cut across its start would take off the
  shape. Pruning never moves or renumbers the nodes and branches that it keeps.
- **The spine** of a shape without holes is one line, which takes the ways with the most area at
  every fork. It runs into a sharp tip, and stops short of a blunt end. For a square or a circle,
  it's just the center. With holes, it's every loop, what joins them, and the two largest *limbs*,
  which are the ways out from the loops to a tip. A corner or a shallow bay beside a loop counts for
  nothing. A long tail that opens there counts for its own area, as it does anywhere else on the
  shore. NOTES.md has the exact rules.

## Routes
Any axis, whole or pruned, gives a route from one place to another, using only what it still has.

```stet
import local/centerlines { Point, Polygon, medial_axis }

fn point(x: F64, y: F64) -> Point { Point { x, y } }

fn main() {
  // A lake, and an island with a narrow chute to its south.
  outline = [point(0, 0), point(100, 0), point(100, 60), point(0, 60)]
  island = [point(20, 4), point(80, 4), point(80, 40), point(20, 40)]
  whole = medial_axis(Polygon { outline, holes: [island] }, accuracy: 0.001)
  axis = whole.pruned(whole.area / 100.0)

  (source, mouth) = (point(10, 15), point(90, 15))
  route = axis.route(source, mouth, :main_channel)
  Console.print("{route.length.round()} long, with a half-width of {route.narrowest.half_width}")

  if route.at(route.length / 2.0) is some(middle) {
    Console.print("halfway at {middle.position.x.round()}, {middle.position.y.round()}")
  }

  for boat in [2.0, 3.0, 11.0] {
    way = axis.route(source, mouth, :shortest, min_half_width: boat) catch :too_narrow(narrowest) {
      Console.print("{boat} is too wide for {narrowest.half_width}")
      continue
    }

    Console.print("{boat} has {way.length.round()} to go")
  }
}
```

That prints:
```
144 long, with a half-width of 10
halfway at 50, 50
2 has 96 to go
3 has 144 to go
11 is too wide for 10
```

| Call | What it gives |
|-|-|
| `route.line` | One line, with its left and right as seen in the direction of travel. |
| `route.length` | Its length along that line. |
| `route.narrowest` | Its narrowest point, with a `position` and a `half_width`. |
| `route.unresolved_necks` | The axis's unresolved necks that lie on it, ends included, in the order it meets them. They don't block it. |
| `route.at(distance)` | The `position`, `half_width` and `sides` there, or none if the distance isn't from 0 to the length. A route of one point has no sides. |

- **A place** is any point, in the shape or not. It joins the axis where its distance from the axis,
  less the half-width there, is least. So a place on a lake's shore joins the lake, even if a creek
  runs just behind it. The route runs from join to join, and is one point if they're the same.
- **`:shortest`** has the least length along the lines.
- **`:main_channel`** takes the wider side of every island. It leaves the shortest route only for a
  way that's wider than the stretch that it avoids.
- **`min_half_width`** is optional. The route is nowhere narrower, ends included, and an equal
  half-width is enough. It never moves the joins or the main channel.
- **A `RouteProblem`** is `:too_narrow(point)` if no way is wide enough, with the main channel's
  narrowest point. It's `:place_not_finite(place)` for a bad place, and
  `:invalid_min_half_width(number)` for one that's negative or NaN.

## Thinning
Any line can be thinned to a tolerance, whether it's a branch's, a route's or one of `lines()`.

```stet
import local/centerlines { Point, Polygon, medial_axis }

fn main() {
  // A channel with a bend.
  corners = [(0, 0), (100, 0), (100, 100), (80, 100), (80, 20), (0, 20)]
  outline = corners.map(((x, y)) => Point { x: F64(x), y: F64(y) })
  axis = medial_axis(Polygon { outline, holes: [] }, accuracy: 0.001)
  route = axis.route(Point { x: 10, y: 10 }, Point { x: 90, y: 90 }, :main_channel)

  points = route.line.thinned(tolerance: 0.5)
  Console.print("{points.size} of {route.line.points.size} points")
  for point in points {
    Point { x, y } = point.position
    Console.print("{x.to_fixed(1)}, {y.to_fixed(1)}: half-width {point.half_width.to_fixed(1)}")
  }
}
```

That prints:
```
5 of 67 points
10.0, 10.0: half-width 10.0
84.4, 10.5: half-width 10.5
88.4, 12.0: half-width 11.6
90.0, 19.7: half-width 10.0
90.0, 90.0: half-width 10.0
```

- **The result** is a list of the line's own points, unchanged and in order, though not always the
  fewest possible. The first and last always stay, so lines that met still meet. It has no sides,
  since one step may pass many edges.
- **The tolerance** is a distance, from 0 up. Each point that's dropped is within it of the step
  that replaces it. Its half-width is also within it of that step's, at the step's nearest spot.
  Half-widths change evenly along a step.
- **The thinned line stays inside the shape,** and on the same side of every island, at any
  tolerance. So where that's near the half-width or more, it may keep more points than it needs.
- **A `ThinningProblem`** is `:invalid_tolerance(number)`, for one that's negative or NaN.

## Limits

### Spines
- Without holes, a long thin tail is left off the spine when a corner or a blunt end outweighs it.
  Pruning by area can keep it: call `pruned` with a `min_area` that's less than the tail's area.
- With holes too, a corner or a blunt end can outweigh a thin tail at the far end of a limb that's
  on the spine.
- Adding a point on a straight edge can change where the spine ends, as on an arrow's head.
- A thin spike at the very tip of a corner can draw the spine into that corner and up the spike.
- A large tributary that joins beside or between islands can take the place of a short end on the
  spine.

### Necks
- A thin strip or dead end isn't reported as a neck, since a neck has to widen both ways.
- A corridor of even width is one neck, reported at one point. A route that goes only partway along
  the corridor lists it only if it reaches that point. The route's `narrowest` shows the width
  anyway.

### Routes
- A place near a rough bank may join a narrow side branch, unless the axis is pruned first.
- A place in a pruned-off arm may join the axis across land.
- The main channel compares widths more finely than the accuracy, so among canals of nearly equal
  width it may wander far for a tiny gain. Ask instead for the shortest route, with a
  `min_half_width` a little under the main channel's `narrowest.half_width`.
- Rounding may refuse a boat that exactly fits a slanted channel.

### Thinning
- Thinning may drop a line's narrowest point, and a thinned step may pass nearer to a bank than its
  half-width says. Take `narrowest` and `length` from the route.
- Each line is thinned by itself, so two that run close together may then cross.

### Speed
A coastline of 100,000 points takes 2 to 3 seconds and about 200 MB. Spirals, circles and grilles of
that size take about twice as long. A row, a field or a dial of 25,000 holes takes up to six times,
with or without open water around it, and so do a row of piers and a star with deep points. Three
kinds of shape are known to slow down much more as they grow:
- Thousands of holes on one exact circle, with nothing in the middle: 20 seconds for 12,500.
- A spiral that's also far longer than it's wide: 20 seconds for 1,000 turns, at 200 to 1.
- Long slots of uneven lengths, side by side: 15 to 30 seconds and 430 MB for 25,000.

A route through a shape of 100,000 points or 25,000 holes takes up to a quarter of a second. Each
call looks at the whole axis, so it's quicker on a pruned one.

Thinning all the lines of such a shape takes up to a tenth of a second. The time is in
proportion to their points.

## What's proved, and what's only tested
It's proved that pruning keeps the graph in one piece with all of its loops, that a route keeps to
the axis, and that each point that thinning drops is within the tolerance. Nothing is proved about
the polygon. So it's only tested that lines stay inside the shape, that their half-widths are right,
and that the best spine or route is chosen.

The proofs start from the graph that `medial_axis` returns, and rest on these facts about it, which
are **checked on every call** and not proved. It's in one piece, with every loop in the spine, and
its lines end at their nodes. The spine's weights are infinite. The other weights are finite, aren't
negative, and come heaviest first. `medial_axis` would panic sooner than return any other graph.

**Proved of pruning and `lines`:**
- However it's pruned, the graph is in one piece, no branch of a loop is removed, and each branch's
  line starts and ends exactly at its nodes.
- `pruned` keeps exactly the branches that weigh at least `min_area`, and `spine` those of infinite
  weight. Stronger pruning keeps a subset of the same branches and nodes, unchanged. No pruning
  changes `area` or `unresolved_necks`.
- `lines` draws each branch once, whole, and nothing else. It swaps left and right where it takes a
  branch backward, and gives the one node if there are no branches. No line runs through a fork, and
  each ends only at a fork, at a tip or where it began.
- None of the three can panic, unless `min_area` is NaN.

**Proved of routes,** for each call that ends without a panic:
- A route starts at the join that was found for `from`, and ends at the one for `to`, unless it's
  one point. Each of its steps lies along a step of the axis, with the same sides, swapped if it
  runs the other way.
- `narrowest` is one of its points, and none is narrower. That point is checked against
  `min_half_width` on every call, so no route that's returned has a narrower one.
- A place is refused just when it isn't finite. If both are finite, `min_half_width` is refused just
  when it's negative or NaN. `at` gives none just when the distance isn't from 0 to `length`.

**Proved of thinning:**
- `thinned` ends without a panic, and refuses a tolerance just when that's negative or NaN.
- It gives some of the line's own points, unchanged and in order, with the first and the last.
- For each point that's dropped, the step that replaces it has a spot that's within the tolerance of
  it, in both position and half-width, apart from rounding.

**Only tested,** on examples and against slow, plain models on generated shapes:
- All of the geometry is only tested, as are the areas, the weights, the refusals of bad polygons,
  and that `medial_axis` and `route` don't panic. So are two formulas that the proofs take as given:
  for a distance, and for a spot partway along a step.
- The choice of spine and the list of necks are compared with models on shapes that have no ties.
  Shapes with ties get weaker checks, such as that the spine has at most two tips.
- It's only tested that a route has the right joins, length and necks, that it's the shortest or the
  widest, and that `at` gives the right point. The same goes for its being one point just when its
  joins are the same, using no stretch twice, and being found whenever a way is wide enough.
- It's only tested that a thinned line stays off the land, that a dropped point is measured from its
  step's nearest spot, and that any points are dropped at all. How few are kept is only tested on
  examples.
- Scripts check large shapes' areas, loop counts and some half-widths. They allow 12 times as long
  as a coastline of the same size, or 6 times for a row, a field, a dial, a star and piers of
  100,000 points. A route or a thinning has to take less time than the tracing did.

## How it works
A disc rolls along the border, growing and shrinking to touch both sides, and the graph forks where
it meets a third part (tracing/). What it meets first is decided exactly, with no tolerance or
snapping (numbers/). The arcs that it traces are then weighed, put in order and turned into
polylines (axis/). Only the output is rounded, by about 1e-14 of the largest coordinate. So forks
that are closer than that may share a position, and a point that's closer than that to the border
may lie on it or just beyond it.

For a route, the branches are cut at the two joins, and searched by length or by width. The main
channel follows a maximum spanning tree of the widths, with ties going to the shortest route.

Thinning walks along a line, and stretches each step about as far as the tolerance allows. A step
also has to stay within the discs of the points that it replaces, which keeps it off the land.

## Working on the package
Run `stet test` as you work. A change has to pass `stet prove --thorough` and
`stet test --thorough --scripts`, and keep the rules in NOTES.md. The claims are beside the code in
axis/, and the laws of pruning are in proved.stet.

| A test of | Goes in |
|-|-|
| A rule that every traced graph follows | centerlines.tests |
| A polygon or an accuracy that's refused | refusals.tests |
| A spine or a route whose answer is known | spine_examples.tests or route_examples.tests |
| Spines or routes, against a slow model | spine_model.tests or route_model.tests |
| Thinning | thinning.tests |
| One module's own job, such as finding necks | The .tests file beside that module |
| A large shape, or a time | A script in test/ |

The tests share the shapes, checks and plain geometry in helpers/. The scripts share test/support/.
