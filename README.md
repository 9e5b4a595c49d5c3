# centerlines
Finds a polygon's medial axis as a branching graph with a width at every point, and prunes it to
the main spine. Use it for the line down the middle of a river, a road or a letter.

Add it to your project with `stet add PATH/TO/THIS/FOLDER local/centerlines`.

```stet
import local/centerlines { Point, Polygon, medial_axis }

fn main() {
  // A strip with a deep notch in its top.
  corners = [(0, 0), (40, 0), (40, 8), (22, 8), (20, 1), (18, 8), (0, 8)]
  outline = corners.map(((x, y)) => Point { x: F64(x), y: F64(y) })
  axis = medial_axis(Polygon { outline, holes: [] }, accuracy: 0.6)

  for line in axis.spine().lines() {
    for point in line.points {
      Point { x, y } = point.position
      Console.print("{x.to_fixed(1)}, {y.to_fixed(1)}: half-width {point.half_width.to_fixed(1)}")
    }
  }

  for neck in axis.unresolved_necks { Console.print("too narrow at x = {neck.position.x}") }
}
```

That prints a line between (4, 4) and (36, 4), and then `too narrow at x = 20`. demo/main.stet is a
longer program, which draws a lake and a letter as SVG.

| Call | What it gives |
|-|-|
| `medial_axis(polygon, accuracy)` | The whole `Axis`, with a branch into every convex corner. |
| `axis.nodes` | The forks and tips, each with a `position` and a `half_width`. |
| `axis.branches` | Each has its two nodes, `from` and `to`, a `line` and a `weight`. |
| `axis.pruned(min_area)` | The axis without the side branches that weigh less. Try `axis.area / 100.0`. |
| `axis.spine()` | The axis without any side branches. |
| `axis.lines()` | The branches, joined into one line wherever there's no longer a fork. |
| `axis.unresolved_necks` | The necks whose half-width is less than the accuracy, narrowest first. |
| `line.points` | A polyline, with a `position` and a `half_width` at each point. |
| `line.sides` | For each step of the polyline, the nearest border on its `left` and `right`. |

- **The polygon.** Rings may run either way, and may end with their first point. `medial_axis` fails
  with a `Problem` that says where, if rings cross or touch, a hole isn't inside the shape, a ring
  has fewer than three points or a number isn't finite.
- **The accuracy** is a distance: how far the polylines and their half-widths may be from the true
  curves. It sets how many points a line has, but the forks and loops are the same at any accuracy.
  The graph even runs through an unresolved neck, though the error allowed there is more than the
  half-width.
- **A side** is `:edge(place)` or `:corner(place)`. A place is a `ring` (0 for the outline, 1 for the
  first hole) and an `index` into your points. Edge i runs from point i to the next, and corner i is
  where it meets the edge before. Left and right are for a y axis that points up.
- **A side branch's weight** is the area that a straight cut across its start would take off the
  shape. Pruning never moves or renumbers the nodes and branches that it keeps.
- **The spine** of a shape without holes is one line, which takes the ways with the most area at
  every fork. It runs into a sharp tip, and stops short of a blunt end. For a square or a circle,
  it's just the center. With holes, it's every loop, what joins them, and the two largest limbs
  beyond them.

## Limits
- Without holes, a long thin tail is left off the spine when a corner or a blunt end outweighs it.
  Pruning by area can keep it: call `pruned` with a `min_area` that's less than the tail's area.
- A thin spike at the very tip of a corner can draw the spine into that corner and up the spike.
- A large tributary that joins beside or between islands can take the place of a short end on the
  spine.
- A thin strip or dead end isn't reported as a neck, since a neck has to widen both ways.

A coastline of 100,000 points takes about 3 seconds and 200 MB. Spirals, circles and grilles of that
size take about twice as long, and a field of 25,000 holes up to six times. Three kinds of shape are
known to slow down much more as they grow:
- Thousands of holes on one exact circle, with nothing in the middle: 7 seconds for 2,000.
- A spiral that's also far longer than it's wide: 30 seconds for 1,000 turns, at 200 to 1.
- Long slots of uneven lengths, side by side: a minute and 460 MB for 25,000.

## How it works
A disc rolls along the border, growing and shrinking to touch both sides, and the graph forks where
it meets a third part (tracing/). What it meets first is decided exactly, with no tolerance or
snapping (numbers/). The arcs that it traces are then weighed, put in order and turned into
polylines (axis/). Only the output is rounded, by about 1e-14 of the largest coordinate. So forks
that are closer than that may share a position, and a point that's closer than that to the border
may lie on it or just beyond it.

## What's proved
These hold for every `Axis` (axis/axis.stet, axis/chains.stet, axis/line.stet and proved.stet):
- However it's pruned, the graph is in one piece, and each branch's line starts and ends exactly at
  its two nodes.
- Pruning never removes a branch that's part of a loop.
- Stronger pruning keeps a subset of the same branches and nodes, unchanged. No pruning changes
  `area` or `unresolved_necks`.
- `pruned` keeps exactly the branches whose weight is at least `min_area`, and `spine` those whose
  weight is infinite. So every pruning keeps the whole spine, and pruning at 0 keeps everything.
- `lines()` has each branch once, whole, with its own points, widths and sides, and draws nothing
  else. A branch that it takes backward has its left and right swapped. With no branches, it gives
  the one node.
- Each of those lines runs from a node to a node and through no fork. It ends only at a fork, at a
  tip or where it began.
- `pruned`, `spine` and `lines` can't panic, unless `min_area` is NaN.

The proofs start from the `Axis` that `medial_axis` returns, and none of them speaks of the polygon.

## What's checked on every call
The proofs rest on these, which aren't proved of a newly traced graph. `medial_axis` checks them,
and would panic sooner than return a graph that broke one.
- The branches are in an order that makes the graph one piece, with every loop in the spine, and
  the side branches heaviest first.
- Each branch's line starts and ends at its nodes.
- The spine's weights are infinite. The others are finite, and not negative.

## What's only tested
All of the geometry, the choice of spine, and that `medial_axis` ends without a panic. Generated
polygons, full of ties and near ties, are compared with a slow and plain model to test that:
- The graph stays inside the polygon, has a loop around each hole and leaves no part of the shape
  out.
- Each line is equally near its two sides, and has the right half-width, to within the accuracy.
- `area` and the weights are the areas described above.
- Just the invalid polygons are refused, and the reason that's given is true.

The choice of spine and the list of necks are compared with models too, on generated polygons that
have no ties. Where there are ties, they're tested on examples, and on generated polygons only for
this:
- The spine has at most two tips. Without holes, it's one line or one point, and at no fork that it
  runs through does it pass by more area than it takes.
- A bar with hairs has the same tips however it's turned or its edges are divided.
- A river's spine keeps two large ends, wherever the islands are.
- Turning a shape doesn't change its necks.

test/large.stet runs large shapes, and checks their areas, their loop counts and a sample of their
half-widths, and that none takes 12 times as long as a coastline.
