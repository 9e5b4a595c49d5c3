# Notes

## Open questions
- **When is the accuracy too coarse for a neck?** Taken as: the neck's half-width is less than the
  accuracy, so that a line which strayed that far could leave the shape. The neck is reported, and
  the graph still runs through it.
- **What is the main spine of a shape with holes?** Taken as: every loop, what joins the loops, and
  the two largest limbs, so that a river with an island keeps both of its ends.
- **May rings touch?** Some map formats let a hole touch the outline at a point. No loop can go
  around such a hole, so the polygon is refused, and the two edges are named.

## Rules that always hold
1. The graph stays inside the polygon.
2. Every point of the graph is equally near the two parts of the border that it names, and no other
   part is nearer. That distance is its half-width. All of this is true to within the accuracy.
3. The graph is in one piece, with a loop around each hole, and no part of the shape is left out.
4. Pruning never disconnects the graph, and never breaks a loop.
5. Stronger pruning keeps a subset of the same branches.
6. Every neck that's too narrow for the accuracy is reported, with its place.
7. A polygon that has no clear inside is refused, with the reason, and never traced wrongly.
