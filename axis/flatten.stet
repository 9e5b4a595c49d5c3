// Turns an exact arc into a polyline.

import ../shape/border { Border }
import ../shape/plane { Disc, Point, Segment, distance, unit }
import ../tracing/skeleton { Arc }
import ./line { AxisPoint, Line, Sides }

type Curve =
  // Between two edges, both the position and the width change evenly.
  | between_edges
  // Between two corners, the arc is straight, but its width sags.
  | between_corners(Point, Point)
  | parabola(Parabola)

// The curve between a corner and an edge.
type Parabola {
  focus: Point,
  // The edge's inward normal, and how far along it the focus is from the edge.
  normal: Point,
  height: F64,
}

// The line always includes the arc's narrowest point. It's inside the polygon at any accuracy,
// since a parabola's chords cut through the region that's nearest to its focus.
internal fn flatten(border: Border, discs: [Disc], arc: Arc, accuracy: F64) -> Line {
  curve = curve_of(border, arc)
  (start, end) = (discs[arc.from], discs[arc.to])

  var path: List<Disc> = [start]
  if curve.waist(start, end) is some(waist) { curve.extend(edit path, waist, accuracy) }
  curve.extend(edit path, end, accuracy)

  sides = Sides { left: border.sites[arc.left].side, right: border.sites[arc.right].side }
  Line { points: path.map(AxisPoint.of), sides: List.filled(path.size - 1, sides) }
}

fn curve_of(border: Border, arc: Arc) -> Curve {
  (left, right) = (border.sites[arc.left], border.sites[arc.right])
  match (left.is_corner(), right.is_corner()) {
    (false, false) => :between_edges
    (true, true) => :between_corners(left.segment.start, right.segment.start)
    (true, false) => :parabola(Parabola.new(left.segment.start, right.segment))
    (false, true) => :parabola(Parabola.new(right.segment.start, left.segment))
  }
}

// Carries the path on to `end`, halving each step until it's close enough to the curve.
// allow(may-not-terminate): The error shrinks with the step, and the accuracy is above rounding.
fn Curve.extend(self, edit path: List<Disc>, end: Disc, accuracy: F64) {
  start = path[path.size - 1]
  middle = @halfway(start, end)

  // No error along a step is more than twice the width's error at its middle.
  if (start.radius + end.radius) / 2.0 - middle.radius > accuracy / 2.0 {
    @extend(edit path, middle, accuracy)
    @extend(edit path, end, accuracy)
  } else {
    path.push(end)
  }
}

fn Curve.halfway(self, start: Disc, end: Disc) -> Disc {
  center = (start.center + end.center) / 2.0
  radius = (start.radius + end.radius) / 2.0
  match self {
    :between_edges => Disc { center, radius }
    :between_corners(corner, _) => Disc { center, radius: distance(center, corner) }
    :parabola(parabola) => {
      sag = (parabola.spread(end) - parabola.spread(start)).powi(2) / 4.0
      Disc { center: center - parabola.normal * sag, radius: radius - sag }
    }
  }
}

// Returns the curve's narrowest disc, if that lies between the two.
fn Curve.waist(self, start: Disc, end: Disc) -> Disc? {
  match self {
    :between_edges => none
    :between_corners(a, b) => {
      center = (a + b) / 2.0
      is_between = (start.center - center).dot(end.center - center) < 0.0
      if is_between { Disc { center, radius: distance(a, b) / 2.0 } } else { none }
    }
    :parabola(parabola) => parabola.waist(start, end)
  }
}

fn Parabola.new(focus: Point, edge: Segment) -> Parabola {
  normal = unit(edge.end - edge.start).perpendicular()
  Parabola { focus, normal, height: (focus - edge.start).dot(normal) }
}

fn Parabola.waist(self, start: Disc, end: Disc) -> Disc? {
  // An arc turns less than halfway around its focus, so if it passes the waist, one end is near
  // that. Far up a thin parabola, rounding could put the ends on either side.
  is_near = @is_near_waist(start) or @is_near_waist(end)
  if not is_near or @sideways(start) * @sideways(end) >= 0.0 { return none }
  Disc { center: @focus - @normal * (@height / 2.0), radius: @height / 2.0 }
}

// Measures how far a disc is from the waist, so that its radius is `height / 2 + spread²`. The two
// formulas are equal, and each is used where rounding does it no harm.
fn Parabola.spread(self, disc: Disc) -> F64 {
  if @is_near_waist(disc) {
    disc.radius.sqrt() * unit(Point { x: @sideways(disc), y: @height }).x.abs()
  } else {
    (disc.radius - @height / 2.0).sqrt()
  }
}

fn Parabola.is_near_waist(self, disc: Disc) -> Bool { disc.radius < 2.0 * @height }

fn Parabola.sideways(self, disc: Disc) -> F64 { @normal.cross(disc.center - @focus) }
