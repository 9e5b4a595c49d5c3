// The convex hull of some points.

import ./plane { Point, Segment, turn, unit }

// The corners run counterclockwise from the leftmost, and end with that one again.
pub type Convex { pub readonly corners: List<Point>, rightmost: Size }

pub fn Convex.around(take points: List<Point>) -> Convex {
  require not points.is_empty()

  points.sort_by(point => (point.x, point.y))
  var corners: List<Point> = [points[0]]
  for point in points { add_corner(edit corners, point, kept: 1) }

  rightmost = corners.size - 1
  for point in reverse points { add_corner(edit corners, point, kept: rightmost + 1) }
  Convex { corners, rightmost }
}

// Drops the last corners that the chain would no longer turn left at, but never the first `kept`.
fn add_corner(edit corners: List<Point>, point: Point, kept: Size) {
  if corners.last() == point { return }

  while corners.size > kept and corners is [.., before, last] and turn(before, last, point) <= 0 {
    _ = corners.pop()
  }

  corners.push(point)
}

// Returns the corner that's least far along a unit vector.
pub fn Convex.hindmost(self, direction: Point) -> Point {
  // Unless it's magnified, its product with a tiny edge could underflow and lose its sign.
  magnified = direction * 1e150
  var low = 0, high = @rightmost
  if direction.y < 0.0 { (low, high) = (@rightmost, @corners.size - 1) }
  while low < high {
    middle = (low + high) / 2
    if (@corners[middle + 1] - @corners[middle]).dot(magnified) < 0.0 {
      low = middle + 1
    } else {
      high = middle
    }
  }

  @corners[low]
}

// No part of the hull is nearer than this to the point. It's the distance itself, unless the point
// is inside or that's more than `enough`.
//
// It moves a chord toward the point, by trading an end for the corner that's farthest that way.
pub fn Convex.gap(self, point: Point, enough: F64) -> F64 {
  var chord = Segment { start: @corners[0], end: @corners[@rightmost] }
  var offset = chord.nearest_to(point) - point
  loop {
    (direction, before) = (unit(offset), offset)
    corner = @hindmost(direction)
    gap = (corner - point).dot(direction)
    if gap > enough or corner == chord.start or corner == chord.end { return gap }

    for other in [Segment { ..chord, start: corner }, Segment { ..chord, end: corner }] {
      to_other = other.nearest_to(point) - point
      if to_other.length_squared() < offset.length_squared() { (chord, offset) = (other, to_other) }
    }

    if offset == before { return gap }
  }
}
