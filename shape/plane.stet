// Points, segments and discs.

import vectors { Vec2 }
import ../numbers/estimate { Estimate }
import ../numbers/exact { Exact }
import ../numbers/real { Real }

pub type Point = Vec2<F64>

pub data Segment { start: Point, end: Point }

pub data Disc { center: Point, radius: F64 }

pub fn distance(a: Point, b: Point) -> F64 { (a - b).length() }

// Scales a vector of any size to a length of 1. The zero vector is given the x axis.
pub fn unit(vector: Point) -> Point {
  (vector / vector.max_abs_component()).normalize() else Point { x: 1.0, y: 0.0 }
}

// Returns 1 if the path from a through b to c turns left, -1 if it turns right, and 0 if the three
// are in line. The answer is exact.
pub fn turn(a: Point, b: Point, c: Point) -> Int {
  // Plain floats settle most turns. The bound covers their rounding, and any underflow.
  (left, right) = ((b.x - a.x) * (c.y - a.y), (b.y - a.y) * (c.x - a.x))
  if (left - right).abs() > 4.0 * F64.epsilon() * (left.abs() + right.abs()) + 1e-300 {
    return if left > right { 1 } else { -1 }
  }

  cross<Estimate>(a, b, c).sign() catch _ { cross<Exact>(a, b, c).sign() }
}

fn cross<N: Real>(a: Point, b: Point, c: Point) -> N {
  Offset<N>.between(a, b).cross(Offset<N>.between(a, c))
}

// A vector in a Real, for decisions that rounding mustn't change.
pub data Offset<N: Real> { x: N, y: N }

pub fn Offset.between(from: Point, to: Point) -> Offset<N> {
  Offset { x: N.of(to.x).minus(N.of(from.x)), y: N.of(to.y).minus(N.of(from.y)) }
}

pub fn Offset.dot(self, other: Offset<N>) -> N { @x.times(other.x).plus(@y.times(other.y)) }

pub fn Offset.cross(self, other: Offset<N>) -> N { @x.times(other.y).minus(@y.times(other.x)) }

pub fn Segment.nearest_to(self, point: Point) -> Point {
  span = @end - @start
  along = (point - @start).dot(span)
  if along <= 0.0 { return @start }
  if along >= span.length_squared() { return @end }
  @start + span * (along / span.length_squared())
}

pub fn Segment.distance_to(self, point: Point) -> F64 { distance(point, @nearest_to(point)) }

// Says exactly whether two segments have any point in common.
pub fn Segment.meets(self, other: Segment) -> Bool {
  @straddles(other) and other.straddles(self)
    or @holds(other.start)
    or @holds(other.end)
    or other.holds(@start)
    or other.holds(@end)
}

// Says exactly whether one end, and only one, is to the left of the line through `other`.
pub fn Segment.straddles(self, other: Segment) -> Bool {
  (turn(other.start, other.end, @start) > 0) != (turn(other.start, other.end, @end) > 0)
}

pub fn Segment.holds(self, point: Point) -> Bool {
  is_in_box = point.max(@start.min(@end)).min(@start.max(@end)) == point
  is_in_box and turn(@start, @end, point) == 0
}
