// Slow, plain geometry for the tests to compare with. It calls nothing of the package's.

import ../shape/plane { Point }
import ../shape/polygon { Place, Polygon, Side }

pub data Edge { ring: Size, index: Size, start: Point, end: Point }

pub fn ring_of(polygon: Polygon, ring: Size) -> [Point] {
  if ring == 0 { polygon.outline } else { polygon.holes[ring - 1] }
}

pub fn edges(polygon: Polygon) -> List<Edge> {
  var all = List<Edge>()
  for ring in 0..=polygon.holes.size {
    points = ring_of(polygon, ring)
    for index, start in points {
      all.push(Edge { ring, index, start, end: points[(index + 1) % points.size] })
    }
  }

  all
}

pub fn edge_at(polygon: Polygon, place: Place) -> Edge {
  Place { ring, index } = place
  points = ring_of(polygon, ring)
  Edge { ring, index, start: points[index], end: points[(index + 1) % points.size] }
}

pub fn Edge.length(self) -> F64 { (@end - @start).length() }

pub fn Edge.nearest_to(self, point: Point) -> Point {
  if (@end - @start).length_squared() == 0.0 { return @start }

  span = @end - @start
  @start + span * ((point - @start).dot(span) / span.dot(span)).clamp(0.0, 1.0)
}

pub fn clearance(border: [Edge], point: Point) -> F64 {
  var least = F64.infinity()
  for edge in border {
    least = min(least, (edge.nearest_to(point) - point).length())
  }

  least
}

pub fn is_inside(border: [Edge], point: Point) -> Bool {
  crossings = border.count(edge => {
    (a, b) = (edge.start - point, edge.end - point)
    (a.y > 0.0) != (b.y > 0.0) and (a.cross(b) > 0.0) == (b.y > 0.0)
  })

  crossings % 2 == 1
}

// The coordinates have to be small whole numbers, with no point repeated at once.
pub fn is_valid(polygon: Polygon) -> Bool {
  border = edges(polygon)
  for at, a in border {
    if border[..at].any(b => do_meet(polygon, a, b)) { return false }
  }

  for hole in 1..=polygon.holes.size {
    for ring in 0..=polygon.holes.size {
      if ring != hole and is_around(polygon, ring, hole) != (ring == 0) { return false }
    }
  }

  true
}

// Neighbors may share their common point, and nothing more.
pub fn do_meet(polygon: Polygon, a: Edge, b: Edge) -> Bool {
  apart = (a.index - b.index).abs()
  are_neighbors = a.ring == b.ring and (apart == 1 or apart == ring_of(polygon, a.ring).size - 1)
  touches = [a.holds(b.start), a.holds(b.end), b.holds(a.start), b.holds(a.end)]
  touches.count(it => it) > (if are_neighbors { 2 } else { 0 })
    or (a.separates(b) and b.separates(a))
}

pub fn is_around(polygon: Polygon, outer: Size, inner: Size) -> Bool {
  is_inside(edges(Polygon { outline: ring_of(polygon, outer) }), ring_of(polygon, inner)[0])
}

fn Edge.holds(self, point: Point) -> Bool {
  (@start - point).cross(@end - point) == 0.0 and (@start - point).dot(@end - point) <= 0.0
}

// Says whether another edge's ends are on opposite sides of this one's line.
pub fn Edge.separates(self, other: Edge) -> Bool {
  span = @end - @start
  span.cross(other.start - @start) * span.cross(other.end - @start) < 0.0
}

// Returns the point of a named edge or corner that's nearest to another point.
pub fn contact(polygon: Polygon, side: Side, point: Point) -> Point {
  match side {
    :corner(Place { ring, index }) => ring_of(polygon, ring)[index]
    :edge(place) => edge_at(polygon, place).nearest_to(point)
  }
}

pub fn ring_area(points: [Point]) -> F64 { signed_area(points).abs() }

// It's positive if the ring runs counterclockwise.
fn signed_area(points: [Point]) -> F64 {
  var twice = 0.0
  for at in 2..points.size {
    twice += (points[at - 1] - points[0]).cross(points[at] - points[0])
  }

  twice / 2.0
}

pub fn area(polygon: Polygon) -> F64 {
  ring_area(polygon.outline) - polygon.holes.sum(hole => ring_area(hole))
}

// Cuts straight between a point's contacts with two sides of one ring, and measures the piece
// ahead.
pub fn area_beyond(polygon: Polygon, point: Point, left: Side, right: Side) -> F64 {
  ring = left.place().ring
  points = ring_of(polygon, ring)
  has_inside_on_left = (signed_area(points) > 0.0) == (ring == 0)
  (first, last) = if has_inside_on_left { (right, left) } else { (left, right) }

  var piece = [last, first].map(side => contact(polygon, side, point)), index = first.place().index
  while index != last.place().index {
    index = (index + 1) % points.size
    piece.push(points[index])
  }

  ring_area(piece)
}

// Finds the largest disc that rests on the middle of an edge, by bisection.
pub fn center_of_disc_on(border: [Edge], edge: Edge, noise: F64) -> Point {
  (middle, span) = ((edge.start + edge.end) / 2.0, edge.end - edge.start)
  left = span.perpendicular() / span.length()
  inward = if is_inside(border, middle + left * 1e-5) { left } else { -left }

  var low = 0.0, high = 100.0
  for _ in 0..25 {
    radius = (low + high) / 2.0
    fits = clearance(border, middle + inward * radius) >= radius - noise
    if fits { low = radius } else { high = radius }
  }

  middle + inward * low
}
