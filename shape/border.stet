// A polygon's border, cut into the sites that a disc inside it can touch.

import ./plane { Disc, Point, Segment, turn }
import ./polygon { Place, Polygon, Problem, Side, max_scale, min_scale }

// A bound on the rounding in a computed position, as a share of the largest coordinate.
pub const relative_rounding = 1e-14

// An edge, or a corner that points into the shape. The other corners can't touch a disc.
pub data Site {
  side: Side,
  // An edge runs with the inside on its left. A corner starts and ends at one point.
  segment: Segment,
  previous: Size,
  next: Size,
  // Whether a disc can roll from this site to the next, which it can't at a convex corner.
  is_smooth: Bool,
}

// The sites from first to last, inclusive.
pub data Run { first: Size, last: Size }

pub type Border {
  pub readonly sites: List<Site>,
  pub readonly rings: List<Run>,
  // The size of the largest coordinate.
  pub readonly scale: F64,
}

// Each ring is only checked point by point here. validity.stet checks how they lie.
pub fn Border.new(polygon: Polygon) -> Border {
  var border = Border { sites: [], rings: [], scale: 0.0 }
  for ring, points in polygon.rings() {
    for index, point in points {
      if not point.is_finite() { fail Problem.not_finite(Place { ring, index }) }
      border.scale = max(border.scale, point.max_abs_component())
    }

    border.add_ring(ring, points)
  }

  if not min_scale <= border.scale <= max_scale { fail Problem.scale_out_of_range }
  border
}

pub fn Site.is_corner(self) -> Bool { @side is :corner(_) }

// Says whether a disc rolls straight from one site to the other. If it touches both at once, then
// it touches them at the same point.
pub fn Border.is_joined(self, from: Size, to: Size) -> Bool {
  @sites[from].next == to and @sites[from].is_smooth
}

// How far a computed position may be from the true one.
pub fn Border.rounding(self) -> F64 { @scale * relative_rounding }

// Grows a disc a little, so that rounding can't hide a site that touches it.
pub fn Border.padded(self, disc: Disc) -> Disc {
  slack = @rounding() + relative_rounding * disc.radius.abs()
  Disc { ..disc, radius: disc.radius + 4.0 * slack }
}

// A site that isn't linked to its neighbors yet.
type Piece { side: Side, segment: Segment }

fn Border.add_ring(edit self, ring: Size, points: [Point]) {
  pieces = pieces_of(edges_of(ring, points), is_hole: ring > 0)
  first = @sites.size
  for at, piece in pieces {
    next = (at + 1) % pieces.size
    @sites.push(Site {
      side: piece.side,
      segment: piece.segment,
      previous: first + (at - 1).floor_mod(pieces.size),
      next: first + next,
      is_smooth: turn_before(pieces, next) <= 0,
    })
  }

  @rings.push(Run { first, last: @sites.size - 1 })
}

// Returns a ring's edges in the caller's order, without those that have no length.
fn edges_of(ring: Size, points: [Point]) -> List<Piece> {
  var edges = List<Piece>()
  for index, start in points {
    segment = Segment { start, end: points[(index + 1) % points.size] }
    if start != segment.end {
      edges.push(Piece { side: :edge(Place { ring, index }), segment })
    }
  }

  if edges.size < 3 { fail Problem.too_few_points(ring) }

  for at, edge in edges {
    next = edges[(at + 1) % edges.size]
    doubles_back = edge.segment.holds(next.segment.end) or next.segment.holds(edge.segment.start)
    if doubles_back {
      fail Problem.edges_meet(edge.side.place(), next.side.place())
    }
  }

  edges
}

// Adds the corners that point into the shape, and has the ring run with the inside on its left.
fn pieces_of(edges: [Piece], is_hole: Bool) -> List<Piece> {
  // A ring turns the way that it winds at its leftmost point.
  leftmost = edges.find_min_by(edge => (edge.segment.start.x, edge.segment.start.y))
    else panic("a ring has edges")
  is_backward = (turn_before(edges, leftmost) > 0) == is_hole
  inward_turn = if is_backward { 1 } else { -1 }

  var pieces = List<Piece>()
  for at, edge in edges {
    if turn_before(edges, at) == inward_turn {
      point = Segment { start: edge.segment.start, end: edge.segment.start }
      pieces.push(Piece { side: :corner(edge.side.place()), segment: point })
    }

    pieces.push(edge)
  }

  if is_backward {
    pieces.reverse()
    for edit piece in pieces { swap(edit piece.segment.start, edit piece.segment.end) }
  }

  pieces
}

// Returns which way a ring turns where a piece starts. On either side of a corner, that's 0.
fn turn_before(ring: [Piece], at: Size) -> Int {
  before = ring[(at - 1).floor_mod(ring.size)].segment
  turn(before.end, ring[at].segment.end, before.start)
}
