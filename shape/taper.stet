// A region to search for sites in: two discs, and all the discs between them.

import ./border { Border }
import ./bounds { Bounds, Capsule }
import ./plane { Disc, Point, Segment, unit }

// Its flanks are the two straight sides that touch both ends.
pub type Taper { ends: [Disc; 2], flank_normals: [Point; 2] }

pub fn Taper.new(border: Border, first: Disc, second: Disc) -> Taper {
  ends = [border.padded(first), border.padded(second)]
  span = second.center - first.center
  shrink = first.radius - second.radius
  across = span.perpendicular() * max(span.length_squared() - shrink * shrink, 0.0).sqrt()
  Taper { ends, flank_normals: [unit(span * shrink + across), unit(span * shrink - across)] }
}

pub fn Taper.of_segment(border: Border, segment: Segment) -> Taper {
  (start, end) = (segment.start, segment.end)
  Taper.new(border, Disc { center: start, radius: 0.0 }, Disc { center: end, radius: 0.0 })
}

// Looks for a direction in which the two are apart. A poor choice of direction can only make this
// true when it needn't be.
pub fn Taper.may_touch(self, bounds: Bounds) -> Bool {
  capsule = bounds.capsule
  if @flank_normals.any(normal => @is_apart(capsule, normal)) { return false }
  if not capsule.holds(@ends[0].center) and @falls_short_of(bounds) { return false }

  hull = bounds.hull_worth_asking() else return true
  not @flank_normals.any(normal => @stops_before(hull.hindmost(normal).dot(normal), normal))
}

fn Taper.falls_short_of(self, bounds: Bounds) -> Bool {
  capsule = bounds.capsule
  if bounds.annulus is some(annulus) {
    if @ends.all(end => annulus.gap(capsule, end.center) > end.radius) { return true }
  }

  @ends.any(end => @is_apart(capsule, unit(capsule.core.nearest_to(end.center) - end.center)))
}

fn Taper.is_apart(self, capsule: Capsule, direction: Point) -> Bool {
  nearest = min(capsule.core.start.dot(direction), capsule.core.end.dot(direction)) - capsule.radius
  @stops_before(nearest, direction)
}

fn Taper.stops_before(self, limit: F64, direction: Point) -> Bool {
  @ends.all(end => end.center.dot(direction) + end.radius < limit)
}
