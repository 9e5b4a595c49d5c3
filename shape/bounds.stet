// Regions that hold a group of sites, so that a search can rule out the whole group at once.
//
// Every group has a capsule and not a box, since a capsule stays tight around a stretch of a smooth
// border, whichever way it runs. But around an arc of a circle, a capsule bulges into every disc
// that nearly fills that circle. So an arc has an annulus too. And around a row of holes, a capsule
// bulges into every large disc that rests on the row. So where it leaves a doubt, the group's
// convex hull is asked, which is slower.

import ./border { Border, Run }
import ./convex { Convex }
import ./plane { Disc, Point, Segment, distance, unit }

// The sites are within each of these.
pub data Bounds {
  capsule: Capsule,
  annulus: Annulus? = none,
  // A single site needs none, since its capsule's core is exact.
  hull: Convex? = none,
}

// All the points within `radius` of a segment. A small annulus magnifies the rounding in its
// capsule, so each capsule allows for its own.
pub data Capsule { core: Segment, radius: F64 }

// All the points whose distance from `center` is between `inner` and `outer`.
pub type Annulus { center: Point, inner: F64, outer: F64 }

// An annulus takes the hull's place, so it has to be much closer than the capsule, and around a
// real arc. Its thickness must be under this share of both the capsule's width and its own inner
// radius. The exact share only affects speed.
const max_thickness = 0.25

internal fn Bounds.of_site(site: Segment, rounding: F64) -> Bounds {
  Bounds { capsule: Capsule { core: site, radius: rounding } }
}

internal fn Bounds.around_both(a: Bounds, b: Bounds, rounding: F64) -> Bounds {
  hull = Convex.around(a.corners() + b.corners())
  Bounds { capsule: Capsule.around(hull.corners, rounding), hull }
}

fn Bounds.corners(self) -> List<Point> {
  if @hull is some(hull) { hull.corners } else { [@capsule.core.start, @capsule.core.end] }
}

// Returns none for a single site or an arc, whose other bounds are already close.
internal fn Bounds.hull_worth_asking(self) -> read Convex? {
  if @annulus is none { @hull } else { none }
}

// None of the sites is nearer than this to the point. It's quick, since it doesn't ask the hull.
internal fn Bounds.gap(self, point: Point) -> F64 {
  to_capsule = @capsule.core.distance_to(point) - @capsule.radius
  if @annulus is some(annulus) { max(to_capsule, annulus.gap(@capsule, point)) } else { to_capsule }
}

// `contacts` are points of the disc. They only save time, for the bounds that are around them.
pub fn Bounds.may_touch(self, disc: Disc, contacts: [Point; 2]) -> Bool {
  if @gap(disc.center) > disc.radius { return false }
  if contacts.any(contact => @capsule.holds(contact)) { return true }

  hull = @hull_worth_asking() else return true
  hull.gap(disc.center, enough: disc.radius) <= disc.radius
}

// Its core runs down the middle of the corners, the long way, and is no longer than it has to be.
fn Capsule.around(corners: [Point], rounding: F64) -> Capsule {
  origin = farthest(corners, from: corners[0])
  heading = unit(farthest(corners, from: origin) - origin)

  var right = 0.0, left = 0.0
  for corner in corners {
    aside = heading.cross(corner - origin)
    (right, left) = (min(right, aside), max(left, aside))
  }

  var first = F64.infinity(), last = -F64.infinity()
  for corner in corners {
    (ahead, aside) = (heading.dot(corner - origin), heading.cross(corner - origin))
    spare = ((left - aside) * (aside - right)).sqrt()
    (first, last) = (min(first, ahead + spare), max(last, ahead - spare))
  }

  middle = origin + heading.perpendicular() * ((left + right) / 2.0)
  core = Segment { start: middle + heading * first, end: middle + heading * last }

  var radius = 0.0
  for corner in corners { radius = max(radius, core.distance_to(corner)) }
  Capsule { core, radius: radius + rounding }
}

fn farthest(corners: [Point], from: Point) -> Point {
  corners.max_by(corner => (corner - from).length_squared()) else panic("a hull has a corner")
}

internal fn Capsule.holds(self, point: Point) -> Bool {
  (@core.nearest_to(point) - point).length_squared() <= @radius * @radius
}

// Returns none unless the sites lie close to an arc.
internal fn Annulus.around(border: Border, run: Run, capsule: Capsule) -> Annulus? {
  sites = border.sites[run.first..run.last + 1]
  (start, end) = (sites[0].segment.start, sites[sites.size - 1].segment.end)
  center = circumcenter(start, sites[sites.size / 2].segment.start, end)

  // No disc could fill a circle that's farther off, and its rounding would outgrow a disc's
  // padding.
  if not center.is_finite() or center.max_abs_component() > border.scale { return none }

  var inner = F64.infinity(), outer = distance(center, start)
  for site in sites {
    inner = min(inner, site.segment.distance_to(center))
    outer = max(outer, distance(center, site.segment.end))
  }

  is_thin = outer - inner < max_thickness * min(2.0 * capsule.radius, inner)
  if is_thin { Annulus { center, inner, outer } } else { none }
}

// It isn't finite if the three are in line.
fn circumcenter(a: Point, b: Point, c: Point) -> Point {
  (to_b, to_c) = (b - a, c - a)
  across = to_b * to_c.length_squared() - to_c * to_b.length_squared()
  a + across.perpendicular() / (2.0 * to_b.cross(to_c))
}

// Nothing that's in both the annulus and the capsule is nearer than this to the point. It measures
// along each ray from the center through the capsule, from the point's foot to the inner circle.
internal fn Annulus.gap(self, capsule: Capsule, point: Point) -> F64 {
  offset = point - @center
  along = max((capsule.core.start - @center).dot(offset), (capsule.core.end - @center).dot(offset))
    + capsule.radius * offset.length()
  @inner - max(along / @inner, along / @outer)
}
