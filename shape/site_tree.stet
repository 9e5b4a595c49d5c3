// Finds the sites that are near a disc or a line.
//
// Each group of sites is bounded by a capsule and not a box, since a capsule stays tight around a
// stretch of a smooth border, whichever way it runs. But around an arc of a circle, a capsule
// bulges into every disc that nearly fills that circle. So an arc is bounded by an annulus too.
// And around a row of holes, it bulges into every large disc that rests on the row. So where the
// capsule leaves a doubt, the group's convex hull is asked, which is slower.

import ./border { Border, Run, relative_rounding }
import ./convex { Convex }
import ./plane { Disc, Point, Segment, distance, unit }

// All the points within `radius` of a segment. A small annulus magnifies the rounding in its
// capsule, so each capsule allows for its own.
pub type Capsule { core: Segment, radius: F64 }

// All the points whose distance from `center` is between `inner` and `outer`.
type Annulus { center: Point, inner: F64, outer: F64 }

pub type Cluster {
  bounds: Capsule,
  annulus: Annulus? = none,
  // A single site needs none, since its capsule's core is exact.
  convex: Convex? = none,
  // All of the cluster's sites are in this run.
  pub readonly sites: Run,
  halves: (Size, Size)?,
}

// Each cluster comes after its halves, so the last one is the whole border.
pub type SiteTree { clusters: List<Cluster>, rounding: F64 }

// The outline is kept apart, since a cluster with one of its edges and some holes would cover all
// the water between them.
pub fn SiteTree.new(border: Border) -> SiteTree {
  var tree = SiteTree { clusters: [], rounding: border.rounding() }
  outline = tree.add_rings(border, border.rings[..1])
  if border.rings.size > 1 {
    _ = tree.add_pair(outline, tree.add_rings(border, border.rings[1..]))
  }

  tree
}

// A run that bends may wind around others, which its capsule would swallow. So only slim stretches
// keep their ring's order, and those are grouped by where they lie.
fn SiteTree.add_rings(edit self, border: Border, rings: [Run]) -> Size {
  var stretches = List<Size>()
  for ring in rings { @gather_slim(@add_run(border, ring), edit stretches) }
  @add_group(edit stretches)
}

// allow(may-not-terminate): Each call has half of the run.
fn SiteTree.add_run(edit self, border: Border, sites: Run) -> Size {
  if sites.first == sites.last {
    bounds = Capsule { core: border.sites[sites.first].segment, radius: @rounding }
    return @add(Cluster { bounds, sites, halves: none })
  }

  middle = (sites.first + sites.last) / 2
  first_half = @add_run(border, Run { ..sites, last: middle })
  whole = @add_pair(first_half, @add_run(border, Run { ..sites, first: middle + 1 }))
  @clusters[whole].annulus = annulus_around(border, sites, @clusters[whole].bounds)
  whole
}

// Returns none unless the sites lie close to an arc.
fn annulus_around(border: Border, run: Run, bounds: Capsule) -> Annulus? {
  sites = border.sites[run.first..run.last + 1]
  (start, end) = (sites[0].segment.start, sites[sites.size - 1].segment.end)
  center = circumcenter(start, sites[sites.size / 2].segment.start, end)

  // No disc could fill a circle that's farther off, and its rounding would outgrow a hull's
  // padding.
  if not center.is_finite() or center.max_abs_component() > border.scale { return none }

  var inner = F64.infinity(), outer = distance(center, start)
  for site in sites {
    inner = min(inner, site.segment.distance_to(center))
    outer = max(outer, distance(center, site.segment.end))
  }

  is_thin = outer - inner < min(2.0 * bounds.radius, inner) / 4.0
  if is_thin { Annulus { center, inner, outer } } else { none }
}

// It isn't finite if the three are in line.
fn circumcenter(a: Point, b: Point, c: Point) -> Point {
  (to_b, to_c) = (b - a, c - a)
  across = to_b * to_c.length_squared() - to_c * to_b.length_squared()
  a + across.perpendicular() / (2.0 * to_b.cross(to_c))
}

// Takes a cluster apart, until each piece is slim or is a single site.
// allow(may-not-terminate): A cluster comes after its halves.
fn SiteTree.gather_slim(self, cluster: Size, edit stretches: List<Size>) {
  Cluster { bounds, halves, .. } = @clusters[cluster]
  is_slim = 32.0 * bounds.radius < distance(bounds.core.start, bounds.core.end)
  if not is_slim and halves is some((first, second)) {
    for half in [first, second] { @gather_slim(half, edit stretches) }
  } else {
    stretches.push(cluster)
  }
}

// Gathers clusters by halving them across the direction in which they're most spread out.
// allow(may-not-terminate): Each call has half of the members, and at least one.
fn SiteTree.add_group(edit self, edit members: [Size]) -> Size {
  if members.size == 1 { return members[0] }

  var low = @anchor(members[0]), high = low
  for member in members {
    (low, high) = (low.min(@anchor(member)), high.max(@anchor(member)))
  }

  axis = (high - low).dominant_axis()
  members.sort_by(member => @anchor(member).component(axis))

  middle = members.size / 2
  first_half = @add_group(edit members[..middle])
  @add_pair(first_half, @add_group(edit members[middle..]))
}

fn SiteTree.anchor(self, cluster: Size) -> Point {
  core = @clusters[cluster].bounds.core
  (core.start + core.end) / 2.0
}

fn SiteTree.add_pair(edit self, first: Size, second: Size) -> Size {
  (a, b) = (@clusters[first], @clusters[second])
  sites = Run { first: min(a.sites.first, b.sites.first), last: max(a.sites.last, b.sites.last) }
  convex = Convex.around(a.corners() + b.corners())
  bounds = capsule_around(convex.corners, @rounding)
  @add(Cluster { bounds, convex, sites, halves: (first, second) })
}

fn SiteTree.add(edit self, take cluster: Cluster) -> Size {
  @clusters.push(cluster)
  @clusters.size - 1
}

fn Cluster.corners(self) -> List<Point> {
  if @convex is some(convex) { convex.corners } else { [@bounds.core.start, @bounds.core.end] }
}

// An arc's hull isn't worth asking, since its annulus and its capsule are already close.
fn Cluster.closer_bounds(self) -> read Convex? {
  if @annulus is none { @convex } else { none }
}

// Its core runs down the middle of the corners, the long way, and is no longer than it has to be.
fn capsule_around(corners: [Point], rounding: F64) -> Capsule {
  origin = farthest(corners, from: corners[0])
  heading = unit(farthest(corners, from: origin) - origin)

  var right = 0.0, left = 0.0
  for corner in corners {
    aside = heading.cross(corner - origin)
    (right, left) = (min(right, aside), max(left, aside))
  }

  var first = F64.infinity(), last = -F64.infinity()
  for corner in corners {
    (ahead, aside) = (heading.dot(corner - origin), heading.cross(corner - origin))
    spare = ((left - aside) * (aside - right)).sqrt()
    (first, last) = (min(first, ahead + spare), max(last, ahead - spare))
  }

  middle = origin + heading.perpendicular() * ((left + right) / 2.0)
  core = Segment { start: middle + heading * first, end: middle + heading * last }

  var radius = 0.0
  for corner in corners { radius = max(radius, core.distance_to(corner)) }
  Capsule { core, radius: radius + rounding }
}

fn farthest(corners: [Point], from: Point) -> Point {
  corners.max_by(corner => (corner - from).length_squared()) else panic("a hull has a corner")
}

fn Capsule.holds(self, point: Point) -> Bool {
  (@core.nearest_to(point) - point).length_squared() <= @radius * @radius
}

// Nothing that's in both the annulus and the capsule is nearer than this to the point. It measures
// along each ray from the center through the capsule, from the point's foot to the inner circle.
fn Annulus.gap(self, capsule: Capsule, point: Point) -> F64 {
  offset = point - @center
  along = max((capsule.core.start - @center).dot(offset), (capsule.core.end - @center).dot(offset))
    + capsule.radius * offset.length()
  @inner - max(along / @inner, along / @outer)
}

// The convex hull of two discs.
pub type Hull { ends: [Disc; 2], flank_normals: [Point; 2] }

pub fn Hull.new(border: Border, first: Disc, second: Disc) -> Hull {
  ends = [padded(border, first), padded(border, second)]
  span = second.center - first.center
  taper = first.radius - second.radius
  across = span.perpendicular() * max(span.length_squared() - taper * taper, 0.0).sqrt()
  Hull { ends, flank_normals: [unit(span * taper + across), unit(span * taper - across)] }
}

// Grows a disc a little, so that rounding can't hide a site that touches it.
pub fn padded(border: Border, disc: Disc) -> Disc {
  slack = border.rounding() + relative_rounding * disc.radius.abs()
  Disc { ..disc, radius: disc.radius + 4.0 * slack }
}

pub fn Hull.of_segment(border: Border, segment: Segment) -> Hull {
  (start, end) = (segment.start, segment.end)
  Hull.new(border, Disc { center: start, radius: 0.0 }, Disc { center: end, radius: 0.0 })
}

// Looks for a direction in which the two are apart. A poor choice of direction can only make this
// true when it needn't be.
pub fn Hull.may_touch(self, cluster: Cluster) -> Bool {
  capsule = cluster.bounds
  if @flank_normals.any(normal => @is_apart(capsule, normal)) { return false }
  if not capsule.holds(@ends[0].center) and @falls_short_of(cluster) { return false }

  convex = cluster.closer_bounds() else return true
  not @flank_normals.any(normal => @stops_before(convex.hindmost(normal).dot(normal), normal))
}

fn Hull.falls_short_of(self, cluster: Cluster) -> Bool {
  capsule = cluster.bounds
  if cluster.annulus is some(annulus) {
    if @ends.all(end => annulus.gap(capsule, end.center) > end.radius) { return true }
  }

  @ends.any(end => @is_apart(capsule, unit(capsule.core.nearest_to(end.center) - end.center)))
}

fn Hull.is_apart(self, capsule: Capsule, direction: Point) -> Bool {
  nearest = min(capsule.core.start.dot(direction), capsule.core.end.dot(direction)) - capsule.radius
  @stops_before(nearest, direction)
}

fn Hull.stops_before(self, limit: F64, direction: Point) -> Bool {
  @ends.all(end => end.center.dot(direction) + end.radius < limit)
}

// `contacts` are points of the disc. They only save time, for the clusters that are around them.
pub fn Cluster.may_touch(self, disc: Disc, contacts: [Point; 2]) -> Bool {
  if @gap(disc.center) > disc.radius { return false }
  if contacts.any(contact => @bounds.holds(contact)) { return true }

  convex = @closer_bounds() else return true
  convex.gap(disc.center, enough: disc.radius) <= disc.radius
}

// A search that works outward from a point. What it wants may narrow as it goes.
pub type Search { tree: read SiteTree, origin: Point, radius: F64?, waiting: Heap<Lead> }

type Lead { cluster: Size, gap: F64 }

// With a radius, it keeps within that, and measures more closely. Each step is then slower, but it
// goes straight to the nearest site, even if many others are almost as near.
pub fn SiteTree.search(self, origin: Point, radius: F64? = none) -> Search {
  var search = Search { tree: self, origin, radius, waiting: Heap() }
  search.enqueue(@clusters.size - 1)
  search
}

// Returns another site, passing over every cluster that isn't wanted.
pub fn Search.next(edit self, is_wanted: fn(Cluster) -> Bool) -> Size? {
  while @waiting.pop(is_nearer) is some(lead) {
    cluster = @tree.clusters[lead.cluster]
    if not is_wanted(cluster) { continue }
    (first, second) = cluster.halves else return cluster.sites.first
    @enqueue(first)
    @enqueue(second)
  }

  none
}

inline fn Search.enqueue(edit self, cluster: Size) {
  var gap = @tree.clusters[cluster].gap(@origin)
  if @radius is some(radius) {
    if gap <= radius and @tree.clusters[cluster].closer_bounds() is some(convex) {
      gap = max(gap, convex.gap(@origin, enough: radius))
    }

    if gap > radius { return }
  }

  @waiting.push(Lead { cluster, gap }, is_nearer)
}

// None of the cluster's sites is nearer than this to the point.
fn Cluster.gap(self, point: Point) -> F64 {
  to_capsule = @bounds.core.distance_to(point) - @bounds.radius
  if @annulus is some(annulus) { max(to_capsule, annulus.gap(@bounds, point)) } else { to_capsule }
}

fn is_nearer(a: Lead, b: Lead) -> Bool { a.gap < b.gap }
