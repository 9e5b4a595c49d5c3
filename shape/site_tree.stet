// Groups a border's sites into a tree of clusters, for site_search.stet to look through.

import ./border { Border, Run }
import ./bounds { Annulus, Bounds, Capsule }
import ./plane { Point, distance }

pub type Cluster {
  pub readonly bounds: Bounds,
  // All of the cluster's sites are in this run.
  pub readonly sites: Run,
  // It's none for a single site.
  pub readonly halves: (Size, Size)?,
}

// Each cluster comes after its halves, so the last one is the whole border.
pub type SiteTree { pub readonly clusters: List<Cluster>, rounding: F64 }

// A stretch of a ring is slim if its capsule's core is over this many times its radius, so that it
// has little room for other stretches. Any grouping finds the same sites, but a bad one is slower.
const slim_ratio = 32.0

// The outline is kept apart, since a cluster with one of its edges and some holes would cover all
// the water between them.
pub fn SiteTree.new(border: Border) -> SiteTree {
  var tree = SiteTree { clusters: [], rounding: border.rounding() }
  outline = tree.add_rings(border, border.rings[..1])
  if border.rings.size > 1 {
    _ = tree.add_pair(outline, tree.add_rings(border, border.rings[1..]))
  }

  tree
}

// A run that bends may wind around others, which its capsule would swallow. So only slim stretches
// keep their ring's order, and those are grouped by where they lie.
fn SiteTree.add_rings(edit self, border: Border, rings: [Run]) -> Size {
  var stretches = List<Size>()
  for ring in rings { @gather_slim(@add_run(border, ring), edit stretches) }
  @add_group(edit stretches)
}

// allow(may-not-terminate): Each call has half of the run.
fn SiteTree.add_run(edit self, border: Border, sites: Run) -> Size {
  if sites.first == sites.last {
    bounds = Bounds.of_site(border.sites[sites.first].segment, @rounding)
    return @add(Cluster { bounds, sites, halves: none })
  }

  middle = (sites.first + sites.last) / 2
  first_half = @add_run(border, Run { ..sites, last: middle })
  whole = @add_pair(first_half, @add_run(border, Run { ..sites, first: middle + 1 }))
  edit bounds = @clusters[whole].bounds
  bounds.annulus = Annulus.around(border, sites, bounds.capsule)
  whole
}

// Takes a cluster apart, until each piece is slim or is a single site.
// allow(may-not-terminate): A cluster comes after its halves.
fn SiteTree.gather_slim(self, cluster: Size, edit stretches: List<Size>) {
  Capsule { core, radius } = @clusters[cluster].bounds.capsule
  is_slim = distance(core.start, core.end) > slim_ratio * radius
  if not is_slim and @clusters[cluster].halves is some((first, second)) {
    for half in [first, second] { @gather_slim(half, edit stretches) }
  } else {
    stretches.push(cluster)
  }
}

// Gathers clusters by halving them across the direction in which they're most spread out.
// allow(may-not-terminate): Each call has half of the members, and at least one.
fn SiteTree.add_group(edit self, edit members: [Size]) -> Size {
  if members.size == 1 { return members[0] }

  var low = @anchor(members[0]), high = low
  for member in members {
    (low, high) = (low.min(@anchor(member)), high.max(@anchor(member)))
  }

  axis = (high - low).dominant_axis()
  members.sort_by(member => @anchor(member).component(axis))

  middle = members.size / 2
  first_half = @add_group(edit members[..middle])
  @add_pair(first_half, @add_group(edit members[middle..]))
}

fn SiteTree.anchor(self, cluster: Size) -> Point {
  core = @clusters[cluster].bounds.capsule.core
  (core.start + core.end) / 2.0
}

fn SiteTree.add_pair(edit self, first: Size, second: Size) -> Size {
  (a, b) = (@clusters[first], @clusters[second])
  sites = Run { first: min(a.sites.first, b.sites.first), last: max(a.sites.last, b.sites.last) }
  bounds = Bounds.around_both(a.bounds, b.bounds, @rounding)
  @add(Cluster { bounds, sites, halves: (first, second) })
}

fn SiteTree.add(edit self, take cluster: Cluster) -> Size {
  @clusters.push(cluster)
  @clusters.size - 1
}
