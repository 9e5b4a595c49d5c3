// Two ways to go through a tree's sites. In both, what the caller wants may narrow as it goes.

import ./bounds { Bounds }
import ./plane { Disc, Point }
import ./site_tree { Cluster, SiteTree }

// Works outward from a point, as far as it's wanted to. It only measures roughly, so each step is
// quick.
pub type OutwardSearch { origin: Point, frontier: Frontier }

pub fn OutwardSearch.new(tree: SiteTree, origin: Point) -> OutwardSearch {
  OutwardSearch { origin, frontier: Frontier.new(tree, bounds => bounds.gap(origin)) }
}

// Returns another site, passing over every cluster that isn't wanted.
pub fn OutwardSearch.next(edit self, is_wanted: fn(Cluster) -> Bool) -> Size? {
  origin = @origin
  @frontier.next(bounds => bounds.gap(origin), is_wanted)
}

// Keeps within a disc, and measures more closely. Each step is slower, but it goes straight to the
// site that's nearest to the center, even if many others are almost as near.
pub type DiscSearch { disc: Disc, frontier: Frontier }

pub fn DiscSearch.new(tree: SiteTree, disc: Disc) -> DiscSearch {
  DiscSearch { disc, frontier: Frontier.new(tree, bounds => gap_within(disc, bounds)) }
}

// Returns the next nearest site, passing over every cluster that isn't wanted.
pub fn DiscSearch.next(edit self, is_wanted: fn(Cluster) -> Bool) -> Size? {
  disc = @disc
  @frontier.next(bounds => gap_within(disc, bounds), is_wanted)
}

// Nothing in the bounds is nearer than this to the disc's center. It's none if they miss the disc.
fn gap_within(disc: Disc, bounds: Bounds) -> F64? {
  var gap = bounds.gap(disc.center)
  if gap <= disc.radius and bounds.hull_worth_asking() is some(hull) {
    gap = max(gap, hull.gap(disc.center, enough: disc.radius))
  }

  if gap > disc.radius { none } else { gap }
}

// The clusters that a search has still to open. It takes the one with the least gap first, and
// drops any that has none.
type Frontier { tree: read SiteTree, waiting: Heap<Lead> }

type Lead { cluster: Size, gap: F64 }

fn Frontier.new(tree: SiteTree, gap_to: fn(Bounds) -> F64?) -> Frontier {
  var frontier = Frontier { tree, waiting: Heap() }
  frontier.add(tree.clusters.size - 1, gap_to)
  frontier
}

fn Frontier.next(edit self, gap_to: fn(Bounds) -> F64?, is_wanted: fn(Cluster) -> Bool) -> Size? {
  while @waiting.pop(is_nearer) is some(lead) {
    cluster = @tree.clusters[lead.cluster]
    if not is_wanted(cluster) { continue }
    (first, second) = cluster.halves else return cluster.sites.first
    @add(first, gap_to)
    @add(second, gap_to)
  }

  none
}

inline fn Frontier.add(edit self, cluster: Size, gap_to: fn(Bounds) -> F64?) {
  gap = gap_to(@tree.clusters[cluster].bounds) else return
  @waiting.push(Lead { cluster, gap }, is_nearer)
}

fn is_nearer(a: Lead, b: Lead) -> Bool { a.gap < b.gap }
