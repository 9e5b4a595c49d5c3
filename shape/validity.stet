// Checks that a border's edges don't meet, and says why a hole isn't inside the shape.

import ./border { Border }
import ./plane { Point, Segment }
import ./polygon { Problem }
import ./site_search { OutwardSearch }
import ./site_tree { SiteTree }
import ./taper { Taper }

pub fn check_edges(border: Border, tree: SiteTree) {
  for at, site in border.sites {
    if not site.is_corner() { check_edge(border, tree, at) }
  }
}

// An edge may only meet its two neighbors.
fn check_edge(border: Border, tree: SiteTree, at: Size) {
  edge = border.sites[at]
  for near in edges_near(border, tree, edge.segment) {
    if near <= at or near == next_edge(border, at) or at == next_edge(border, near) { continue }
    other = border.sites[near]
    if edge.segment.meets(other.segment) {
      fail Problem.edges_meet(edge.side.place(), other.side.place())
    }
  }
}

// Says what's wrong with a hole that can't be reached from just inside the outline. A line from it
// to the outside crosses each ring around it an odd number of times.
pub fn why_unreachable(border: Border, hole: Size) -> Problem {
  start = border.sites[border.rings[hole].first].segment.start
  way_out = Segment { start, end: Point { ..start, x: 2.0 * border.scale } }

  var is_around = List.filled(border.rings.size, false)
  for site in border.sites {
    ring = site.side.place().ring
    if ring != hole and site.segment.straddles(way_out) and way_out.straddles(site.segment) {
      is_around[ring] = not is_around[ring]
    }
  }

  if not is_around[0] { return :hole_outside(hole) }
  other = is_around[1..].find(true) else panic("only another hole can hide one that's inside")
  :hole_in_hole(hole, other + 1)
}

fn edges_near(border: Border, tree: SiteTree, segment: Segment) -> List<Size> {
  taper = Taper.of_segment(border, segment)
  var search = OutwardSearch.new(tree, segment.start), edges = List<Size>()
  while search.next(cluster => taper.may_touch(cluster.bounds)) is some(site) {
    if not border.sites[site].is_corner() { edges.push(site) }
  }

  edges
}

fn next_edge(border: Border, edge: Size) -> Size {
  next = border.sites[edge].next
  if border.sites[next].is_corner() { border.sites[next].next } else { next }
}
