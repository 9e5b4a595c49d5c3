// Checks that a border has a clear inside.

import ./border { Border }
import ./plane { Point, Segment }
import ./polygon { Problem }
import ./site_tree { Hull, SiteTree }

pub fn check_rings(border: Border, tree: SiteTree) {
  for at, site in border.sites {
    if not site.is_corner() { check_edge(border, tree, at) }
  }

  for hole in 1..border.rings.size { check_hole(border, tree, hole) }
}

// An edge may only meet its two neighbors.
fn check_edge(border: Border, tree: SiteTree, at: Size) {
  edge = border.sites[at]
  for near in edges_near(border, tree, edge.segment) {
    if near <= at or near == next_edge(border, at) or at == next_edge(border, near) { continue }
    other = border.sites[near]
    if edge.segment.meets(other.segment) {
      fail Problem.edges_meet(edge.side.place(), other.side.place())
    }
  }
}

// A line from a hole to the outside crosses each ring around that hole an odd number of times.
fn check_hole(border: Border, tree: SiteTree, hole: Size) {
  // The line slants, so that it seldom runs along a whole row of holes.
  start = border.sites[border.rings[hole].first].segment.start
  way_out = Segment { start, end: start + Point { x: 3.0, y: 1.85 } * border.scale }

  var around = Set<Size>()
  for near in edges_near(border, tree, way_out) {
    edge = border.sites[near]
    ring = edge.side.place().ring
    if ring != hole and edge.segment.straddles(way_out) and way_out.straddles(edge.segment) {
      if not around.swap_remove(ring) { around.add(ring) }
    }
  }

  if not around.swap_remove(0) { fail Problem.hole_outside(hole) }
  if around.keys().first() is some(other) { fail Problem.hole_in_hole(hole, other) }
}

fn edges_near(border: Border, tree: SiteTree, segment: Segment) -> List<Size> {
  hull = Hull.of_segment(border, segment)
  var search = tree.search(segment.start), edges = List<Size>()
  while search.next(cluster => hull.may_touch(cluster.bounds)) is some(site) {
    if not border.sites[site].is_corner() { edges.push(site) }
  }

  edges
}

fn next_edge(border: Border, edge: Size) -> Size {
  next = border.sites[edge].next
  if border.sites[next].is_corner() { border.sites[next].next } else { next }
}
