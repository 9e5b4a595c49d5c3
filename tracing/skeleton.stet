// The medial axis as exact arcs, found by rolling a disc down every way that's open to it.

import ../shape/border { Border }
import ../shape/plane { Disc }
import ../shape/site_tree { SiteTree }
import ./rolling { Course, Event, roll }

// A stretch of the axis between two discs, along which the same two sites are nearest.
pub data Arc { from: Size, to: Size, left: Size, right: Size }

pub data Skeleton { discs: List<Disc>, arcs: List<Arc> }

// A way out of a disc that's still to be followed.
type Opening { from: Size, course: Course }

// Traces the region just inside the outline. No two edges of the border may cross or touch.
pub fn Skeleton.new(border: Border, tree: SiteTree) -> Skeleton {
  left = border.sites.find_where(site => not site.is_smooth)
    else panic("every outline has a convex corner")

  tip = Disc { center: border.sites[left].segment.end, radius: 0.0 }
  first = Course { right: border.sites[left].next, left, start: :onto_right }
  var skeleton = Skeleton { discs: [tip], arcs: [] }
  var openings: List<Opening> = [Opening { from: 0, course: first }]

  // Going around a hole leads back to a known disc, through one of the openings that's waiting.
  var known = Map<[Size; 3], Size>(), entered = Set<(Size, Size)>()
  while openings.pop() is some(Opening { from, course }) {
    if entered.has((from, course.right)) { continue }

    stop = roll(border, tree, course, skeleton.discs[from])
    to = known.get_or_insert(name_of(stop.sites), skeleton.discs.size)
    skeleton.arcs.push(Arc { from, to, left: course.left, right: course.right })
    if to < skeleton.discs.size {
      entered.add((to, course.left))
    } else {
      skeleton.discs.push(stop.disc)
      for way in ways_on(border, stop.sites) { openings.push(Opening { from: to, course: way }) }
    }
  }

  skeleton
}

// Returns a hole that no disc touched, which is one that isn't inside the shape.
pub fn Skeleton.unreached_hole(self, border: Border) -> Size? {
  var is_reached = List.filled(border.rings.size, false)
  for arc in @arcs {
    for site in [arc.left, arc.right] { is_reached[border.sites[site].side.place().ring] = true }
  }

  is_reached.find(false)
}

// Names a disc by the sites that it touches, in the same way whichever arc led to it. Only one disc
// can touch three sites in a given order.
fn name_of(sites: [Size]) -> [Size; 3] {
  lowest = sites.find_min_by(site => site) else panic("a disc touches at least two sites")
  [sites[lowest], sites[(lowest + 1) % sites.size], sites[(lowest + 2) % sites.size]]
}

// A disc that has stopped can go on through each gap between the points that it touches.
fn ways_on(border: Border, sites: [Size]) -> List<Course> {
  var courses = List<Course>()
  for at in 0..sites.size - 1 {
    (right, left) = (sites[at], sites[at + 1])
    if border.is_joined(right, left) or sites.size == 2 { continue }

    (before, after) = (sites[(at - 1).floor_mod(sites.size)], sites[(at + 2) % sites.size])
    start: Event = if border.is_joined(before, right) {
      :onto_right
    } else if border.is_joined(left, after) {
      :onto_left
    } else {
      :leaves(after)
    }

    courses.push(Course { right, left, start })
  }

  courses
}
