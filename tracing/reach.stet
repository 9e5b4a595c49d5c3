// Bounds the places where a rolling disc can meet a third site.
//
// The front of each disc on the way is either inside the last one, or between the stretches of the
// two sites that it has still to roll along. The taper from the first disc to the last has it all
// too, but if one is far larger, then that taper also takes in much of the border beside them.

import ../shape/border { Border, relative_rounding }
import ../shape/bounds { Bounds }
import ../shape/plane { Disc, Point, Segment, unit }
import ../shape/taper { Taper }

// The ground between the sites is within both tapers.
pub type Reach { last: Disc, contacts: [Point; 2], of_discs: Taper, of_stretches: Taper }

// Beyond this, the square of a distance might not fit in a float.
const max_radius = 1e150

// Returns none if the last disc is too large to measure.
pub fn Reach.of(border: Border, right: Size, left: Size, first: Disc, last: Disc) -> Reach? {
  if not (last.radius.abs() < max_radius) { return none }

  (a, b) = (border.sites[right].segment, border.sites[left].segment)
  Reach {
    last: border.padded(last),
    contacts: [a.nearest_to(last.center), b.nearest_to(last.center)],
    of_discs: Taper.new(border, first, last),
    of_stretches: Taper.new(border, around_stretch(a, first, last), around_stretch(b, first, last)),
  }
}

// Covers the part of a site that's rolled along. An edge counts as its whole line.
fn around_stretch(site: Segment, first: Disc, last: Disc) -> Disc {
  if site.start == site.end { return Disc { center: site.start, radius: 0.0 } }

  heading = unit(site.end - site.start)
  (from, to) = (heading.dot(first.center - site.start), heading.dot(last.center - site.start))
  slack = 4.0 * relative_rounding * last.radius.abs()
  Disc {
    center: site.start + heading * ((from + to) / 2.0),
    radius: (to - from).abs() / 2.0 + slack,
  }
}

pub fn Reach.may_touch(self, bounds: Bounds) -> Bool {
  bounds.may_touch(@last, @contacts)
    or (@of_stretches.may_touch(bounds) and @of_discs.may_touch(bounds))
}
