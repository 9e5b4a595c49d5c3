// Finds a polygon's medial axis as a branching graph with a width at every point, and prunes it to
// the main spine. Any axis can also give a route from one place to another, and any line can be
// thinned to a tolerance.

pub module

import ./axis/assemble { assemble }
import ./axis/axis
import ./axis/line as lines
import ./axis/necks
import ./axis/route
import ./axis/thinning
import ./shape/border { Border }
import ./shape/plane
import ./shape/polygon as polygons
import ./shape/site_tree { SiteTree }
import ./shape/validity { check_edges, why_unreachable }
import ./tracing/skeleton { Skeleton }

pub type Point = plane.Point
pub type Polygon = polygons.Polygon
pub type Place = polygons.Place
pub type Side = polygons.Side
pub type Problem = polygons.Problem
pub type Axis = axis.Axis
pub type Branch = axis.Branch
pub type Line = lines.Line
pub type AxisPoint = lines.AxisPoint
pub type Sides = lines.Sides
pub type Neck = necks.Neck
pub type Route = route.Route
pub type RouteKind = route.RouteKind
pub type RoutePoint = route.RoutePoint
pub type RouteProblem = route.RouteProblem
pub type ThinningProblem = thinning.ThinningProblem

// Traces the places inside a polygon that are equally near two parts of its border. The accuracy is
// a distance: how far the polylines and their half-widths may be from the true curves.
pub fn medial_axis(polygon: Polygon, accuracy: F64) -> Axis fails Problem {
  border = Border.new(polygon)
  tree = SiteTree.new(border)
  check_edges(border, tree)

  skeleton = Skeleton.new(border, tree)
  if skeleton.unreached_hole(border) is some(hole) { fail why_unreachable(border, hole) }

  // Any finer, and the rounding of the coordinates would be a large part of the error.
  finest = 100.0 * border.rounding()
  if not (accuracy >= finest) { fail Problem.accuracy_too_fine(finest) }

  assemble(border, skeleton, accuracy)
}
