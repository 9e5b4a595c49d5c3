// Finds where a place joins the axis.

import ../shape/plane { Point, distance }
import ../shape/polygon { max_scale }
import ./axis { Axis, Branch }
import ./line { AxisPoint, Line, Spot }

internal data Join { branch: Size, spot: Spot }

// From this far, any shape is just a speck, and yet the square of the distance fits in a float.
const horizon = 1e30 * max_scale

// A finite place joins the axis where its distance, less the half-width, is least. At a thin neck,
// rounding can't tell the neck's own disc from those beside it, so the neck is chosen outright.
internal fn Join.of(place: Point, axis: Axis) -> Join {
  require not axis.branches.is_empty()

  claim result.is_on(axis.branches)

  Join.at_neck(place, axis) else Join.with_least_gap(place, axis.branches, axis.rounding)
}

// Returns none unless the place is at an unresolved neck that hasn't been pruned off. If it hasn't,
// then some branch has a point at the neck's exact position.
fn Join.at_neck(place: Point, axis: Axis) -> Join? {
  claim if result is some(join) { join.is_on(axis.branches) }

  neck = try axis.unresolved_necks.first_where(neck => neck.is_at(place, axis.rounding))
  for branch, Branch { line, .. } in axis.branches {
    index = line.points.find_where(point => point.position == neck.position) else continue
    return Join { branch, spot: Spot.at(index) }
  }

  none
}

// The gap is the distance from the place, less the half-width.
fn Join.with_least_gap(place: Point, branches: [Branch], rounding: F64) -> Join {
  require not branches.is_empty()

  claim result.is_on(branches)

  magnitude = place.max_abs_component()
  viewpoint = if magnitude > horizon { place * (horizon / magnitude) } else { place }
  landmark = branches[0].line.start().position

  var best = Join { branch: 0, spot: Spot.at(0) }, least = F64.infinity()
  for branch, Branch { line, .. } in branches {
    for step in 0..line.sides.size {
      spot = best_on_step(line, step, viewpoint, rounding)
      AxisPoint { position, half_width } = line.point_at(spot)
      gap = farther_by(position, landmark, viewpoint) - half_width
      if gap < least {
        least = gap
        best = Join { branch, spot }
      }
    }
  }

  best
}

internal spec fn Join.is_on(self, branches: [Branch]) -> Bool {
  @branch < branches.size and branches[@branch].line.has(@spot)
}

internal spec fn Join.point(self, branches: [Branch]) -> AxisPoint {
  require @is_on(branches)

  branches[@branch].line.point_at(@spot)
}

// A spot that's within `rounding` of either end is taken as that end. Otherwise a route could start
// with a sliver of a branch that it doesn't follow, or just miss a neck.
fn best_on_step(line: Line, step: Size, place: Point, rounding: F64) -> Spot {
  (start, end) = (line.points[step], line.points[step + 1])
  (length, rise) = (distance(start.position, end.position), end.half_width - start.half_width)

  // If it widens as fast as it goes, or goes nowhere, then its wider disc holds all of the others.
  if length <= rise.abs() + rounding {
    return Spot.at(if rise > 0.0 { step + 1 } else { step })
  }

  // The best spot is past the nearest one, where the distance grows as fast as the half-width.
  (heading, offset) = ((end.position - start.position) / length, place - start.position)
  lean = rise / ((length - rise) * (length + rise)).sqrt()
  along = heading.dot(offset) + heading.cross(offset).abs() * lean
  if rounding < along < length - rounding { return Spot { index: step, share: along / length } }
  Spot.at(if along > length / 2.0 { step + 1 } else { step })
}

// How much farther one point is from a place than another is. Just subtracting the two distances
// would lose the whole shape in the rounding of a distant place.
fn farther_by(point: Point, other: Point, place: Point) -> F64 {
  both = distance(point, place) + distance(other, place)
  if both == 0.0 {
    0.0
  } else {
    (point - other).dot((point - place) + (other - place)) / both
  }
}
