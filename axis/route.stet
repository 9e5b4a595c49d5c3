// A line from one place to another, and what can be measured along it.

import ../shape/plane { Point }
import ./line { AxisPoint, Line, Sides }
import ./necks { Neck, necks_along }

pub type RouteKind =
  // The least length along the lines.
  | shortest
  // The wider side of every island. It only leaves the shortest route for a way that's wider.
  | main_channel

pub type Route {
  // Its left and right are as seen in the direction of travel.
  pub readonly line: Line,
  pub readonly length: F64,
  pub readonly narrowest: AxisPoint,
  // Those of the axis's unresolved necks that lie on the line, in the order that it meets them.
  pub readonly unresolved_necks: List<Neck>,
  // How far along the line each of its points is.
  distances: List<F64>,
}
  claim @line.is_narrowest_at(@narrowest)

Route is Equal

// A route of one point has no sides.
pub data RoutePoint { position: Point, half_width: F64, sides: Sides? }

pub type RouteProblem =
  | place_not_finite(Point)
  // The least half-width is negative, or isn't a number.
  | invalid_min_half_width(F64)
  // No way is wide enough. This is the main channel's narrowest point.
  | too_narrow(AxisPoint)

RouteProblem is Shown {
  fn text(self) -> Text {
    match self {
      :place_not_finite(place) => "the place ({place.x}, {place.y}) isn't finite"
      :invalid_min_half_width(number) => "the least half-width has to be 0 or more, not {number}"
      :too_narrow(AxisPoint { position, half_width }) =>
        "no way is wide enough: the half-width is {half_width} at ({position.x}, {position.y})"
    }
  }
}

internal fn Route.new(take line: Line, necks: [Neck], rounding: F64) -> Route {
  distances = line.distances()
  Route {
    length: distances[line.sides.size],
    narrowest: line.narrowest(),
    unresolved_necks: necks_along(line, necks, rounding),
    distances,
    line,
  }
}

// Returns what's at a distance along the route, or none if that isn't from 0 to its length. Where
// two steps meet, the sides are those of the one ahead.
pub fn Route.at(self, distance: F64) -> RoutePoint? {
  claim (result is not none) == (0.0 <= distance <= @length)

  if not 0.0 <= distance <= @length { return none }

  // This passes over any steps that have no length, whose sides may face any way.
  next = @distances.partition_point(passed => passed <= distance and passed < @length)
  step = max(next - 1, 0)
  AxisPoint { position, half_width } = if distance == @length {
    @line.end()
  } else {
    share = (distance - @distances[step]) / (@distances[next] - @distances[step])
    @line.points[step].toward(@line.points[next], share)
  }

  RoutePoint { position, half_width, sides: @line.sides.get(step) }
}
